// What the reef holds, and what it gives.
import fields
import extra/data_table
import ../picture/toys
import ../rules/pattern { Pattern }
import ../rules/reef { Reef, Visitor }
import ../words
import ./toy { Toy }

pub table gift_name(pattern: Pattern) -> Str {
  :brain       => "better pay"
  :cauliflower => "cheaper helpers"
  :lettuce     => "cheaper tools"
  :carnation   => "stronger taps"
  :trumpet     => "faster helpers"
}

// A bargain of 100% halves a price, so it's shown as 50%.
fn gift_size(reef: Reef, pattern: Pattern) -> Int {
  gift = reef.gift(pattern)
  if pattern is :cauliflower | :lettuce { 100 * gift / (100 + gift) } else { gift }
}

table promise(visitor: Visitor) -> Str {
  :clownfish => "Brings seahorses, the steel hook, and a shrimp for every piece."
  :jellyfish => "Brings alpaca, the sea glass hook, and an otter for every piece."
  :turtle    => "Brings squid and silk."
  :manta     => "Brings octopuses, moonlight and the narwhal hook."
  :whale     => "Brings the trident, and makes the reef complete."
}

pub view ReefPanel(reef: Reef) {
  <div class="reef">
    <h2>
      "{words.counted(reef.pearls(), "pearl")}: all work is {words.count(reef.bonuses().speed)}% faster"
    </h2>
    if reef.corals.is_empty() {
      <p>"The sea floor is bare. Finish a piece, and it will stay here for good."</p>
    }
    <h2>"Each coral's gift"</h2>
    <dl class="gifts">
      for pattern in Pattern.all {
        <div class.unearned={reef.gift(pattern) == 0}>
          <dt>{pattern.title}</dt>
          <dd><b>"{gift_size(reef, pattern)}%"</b> " {gift_name(pattern)}"</dd>
        </div>
      }
    </dl>
    <h2>"Visitors"</h2>
    <ul class="visitors">
      for visitor in Visitor.all { <VisitorRow visitor={visitor} reef={reef}/> }
    </ul>
    if not reef.corals.is_empty() { <h2>"Finished pieces"</h2><Pieces reef={reef}/> }
  </div>
}

view VisitorRow(visitor: Visitor, reef: Reef) {
  <li class="ware patch" class.locked={not reef.has(visitor)}>
    <Toy parts={toys.of_visitor(visitor)}/>
    <span>
      <strong>{visitor.title}</strong>
      <small>{promise(visitor)}</small>
      if reef.next_visitor() == visitor {
        <progress
          aria-label="Pearls for the {visitor.title}"
          max={visitor.pearls}
          value={reef.pearls()}
        ></progress>
      }
    </span>
    <span class="price">
      if reef.has(visitor) { "Here" } else { "{words.count(visitor.pearls)} pearls" }
    </span>
  </li>
}

data Line { number: Int, coral: Text, stitches: Int, time: Int, pearls: Int }
Line is fields.Fields

view Pieces(reef: Reef) {
  live lines = List.filled_by(reef.corals.size, i => Line {
    number: i + 1,
    coral: reef.corals[i].pattern.title.replace(" coral", ""),
    stitches: reef.corals[i].stitches,
    time: reef.corals[i].elapsed_ms,
    pearls: reef.corals[i].pearls,
  })

  live columns = [
    data_table.column("coral", "Coral"),
    data_table.column("stitches", "Stitches", numeric: true),
    data_table.column("time", "Time", numeric: true),
    data_table.column("pearls", "Pearls", numeric: true),
  ]
  live table = data_table.table(@lines.reversed(), line => "{line.number}", @columns)

  <data_table.Table table={@table} label="Finished pieces" cards={false}>
    view cell(line, field) {
      match field {
        "coral" => "{line.number}. {line.coral}"
        "stitches" => "{words.count(line.stitches)}"
        "time" => "{words.time(line.time)}"
        else => "{words.count(line.pearls)}"
      }
    }
  </data_table.Table>
  if @table.page_count > 1 { <data_table.Footer table={@table}/> }
}
