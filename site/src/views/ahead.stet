// A table of the rounds to come, to show where the growth is heading.
import fields
import extra/data_table
import ../rules/bench { Bench }
import ../rules/piece { pearls_for }
import ../rules/quote { rounds_ahead }
import ../words
import ./patterns { instruction }

const rounds_shown = 12

// A stitch is about a centimeter wide.
const lengths: List<(Int, Text)> = [
  (0, "a button"), (20, "a teacup"), (60, "a dinner plate"), (250, "a hula hoop"),
  (1000, "an elephant"), (8000, "a tennis court"), (40_000, "a running track"),
  (1_000_000, "a small town"), (20_000_000, "a great city"), (1_100_000_000, "the Moon"),
  (4_100_000_000, "the Earth"),
]

// What the edge would go around, if it were laid out straight.
fn could_go_around(edge: Int) -> Text {
  (_, thing) =
    lengths.last_where(((length, _)) => length <= edge) else panic("an edge is never negative")
  thing
}

data Line { round: Int, stitches: Text, yarn: Text, time: Text, pearls: Text }
Line is fields.Fields

fn lines_for(bench: Bench) -> List<Line> {
  piece = bench.piece_ahead()
  var lines = List<Line>(), total = piece.total_stitches
  for quote in rounds_ahead(piece, bench.kit, rounds_shown) {
    total += quote.round.stitches
    lines.push(Line {
      round: quote.number,
      stitches: words.count(quote.round.stitches),
      yarn: words.length_needed(quote.yarn()),
      time: words.time(quote.ms(bench.kit)),
      pearls: words.count(pearls_for(total)),
    })
  }

  lines
}

pub view Ahead(bench: Bench) {
  live columns = [
    ("round", "Round"), ("stitches", "Stitches"), ("yarn", "Yarn"), ("time", "Time"),
    ("pearls", "Pearls"),
  ].map(((field, label)) => data_table.column(field, label, sortable: false, numeric: true))
  live table = data_table.table(lines_for(bench), line => "{line.round}", @columns)

  <div class="ahead">
    <h2>"{bench.piece.pattern.title}: two into {instruction(bench.piece.pattern)}"</h2>
    <p>"Unruffled, its edge would go around {could_go_around(bench.piece.edge())}."</p>
    <data_table.Table
      table={@table}
      label="The rounds ahead"
      empty="The sea has no room for another round."
      cards={false}
    />
    <p>
      <small>
        "Times are at your present speed. Pearls are what you'd get by finishing after that round."
      </small>
    </p>
  </div>
}
