// The cards for the round that's underway and for the next, and the list of those after it.
import ../quotes
import ../rules/bench { Bench, Underway }
import ../rules/notice { Notice }
import ../rules/quote { Quote }
import ../session
import ../words

fn name_of(quote: Quote, article: Str = "the ") -> Text {
  if quote.kind == :edging { "{article}edging" } else { "round {quote.number}" }
}

// This is what a tap would do now.
fn tap_label(bench: Bench) -> Text {
  if bench.stage is :working(_) { return "Stitch" }
  if bench.can_begin() {
    "Begin {name_of(bench.next_quote())}"
  } else {
    "Comb the beach for scraps"
  }
}

pub view ThisRound(bench: Bench) {
  <section id="this-round" class="patch" aria-label="This round">
    if bench.stage is :working(underway) {
      <Working underway={underway} bench={bench}/>
    } else {
      <Waiting bench={bench}/>
    }
    <button class="primary" id="work" autofocus on.click={session.play(:tap)}>
      {tap_label(bench)}
    </button>
  </section>
}

view Working(underway: Underway, bench: Bench) {
  quote = underway.quote

  <h2>
    {words.capitalized(name_of(quote))}
    <small>" {words.time(underway.ms_left(bench.kit))} left"</small>
  </h2>
  <progress
    aria-label="This round"
    max="1"
    value={F64(underway.work_done) / F64(quote.work())}
  ></progress>
  <p>"{words.count(underway.stitches_done())} of {words.count(quote.round.stitches)} stitches"</p>
  <p class="note">
    if quote.kind == :edging {
      "The piece joins the reef when this closes."
    } else {
      "Pays {words.counted(quote.pay, "button")} when it closes."
    }
  </p>
}

view Waiting(bench: Bench) {
  closed = bench.piece.round_count()

  <h2>
    if closed == 0 { "A ring of six" } else { "Round {closed} is closed" }
  </h2>
  <progress aria-label="This round" max="1" value="0"></progress>
  <p>"{words.count(bench.piece.edge())} stitches around the edge"</p>
  <p class="note">
    if not bench.can_begin() {
      "Buy yarn, or wait {words.time(bench.ms_to_rest_and_comb())} for scraps."
    } else if bench.kit.has_helpers() {
      "The helpers are about to begin."
    } else {
      "With no helpers, you begin each round."
    }
  </p>
}

pub view NextRound(bench: Bench) {
  <section id="next-round" class="patch" aria-label="Next round">
    if quotes.coming.first() is some(next) {
      <Terms next={next} bench={bench}/>
      if bench.stage.is_working_on(:edging) {
        <p class="note">
          "That's on the plan's next piece. Your buttons, yarn, tools and helpers go with this one."
        </p>
      } else {
        <BuyWhatsShort bench={bench}/>
      }
    } else {
      <h2>"Next: the reef"</h2>
      <p class="note">
        "The edging is the last round. Your buttons, yarn, tools and helpers go with the piece, and you'll start a new one with its pearls."
      </p>
    }
  </section>
}

view Terms(next: Notice, bench: Bench) {
  quote = next.quote
  (stitches, increases) = (quote.round.stitches, quote.round.increases)
  counts_shopping = bench.stage.is_working_on(:ruffle) and next.kit != bench.kit
  is_short = not bench.can_begin() and not (bench.kit.has_otter and bench.stage is :working(_))

  <h2>"Next: {name_of(quote)}"</h2>
  <p class="sum">
    "{(stitches - increases).with_commas()} + {increases.with_noun("increase")} = "
    <strong>"{stitches.with_commas()} stitches"</strong>
  </p>
  <dl class="terms">
    <div class.short={is_short}>
      <dt>"Yarn"</dt><dd>{words.length_needed(quote.yarn())}</dd>
    </div>
    <div>
      <dt>
        if counts_shopping { "Time by then" } else { "Time" }
      </dt>
      <dd>{words.time(next.ms())}</dd>
    </div>
    <div><dt>"Pays"</dt><dd>{words.count(quote.pay)}</dd></div>
  </dl>
}

// Quick rounds can begin between one frame and the next, so they're quoted before they're next.
pub view LaterRounds() {
  if quotes.coming.size < 2 { return }

  <section id="later-rounds" aria-label="Later rounds">
    <div>
      <h2>"After the next round"</h2>
      <ul>
        for place, it in quotes.coming[1..] key place {
          name = words.capitalized(name_of(it.quote, article: ""))
          <li>"{name}: {words.length_needed(it.quote.yarn())}, {words.time(it.ms())}"</li>
        }
      </ul>
    </div>
  </section>
}

// This offers the yarn that the next round lacks, or as much of that as the player can pay for.
view BuyWhatsShort(bench: Bench) {
  meters = min(bench.meters_short(), bench.meters_affordable())

  <button
    id="buy-short"
    class.wanted={meters > 0 and bench.stage is :between(_) and not bench.kit.has_otter}
    disabled={meters == 0}
    on.click={session.play(:buy_whats_short)}
  >
    if bench.shortfall() == 0 {
      "Its yarn is on hand"
    } else if meters == 0 {
      "{words.length_needed(bench.shortfall())} short, with too few buttons"
    } else {
      "Buy {words.length(100 * meters)} for {words.price(bench.yarn_price(meters))} buttons"
    }
  </button>
}
