// The card on which the player decides when to stop.
import widgets/dialog
import ../news
import ../rules/bench { Bench }
import ../rules/forecast { Forecast }
import ../rules/piece { stitches_for_a_pearl }
import ../session
import ../words

pub view Finishing(bench: Bench) {
  pearls = bench.piece_ahead().pearls()

  <section id="finishing" class="patch" class.chosen={bench.is_finishing} aria-label="Finishing">
    if pearls == 0 {
      <h2>"Finishing"</h2>
      <progress
        aria-label="Toward a pearl"
        max={stitches_for_a_pearl}
        value={bench.piece.total_stitches}
      ></progress>
      <p class="note">
        "A finished piece joins your reef for good. It needs {stitches_for_a_pearl} stitches in all to earn a pearl, and this has {bench.piece.total_stitches}."
      </p>
    } else {
      <Offer bench={bench} pearls={pearls}/>
      <div class="choices"><FinishButton bench={bench}/><UnravelButton bench={bench}/></div>
    }
  </section>
}

view Offer(bench: Bench, pearls: Int) {
  edging = bench.edging_quote()

  // Unlike a plan's forecast, this counts no wait for yarn and no shopping.
  offer = Forecast { pearls, ms: bench.ms_to_finish(), spent_ms: bench.elapsed_ms }

  <h2>
    if bench.is_finishing { "Finishing" } else { "Finish" } " for {words.counted(pearls, "pearl")}"
  </h2>
  <p>"An edging goes around all {words.count(edging.round.stitches)} stitches."</p>
  <dl class="terms">
    <div><dt>"Yarn"</dt><dd>{words.length_needed(edging.yarn())}</dd></div>
    <div><dt>"Time"</dt><dd>{words.time(edging.ms(bench.kit))}</dd></div>
    <div
      tabindex="0"
      data-tip="The pearls, over all the time that this piece will have taken. Once it keeps falling, it's time to stop."
    >
      <dt>"Pearls a minute"</dt>
      <dd>{offer.pearls_a_minute().to_fixed(1)}</dd>
    </div>
  </dl>
}

view FinishButton(bench: Bench) {
  // The second click of a double click would undo the first.
  <button
    disabled={bench.piece_ahead().fills_the_sea()}
    on.click={if event.click_count < 2 { finish_or_keep_growing(bench) }}
  >
    if bench.piece_ahead().fills_the_sea() {
      "The sea is full"
    } else if bench.stage.is_working_on(:edging) {
      "Keep growing…"
    } else if bench.is_finishing {
      "Keep growing"
    } else if bench.stage is :working(_) {
      "Finish after this"
    } else {
      "Finish now"
    }
  </button>
}

fn finish_or_keep_growing(bench: Bench) {
  if bench.stage.is_working_on(:edging) {
    ask_to_unravel_the_edging()
  } else {
    session.play(if bench.is_finishing { :keep_growing } else { :finish })
  }
}

action ask_to_unravel_the_edging() {
  skip if running

  piece = session.game.piece_number()
  warning = if session.game.bench?.plan is none { "" } else { " This drops the plan." }
  if await dialog.confirm(
    "Unravel the edging and keep growing?",
    detail: "You'll get the edging's yarn back, but not its time.{warning}",
    accept: "Unravel and keep growing",
  ) {
    session.play(:unravel_and_keep_growing(piece))
  }
}

view UnravelButton(bench: Bench) {
  <button
    disabled={not bench.stage.is_working_on(:ruffle) or bench.piece.pearls() == 0}
    on.click={ask_to_unravel(bench.piece.round_count() + 1, bench.piece.pearls())}
  >
    "Unravel…"
  </button>
}

action ask_to_unravel(round: Int, pearls: Int) {
  skip if running

  piece = session.game.piece_number()
  detail = "You'll get this round's yarn back, but not its time or its pay. The edging comes next, for {words.counted(pearls, "pearl")}."
  if await dialog.confirm(
    "Unravel round {round} and finish?",
    detail: detail,
    accept: "Unravel and finish",
  ) {
    session.play(:unravel_and_finish(piece, round))
  }
}

// This hangs in the water from when a piece is finished until the next is cast on.
pub view Announcement() {
  reef = session.game.reef
  coral = reef.corals.last() else return

  <div class="announcement" role="status">
    <h2>{news.headline(coral)}</h2>
    <p>{news.earnings(coral)}</p>
    for visitor in reef.newcomers() { <p>{news.arrival(visitor)}</p> }
  </div>
}
