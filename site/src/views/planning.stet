// The strip that shows the plan that's running, and the form in which one is chosen.
import widgets/dialog
import ../rules/bench { Bench }
import ../rules/forecast { FirstPiece, Forecast }
import ../rules/game { Move }
import ../rules/pattern { Pattern }
import ../rules/plan {
  PieceCount, Plan, Refusal, most_pieces, rounds_to_earn_a_pearl, rounds_to_fill_the_sea,
}
import ../rules/reef { Visitor }
import ../session
import ../words

const needs_a_helper = "A helper is needed, or the work will stop."

pub view PlanStrip(bench: Bench) {
  var is_choosing = false

  <section id="plan" class="patch" class.chosen={bench.plan is not none} aria-label="Plan">
    <div>
      if bench.plan is some(plan) {
        <h2>"Plan: to round {plan.last_round}, {words.counted(plan.pieces, "piece")} left"</h2>
        <WholePlan first={forecast.first_piece(session.game)}>
          view shown(expected) {
            <p>
              if plan.works_straight_on { <strong>"Straight on. "</strong> }
              {in_a_line(expected)}
            </p>
          }
        </WholePlan>
      } else {
        <h2>"No plan"</h2>
        <p>"Tell the helpers when to stop."</p>
      }
    </div>
    <button aria-haspopup="dialog" on.click={@is_choosing = true}>
      if bench.plan is none { "Make a plan…" } else { "Change…" }
    </button>
  </section>
  if @is_choosing {
    <dialog.Dialog aria-label="Leave the helpers a plan" on.close={@is_choosing = false}>
      <PlanForm bench={bench} on.done={@is_choosing = false}/>
    </dialog.Dialog>
  }
}

// A tick or a tap leaves the sequel as it was, so the later pieces aren't played again.
view WholePlan(first: FirstPiece, shown: view(Forecast?)) {
  live sequel = first.sequel
  live later = @sequel.map(it => forecast.later_pieces(it))

  shown(forecast.whole_plan(first, kept: @later))
}

fn in_a_line(expected: Forecast?) -> Text {
  it = expected else return needs_a_helper
  "{words.counted(it.pearls, "pearl")} in {words.time(it.ms)}, {it.pearls_a_minute().to_fixed(1)} a minute"
}

fn reason(refusal: Refusal, pattern: Pattern) -> Text {
  match refusal {
    :earns_no_pearl => "The piece earns no pearl before round {rounds_to_earn_a_pearl(pattern)}."
    :overfills_the_sea => "The sea is full after round {rounds_to_fill_the_sea(pattern)}."
    :needs_the_jellyfish =>
      "More than one needs the jellyfish, which comes at {Visitor.jellyfish.pearls} pearls."
    :needs_an_otter => "This needs an otter, from the shop."
  }
}

// The nearest round to this one that a plan can end with.
fn within_limits(round: Int, pattern: Pattern) -> Int {
  round.clamp(rounds_to_earn_a_pearl(pattern), rounds_to_fill_the_sea(pattern))
}

view PlanForm(bench: Bench, on.done) {
  var last_round: Int? =
    bench.plan?.last_round else within_limits(bench.rounds_begun() + 1, bench.piece.pattern)
  var pieces: PieceCount = bench.plan?.pieces else 1
  var otter_shops = bench.plan?.otter_shops else false
  var works_straight_on = bench.works_straight_on()

  live draft: Plan? = if @last_round is some(last_round) {
    Plan {
      last_round,
      pieces: @pieces,
      otter_shops: @otter_shops,
      works_straight_on: @works_straight_on,
    }
  } else {
    none
  }

  live refusal = @draft?.refusal(bench, session.game.reef)
  live can_be_set = @draft is not none and @refusal is none

  fn send(move: Move) {
    session.play(move)
    on.done()
  }

  <form
    class="planner"
    novalidate
    on.submit={if @can_be_set and @draft is some(plan) { send(:set_plan(plan)) }}
  >
    <h2>"Leave the helpers a plan"</h2>
    <LastRound bench={bench} round={edit @last_round}/>
    <Pieces pattern={bench.piece.pattern} count={edit @pieces}/>
    <label>
      <input type="checkbox" checked={edit @otter_shops} disabled={not bench.kit.has_otter}/>
      "The otter does the shopping"
    </label>
    <small>
      if bench.kit.has_otter {
        "It buys yarn, then the dearest it can afford."
      } else {
        {reason(:needs_an_otter, bench.piece.pattern)}
      }
    </small>
    <label>
      <input type="checkbox" checked={edit @works_straight_on}/>
      "The helpers work straight on"
    </label>
    <small>"They skip their second's rest after each round."</small>
    <div id="forecast" class="patch">
      if @refusal is some(refusal) {
        <p class="danger" role="alert">{reason(refusal, bench.piece.pattern)}</p>
      } else if @draft is some(plan) {
        <WholePlan first={forecast.first_piece_under(plan, session.game)}>
          view shown(expected) { <Figures expected={expected}/> }
        </WholePlan>
      } else {
        <p class="danger" role="alert">"Give the last round as a whole number."</p>
      }
    </div>
    <footer>
      if bench.plan is not none {
        <button type="button" on.click={send(:drop_plan)}>"Drop the plan"</button>
      }
      <button type="button" on.click={on.done()}>"Cancel"</button>
      <button class="primary" disabled={not @can_be_set}>"Set the plan"</button>
    </footer>
  </form>
}

view LastRound(bench: Bench, edit round: Int?) {
  fn nudge(step: Int) {
    from = @round else bench.rounds_begun()
    nearest = within_limits(from, bench.piece.pattern)
    @round = if nearest == from { within_limits(from + step, bench.piece.pattern) } else { nearest }
  }

  pattern = bench.piece.pattern
  (first, last) = (rounds_to_earn_a_pearl(pattern), rounds_to_fill_the_sea(pattern))

  <label for="last-round">"Last round"</label>
  <div class="stepper">
    <button type="button" aria-label="One round fewer" on.click={nudge(-1)}>"−"</button>
    <input
      id="last-round"
      type="number"
      inputmode="numeric"
      min={first}
      max={last}
      aria-describedby="last-round-hint"
      value={edit @round}
    />
    <button type="button" aria-label="One round more" on.click={nudge(1)}>"+"</button>
  </div>
  <small id="last-round-hint">
    "From {first} to {last}. "
    if bench.is_finishing {
      "This piece is already finishing."
    } else if @round is some(chosen) and first <= chosen <= bench.rounds_begun() {
      "This piece will finish after round {bench.rounds_begun()}."
    } else {
      "The edging follows it."
    }
  </small>
}

view Pieces(pattern: Pattern, edit count: PieceCount) {
  has_jellyfish = session.game.reef.has(:jellyfish)

  <fieldset class="pieces">
    <legend>"Pieces, counting this one"</legend>
    for choice in 1..=most_pieces {
      <label>
        <input
          type="radio"
          name="pieces"
          aria-label={words.counted(choice, "piece")}
          checked={@count == choice}
          disabled={choice > 1 and not has_jellyfish}
          on.change={@count = choice}
        />
        "{choice}"
      </label>
    }
  </fieldset>
  if not has_jellyfish { <small>{reason(:needs_the_jellyfish, pattern)}</small> }
}

view Figures(expected: Forecast?) {
  if expected is some(it) {
    <dl class="terms">
      <div><dt>"Pearls"</dt><dd>{words.count(it.pearls)}</dd></div>
      <div><dt>"Time"</dt><dd>{words.time(it.ms)}</dd></div>
      <div><dt>"Pearls a minute"</dt><dd>{it.pearls_a_minute().to_fixed(1)}</dd></div>
    </dl>
  } else {
    <p>{needs_a_helper}</p>
  }
}
