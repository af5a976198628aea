// The panel beside the sea.
import ../rules/bench { Bench }
import ../session
import ./shop { Shop }

// Before a piece is cast on, the panel shows what it would start with.
live bench_in_view =
  session.game.bench else Bench(session.chosen_pattern, session.game.reef.starting_kit())

pub view Side() {
  <aside class="side"><div class="panel"><Shop bench={@bench_in_view}/></div></aside>
}
