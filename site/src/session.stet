// The game that's being played, and the clock that drives it.
import ./rules/game { Game, Move }
import ./rules/pattern { Pattern }

pub var game = Game()

// This is the pattern that's being looked at while there's nothing on the bench.
pub var chosen_pattern = Pattern.cauliflower

var played_until = Clock.now()

pub fn choose(pattern: Pattern) { @chosen_pattern = pattern }

pub fn play(move: Move) {
  catch_up()
  @game.play(move)
}

task keep_time {
  loop {
    await sleep(100ms)
    catch_up()
  }
}

// A hidden tab's timers are slowed, so the game goes by the clock and not by counting ticks.
fn catch_up() {
  now = Clock.now()
  @game.pass_time(max((now - @played_until).ms(), 0))
  @played_until = now
}
