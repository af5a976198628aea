// The rounds that the page quotes, and which of them it has drawn. notice.stet has the rules.
import ./rules/notice { Turn }
import ./session

pub live coming = notice.rounds_to_quote(session.game)
live turns = @coming.map(it => it.turn())

// These were in the page's last frame.
pub var drawn: List<Turn> = []

task note_what_is_drawn {
  restart on @turns

  _ = await Window.next_frame()
  @drawn = @turns
}

// A hidden page draws nothing, so there's no frame to wait for.
pub fn must_put_off(ms: Int) -> Bool {
  Window.is_visible() and notice.must_put_off(ms, @coming, @drawn)
}
