// The rounds that are about to begin, whose quotes the page has to draw before they do.
import ./bench { Bench }
import ./game { Game, Move }
import ./quote { Kind, Quote }

// A page that's held up for longer than this has been away, and rounds may have gone unseen.
pub const longest_holdup_ms = 1000

// The page can be held up between reading the clock and drawing, and again before it next draws.
const notice_ms = 2 * longest_holdup_ms

// Which round is meant. `piece` is the place on the reef that its piece will take.
pub data Turn { piece: Int, kind: Kind, number: Int }

// Left alone, the round begins after `wait_ms`, and takes `ms` with what the otter has by then.
pub data Notice { piece: Int, quote: Quote, wait_ms: Int, ms: Int }

pub fn Notice.turn(self) -> Turn { turn_of(@piece, @quote) }

fn turn_of(piece: Int, quote: Quote) -> Turn {
  Turn { piece, kind: quote.kind, number: quote.number }
}

// The next round, and those that the helpers will begin soon after it. That's counted from its own
// beginning, since a tap can bring that forward to now.
pub fn coming_rounds(take game: Game) -> List<Notice> {
  var notices = List<Notice>(), waited_ms = 0
  while game.bench is some(bench) {
    if bench.stage is :working(underway) {
      waited_ms += underway.ms_left(bench.kit)
      game.pass_time(underway.ms_left(bench.kit))
      continue
    }

    (quote, idle_ms) = (bench.next_quote(), ms_until_ready(copy bench))
    (wait_ms, ms) = (waited_ms + idle_ms, quote.ms(bench.kit))
    if notices.first() is some(next) and wait_ms > next.wait_ms + notice_ms { break }
    notices.push(Notice { piece: game.piece_number(), quote, wait_ms, ms })
    if not bench.kit.has_helpers() { break }
    waited_ms = wait_ms + ms
    game.pass_time(idle_ms + ms)
  }

  notices
}

fn ms_until_ready(take bench: Bench) -> Int {
  if bench.kit.has_otter { bench.buy_whats_short() }
  bench.ms_to_rest_and_comb()
}

// Whether so long a wait has to be put off until the page has drawn. An absence never is.
pub fn must_put_off(ms: Int, coming: [Notice], drawn: [Turn]) -> Bool {
  ms <= longest_holdup_ms and coming.any(it => it.wait_ms < ms and not drawn.has(it.turn()))
}

// A tap is the only move that begins a round.
pub fn comes_too_soon(move: Move, game: Game, drawn: [Turn]) -> Bool {
  bench = game.bench else return false
  move == :tap
    and bench.stage is :between(_)
    and bench.can_begin()
    and not drawn.has(turn_of(game.piece_number(), bench.next_quote()))
}
