// The rounds that are about to begin, whose quotes the page has to draw before they do.
import ./amounts { gear_of }
import ./bench { Bench }
import ./game { Game, Move }
import ./kit { Kit }
import ./quote { Kind, Quote }
import ./rulebook { Tally }
import ./world { world_of }

// A page that's held up for longer than this has been away, and rounds may have gone unseen.
pub const longest_holdup_ms = 1000

// The page can be held up between reading the clock and drawing, and again before it next draws.
const notice_ms = 2 * longest_holdup_ms

// Which round is meant. `piece` is the place on the reef that its piece will take.
pub data Turn { piece: Int, kind: Kind, number: Int }

// Left alone, the round begins after `wait_ms`. Its pay and its time are for `kit`.
pub data Notice { piece: Int, quote: Quote, kit: Kit, wait_ms: Int }

pub fn Notice.ms(self) -> Int { @quote.ms(@kit) }

pub fn Notice.turn(self) -> Turn { turn_of(@piece, @quote) }

fn turn_of(piece: Int, quote: Quote) -> Turn {
  Turn { piece, kind: quote.kind, number: quote.number }
}

// The rounds as the page quotes them: the first on the Next card, and the others in the sea. Each
// counts what the otter will have bought by then. But if the helpers will take their second's rest
// before the first, there's time to quote it again, so until then it goes by the kit on hand.
pub fn rounds_to_quote(game: Game) -> List<Notice> {
  claim if game.bench is some(bench)
      and bench.stage.is_working_on(:ruffle)
      and not (bench.plan is some(plan) and plan.works_straight_on) {
    starts_from(world_of(game).bench, result)
  } else {
    starts_from(once_closed(game), result)
  }

  var notices = coming_rounds(game)
  if game.bench is some(bench)
      and bench.stage.is_working_on(:ruffle)
      and not bench.works_straight_on() {
    notices[0] = Notice { ..notices[0], quote: bench.next_quote(), kit: bench.kit }
  }

  notices
}

// The next round, and those that the helpers will begin soon after it. That's counted from its own
// beginning, since a tap can bring that forward to now. After an edging, they're the next piece's.
pub fn coming_rounds(game: Game) -> List<Notice> {
  claim starts_from(once_closed(game), result)

  var later = copy game, waited_ms = 0
  if game.bench is some(bench) and bench.stage is :working(underway) {
    waited_ms = underway.ms_left(bench.kit)
    later.pass_time(waited_ms)
  }

  var notices = List<Notice>()
  while later.bench is some(bench) {
    invariant if notices.is_empty() {
      identical(world_of(later).bench, once_closed(game))
    } else {
      starts_from(once_closed(game), notices)
    }

    (quote, idle_ms) = (bench.next_quote(), ms_until_ready(copy bench))
    (wait_ms, ms) = (waited_ms + idle_ms, quote.ms(bench.kit))
    if notices.first() is some(next) and wait_ms > next.wait_ms + notice_ms { break }
    notices.push(Notice { piece: later.piece_number(), quote, kit: bench.kit, wait_ms })
    if not bench.kit.has_helpers() { break }
    waited_ms = wait_ms + ms
    later.pass_time(idle_ms + ms)
  }

  notices
}

// What's on the bench once any round that's underway has closed, and the otter has shopped.
spec fn once_closed(game: Game) -> Tally? {
  bench = try game.bench
  ms = if bench.stage is :working(underway) { underway.ms_left(bench.kit) } else { 0 }
  world_of(game).after(ms).bench
}

// The first notice is of this bench's next round, with its kit. With no bench, there are none.
spec fn starts_from(start: Tally?, notices: [Notice]) -> Bool {
  bench = start else return notices.is_empty()
  Notice { quote, kit, .. } = notices.first() else return false
  job = bench.next_job()
  (quote.kind, quote.round.stitches, quote.pay) == (job.kind, job.stitches, job.pay)
    and quote.number == bench.round_count + (if bench.is_working_on(:ruffle) { 2 } else { 1 })
    and gear_of(kit) == bench.kit
}

fn ms_until_ready(take bench: Bench) -> Int {
  if bench.kit.has_otter { bench.buy_whats_short() }
  bench.ms_to_rest_and_comb()
}

// Whether so long a wait has to be put off until the page has drawn. An absence never is.
pub fn must_put_off(ms: Int, coming: [Notice], drawn: [Turn]) -> Bool {
  ms <= longest_holdup_ms and coming.any(it => it.wait_ms < ms and not drawn.has(it.turn()))
}

// A tap is the only move that begins a round.
pub fn comes_too_soon(move: Move, game: Game, drawn: [Turn]) -> Bool {
  bench = game.bench else return false
  move == :tap
    and bench.stage is :between(_)
    and bench.can_begin()
    and not drawn.has(turn_of(game.piece_number(), bench.next_quote()))
}
