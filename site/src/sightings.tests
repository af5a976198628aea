// However the player taps, and however seldom the page is drawn, a quote is there before its round
// begins. These tests look at the page now and then, and ask the save what has begun meanwhile.
import test_tabs { BrowserTab, css, role, wait }
import ./helpers { later_rounds, open_saved, saved_in }
import ./rules/game { Game }
import ./rules/pattern { Pattern }
import ./rules/plan { Plan, rounds_to_earn_a_pearl }
import ./rules/samples { mixed_reef, planned, reef_of_each }
import ./views/painting { Painting, Unpainted }

with test_tabs, Painting = Unpainted {}

// `piece` is the place on the reef that the round's piece will take, counting from 0.
data Sighting { piece: Int, name: Text, yarn: Text, time: Text }

type Watcher { tab: BrowserTab, start: Game, seen: List<Sighting> = [] }

fn Watcher.new(game: Game) -> Watcher {
  var watcher = Watcher { tab: open_saved(game), start: game }
  watcher.look()
  watcher
}

// The game by the clock, which the page may not have shown yet.
fn Watcher.game(self) -> Game {
  var save = saved_in(@tab)
  save.catch_up(Clock.now())
  save.game
}

// Each of the page's quotes, in the order of the rounds, as in "round 2: 0.7 m, 0.1 s".
fn quotes_on(tab: BrowserTab) -> List<Text> {
  var quotes = later_rounds(tab).map(line => line.lower_ascii())
  if tab.texts(css("#next-round :is(h2, dd)")) is [heading, yarn, time, _] {
    quotes.insert(0, "{heading.replace("Next: ", "").replace("the ", "")}: {yarn}, {time}")
  }

  quotes
}

fn rounds_begun(game: Game, first_piece: Int) -> List<(Int, Text)> {
  var pieces = game.reef.corals[first_piece..].map(coral => (coral.round_count, true))
  if game.bench is some(bench) {
    pieces.push((bench.rounds_begun(), bench.stage.is_working_on(:edging)))
  }

  var begun = List<(Int, Text)>()
  for nth, (count, has_edging) in pieces {
    for number in 1..=count { begun.push((first_piece + nth, "round {number}")) }
    if has_edging { begun.push((first_piece + nth, "edging")) }
  }

  begun
}

// Whatever has begun must have been seen at an earlier look.
fn Watcher.look(edit self) {
  first_piece = @start.reef.corals.size
  earlier = rounds_begun(@start, first_piece)
  unquoted = rounds_begun(@game(), first_piece)
    .filter(round => not earlier.has(round) and not @seen.any(it => (it.piece, it.name) == round))
  expect unquoted == []

  var piece = saved_in(@tab).game.reef.corals.size
  if @tab.count(css("#this-round h2", showing: "The edging")) == 1 { piece += 1 }
  for quote in quotes_on(@tab) {
    (name, some(terms)) = quote.cut_text(": ") else panic("a quote has no terms")
    (yarn, some(time)) = terms.cut_text(", ") else panic("a quote has no time")
    sighting = Sighting { piece, name, yarn, time }
    if not @seen.has(sighting) { @seen.push(sighting) }
    if name == "edging" { piece += 1 }
  }
}

// Looks this often until the plan is over, and gives the pearls and the time of each of its corals.
fn Watcher.see_it_through(edit self, gap: Duration, is_tapping: Bool) -> List<(Int, Int)> {
  while @game().bench is not none {
    wait(gap)
    if is_tapping { @tab.press("s") }
    @look()
  }

  @game().reef.corals[@start.reef.corals.size..].map(coral => (coral.pearls, coral.elapsed_ms))
}

const long_trumpet = Plan { last_round: 87, otter_shops: true, works_straight_on: true }

test "a tap just after the first round has closed doesn't begin the second unquoted" {
  plan = Plan { last_round: 87, works_straight_on: each(true, false) }
  var watcher = Watcher(planned(reef_of_each(600), plan, pattern: :trumpet))
  wait(1060ms)
  watcher.look()
  watcher.tab.press("s")
  watcher.look()
  expect watcher.seen.has(Sighting { piece: 5, name: "round 2", yarn: "0.7 m", time: "0.1 s" })
}

test "at two, four or seven taps a second, all 87 rounds and the edging are quoted first" {
  set_time_limit(120s)
  var watcher = Watcher(planned(reef_of_each(600), long_trumpet, pattern: :trumpet))
  [(pearls, ms)] = watcher.see_it_through(1s / each(2, 4, 7), true) else panic("one was planned")
  expect pearls == 108 and ms < 22_692
}

test "a page that's seen only every 0.6 s quotes all 87 rounds and the edging first" {
  set_time_limit(120s)
  var watcher = Watcher(planned(reef_of_each(600), long_trumpet, pattern: :trumpet))
  expect watcher.see_it_through(600ms, false) == [(108, 22_692)]
}

test "left alone, a plan's pearls come at the same millisecond, with the page open or closed" {
  set_time_limit(8m)
  (plan, pearls, ms) = each(
    (Plan { ..long_trumpet, pieces: 5 }, 540, 108_633),
    (Plan { ..long_trumpet, works_straight_on: false }, 108, 100_426),
  )
  game = planned(reef_of_each(600), plan, pattern: :trumpet)
  var watcher = Watcher(game), closed = copy game
  corals = watcher.see_it_through(1s, false)
  expect corals.sum(it => it.0) == pearls and corals.sum(it => it.1) == ms
  closed.pass_time(ms)
  expect closed == watcher.game()
}

test "the later rounds are listed whichever panel is open, but only while rounds are quick" {
  plan = Plan { ..long_trumpet, last_round: 12 }
  tab = open_saved(planned(reef_of_each(600), plan, pattern: :trumpet))
  wait(2100ms)
  for panel in ["Shop", "Ahead", "Reef", "Guide"] {
    tab.click(role(:tab, panel))
    expect tab.is_visible("Next: round 7")
      and later_rounds(tab) == [
        "Round 8: 1.4 m, 0.1 s", "Round 9: 1.6 m, 0.1 s", "Round 10: 1.8 m, 0.1 s",
        "Round 11: 2 m, 0.1 s", "Round 12: 2.3 m, 0.1 s", "Edging: 6.9 m, 0.1 s",
      ]
  }

  tab.close()
  slow = open_saved(planned(mixed_reef(), Plan { last_round: 9 }))
  expect slow.is_visible("Next: round 1") and slow.count(css("#later-rounds")) == 0
}

test "the later rounds are in the sea at any width, clear of the purse and an announcement" {
  set_time_limit(120s)
  plan = Plan { ..long_trumpet, last_round: 12, pieces: 2 }
  tab = open_saved(planned(reef_of_each(600), plan, pattern: :trumpet))
  wait(4s)
  for width in [360, 700, 1024, 1280] {
    tab.resize(width, 640)
    (lines, sea) = (tab.bounding_boxes(css("#later-rounds li")), tab.bounding_box(css("canvas")))
    expect lines.size == 10
    for line in lines {
      expect line.x + line.width < sea.width and line.y + line.height < sea.y + sea.height
      expect not tab.bounding_boxes(css(".purse, .toast")).any(it => it.overlaps(line))
    }

    expect not tab.bounding_box(css(".toast")).overlaps(tab.bounding_box(css("#next-round")))
  }
}

type Step =
  | wait(ms: u16)
  | tap
  | buy(row: u8)
  | buy_yarn
  | finish_or_keep_growing
  | switch_straight_on

type Steps = List<Step> where it.size <= 8

fn click_if_there(tab: BrowserTab, selector: Str) {
  if tab.count(css("{selector}:enabled")) == 1 { tab.click(css(selector)) }
}

fn make(step: Step, tab: BrowserTab) {
  match step {
    :wait(ms) => wait(1ms * (1000 - Int(ms) % 1000))
    :tap => tab.press("s")
    :buy(row) => click_if_there(tab, "button.ware:nth-of-type({1 + row % 9})")
    :buy_yarn => tab.press("y")
    :finish_or_keep_growing => if not tab.is_visible("Keep growing…") {
      click_if_there(tab, ".choices button:first-child")
    }
    :switch_straight_on => if tab.is_visible("Change…") {
      for label in ["Change…", "The helpers work straight on", "Set the plan"] { tab.click(label) }
    }
  }
}

test "in any plan, whatever the player does, a look each second sees every quote first" (
  pattern: Pattern,
  doublings: u8,
  otter_shops: Bool,
  rests: Bool,
  rounds: u8,
  started_ms: u16,
  steps: Steps,
) {
  set_time_limit(8m)
  last_round = rounds_to_earn_a_pearl(pattern) + rounds % 12
  plan = Plan { last_round, pieces: 2, otter_shops, works_straight_on: not rests }
  var game = planned(reef_of_each(200 << (doublings % 8)), plan, pattern: pattern)
  game.pass_time(started_ms % 8000)
  var watcher = Watcher(game)
  for step in steps + [:wait(0), :wait(0)] {
    make(step, watcher.tab)
    watcher.look()
  }
}
