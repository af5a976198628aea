// A round's yarn and time are shown before it begins. No claim covers what a view draws, so these
// tests read each place that quotes a round, and compare that with what the round then takes.
import json
import test_tabs { BrowserTab, css, role, wait }
import ./helpers { card, later_rounds, open_saved, purse, saved_in }
import ./rules/bench { Bench }
import ./rules/game { Game }
import ./rules/kit { Bonuses, Fiber, Headcount, Helper, Kit }
import ./rules/pattern { Pattern }
import ./rules/plan { Plan }
import ./rules/reef { Reef, could_come_from_a_reef }
import ./rules/samples {
  bench_of, five_pieces, game_of, game_with, kit_with, mixed_reef, planned, reef_of, reef_of_each,
  wait_for_close, wait_for_round, wide_bench,
}
import ./rules/save { Save }
import ./views/painting { Painting, Unpainted }
import ./words { centimeters_in, count_in, ms_in }

with test_tabs, Painting = Unpainted {}

data Cost { yarn: Int, ms: Int, pay: Int }

// Begins the next round by hand and waits for it to close, without looking at any quote.
fn measure_a_round(edit bench: Bench) -> Cost {
  start = copy bench
  bench.tap()
  yarn = start.yarn - bench.yarn
  ms = time_to_close(bench)
  bench.pass_time(ms)
  Cost { yarn, ms, pay: bench.buttons - start.buttons }
}

fn time_to_close(bench: Bench) -> Int {
  var too_short = 0
  for bit in reverse 0..52 {
    var later = copy bench
    later.pass_time(too_short + (1 << bit))
    if later.piece == bench.piece and later.stage is :working(_) { too_short += 1 << bit }
  }

  too_short + 1
}

fn in_words(cost: Cost) -> List<Text> {
  [words.length_needed(cost.yarn), words.time(cost.ms), words.count(cost.pay)]
}

fn terms(tab: BrowserTab, id: Str) -> List<Text> { tab.texts(css("#{id} .terms dd")) }

fn expect_true_quotes(start: Bench) {
  var grown = copy start, edged = copy start
  first = measure_a_round(edit grown)
  var edged_later = copy grown
  second = measure_a_round(edit grown)
  edged.finish()
  edging = measure_a_round(edit edged)
  edged_later.finish()
  later_edging = measure_a_round(edit edged_later)

  tab = open_saved(game_of(Reef {}, start))
  tab.click(role(:tab, "Ahead"))
  expect terms(tab, "next-round") == in_words(first)
  expect terms(tab, "finishing")[..2] == in_words(edging)[..2]
  for row, cost in [first, second] {
    expect tab.texts(css("tbody tr:nth-child({row + 1}) > *"))[2..4] == in_words(cost)[..2]
  }

  tab.click(css("#work"))
  expect tab.texts(css("#this-round h2 small")) == ["{words.time(first.ms)} left"]
  expect card(tab, "this-round")[2] == "Pays {words.counted(first.pay, "button")} when it closes."
  expect terms(tab, "next-round") == in_words(second)
  expect terms(tab, "finishing")[..2] == in_words(later_edging)[..2]

  tab.click("Finish after this")
  expect terms(tab, "next-round") == in_words(later_edging)
}

// Every part of this kit has a different effect, so a quote that left one out would be wrong.
fn mixed_kit(fiber: Fiber) -> Kit {
  bonuses = Bonuses {
    speed: 70,
    pay: 35,
    helper_speed: 55,
    tap: 20,
    helper_bargain: 10,
    tool_bargain: 15,
    top_shelf: 5,
  }

  Kit { hook: :shell, fiber, helpers: Map.of(Helper.all, helper => (helper, 1)), bonuses }
}

test "at every size, the cards and the table quote what a round then takes" {
  (pattern, fiber, edge) = each(
    (Pattern.brain, Fiber.cotton, u32(96)),
    (Pattern.cauliflower, Fiber.wool, u32(3000)),
    (Pattern.lettuce, Fiber.alpaca, u32(60_000)),
    (Pattern.carnation, Fiber.silk, u32(5_000_000)),
    (Pattern.trumpet, Fiber.moonlight, u32(4_000_000_000)),
  )
  expect_true_quotes(wide_bench(pattern, mixed_kit(fiber), edge))
}

// The edge is wide enough that the piece can be finished, so that the edging is quoted too.
test "with any kit, the cards and the table quote what a round then takes" (
  pattern: Pattern,
  kit: Kit,
  doublings: u8,
) {
  set_time_limit(4m)
  if not could_come_from_a_reef(kit.bonuses) {
    expect save.read(json.encode(Save {
      game: game_with(pattern, kit: kit),
      played_until: Moment.epoch(),
    })) is none

    return
  }

  expect_true_quotes(wide_bench(pattern, kit, u32(96) << (doublings % 25)))
}

test "the first round beside a reef is quoted with its bonuses, and takes that long" {
  tab = open_saved(game_of(reef_of([(:brain, 64), (:trumpet, 36)]), none))
  tab.click("Brain coral")
  tab.click("Cast on six stitches")

  // 100 pearls double the player's 2 stitches a second and the shrimp's 1, and the shrimp gains 30%
  // more. So 12 stitches take 1.82 s after the pause, and 7.5 buttons with 40% more come to 10.
  expect terms(tab, "next-round") == ["1.2 m", "1.9 s", "10"] and purse(tab) == ["0", "5 m", "6.6"]
  wait(2750ms)
  expect purse(tab)[..2] == ["0", "3.8 m"]
  wait(200ms)
  expect purse(tab)[..2] == ["10", "3.8 m"]
}

test "helpers who close a round in a moment still leave each quote on screen for most of a second" {
  kit = Kit { ..kit_with([Helper.octopus; 40]), hook: :trident }
  tab = open_saved(game_of(Reef {}, wide_bench(:trumpet, kit, 6)))
  var sightings = Map<Text, Int>()
  for _ in 0..50 {
    sightings.get_or_insert(card(tab, "next-round")[0], 0) += 1
    wait(100ms)
  }

  for number in 1..=4 { expect (sightings.get("Next: round {number}") else 0) >= 9 }
}

test "working straight on, helpers who close a round in a moment still let each quote be shown" {
  kit = Kit { ..kit_with([Helper.octopus; 40]), hook: :trident }
  var game = game_of(Reef {}, wide_bench(:trumpet, kit, 6))
  game.play(:set_plan(Plan { last_round: 11, works_straight_on: true }))
  tab = open_saved(game)
  var shown = List<Text>()
  while tab.count(css("#next-round")) == 1 {
    heading = card(tab, "next-round")[0]
    if not shown.has(heading) and heading != "Next: the reef" { shown.push(heading) }
    wait(100ms)
  }

  expect shown == List.filled_by(11, i => "Next: round {i + 1}") + ["Next: the edging"]
}

test "under a plan, the quote that's shown counts what the otter has just bought" {
  (closed, yarn, time) = each((2, "2 m", "2.3 s"), (4, "4.5 m", "3.4 s"))
  var game = planned(mixed_reef(), five_pieces)
  wait_for_close(edit game, closed)
  tab = open_saved(game)
  expect card(tab, "next-round")[0] == "Next: round {closed + 1}"
    and terms(tab, "next-round")[..2] == [yarn, time]
}

test "working straight on, the quote counts what the otter is about to buy, and says so" {
  (works_straight_on, round, label, time) = each(
    (true, 1, "Time", "2 s"),
    (true, 2, "Time by then", "2.3 s"),
    (true, 4, "Time by then", "3.4 s"),
    (false, 2, "Time", "3.1 s"),
  )
  var game = planned(mixed_reef(), Plan { ..five_pieces, works_straight_on })
  wait_for_round(edit game, round)
  tab = open_saved(game)
  expect card(tab, "next-round")[0] == "Next: round {round + 1}"
  expect tab.texts(css("#next-round dt"))[1] == label and terms(tab, "next-round")[1] == time
}

// The rounds of a plan, each in the words of the card that ought to quote it.
fn rounds_as_worked(take game: Game) -> List<List<Text>> {
  var rounds = List<List<Text>>()
  while game.bench is not none {
    before = bench_of(game)
    game.pass_time(1)
    if before.stage is :between(_) and game.bench?.stage is some(:working(underway)) {
      (quote, ms) = (underway.quote, 1 + time_to_close(bench_of(game)))
      name = if quote.kind == :edging { "the edging" } else { "round {quote.number}" }
      rounds.push(["Next: {name}"] + in_words(Cost { yarn: quote.yarn(), ms, pay: quote.pay }))
      game.pass_time(ms - 1)
    }
  }

  rounds
}

// Beside the larger reef, a round can take less than one of the page's ticks.
test "working straight on, every round of every piece is quoted beforehand, as it then takes" {
  set_time_limit(120s)
  game = planned(reef_of([(:brain, each(600, 20_000))]), Plan {
    last_round: 9,
    pieces: 2,
    otter_shops: true,
    works_straight_on: true,
  })

  tab = open_saved(game)
  var shown = List<List<Text>>()
  while tab.count(css("#next-round")) == 1 {
    quote = tab.texts(css("#next-round :is(h2, dd)"))
    if shown.last() != quote and quote != ["Next: the reef"] { shown.push(quote) }
    wait(100ms)
  }

  expect shown.size == 2 * 10 and shown == rounds_as_worked(game)
}

test "under a plan, every round of every piece is quoted before it begins, as it then takes" {
  set_time_limit(120s)
  tab = open_saved(planned(reef_of([(:brain, 600)]), Plan {
    last_round: 7,
    pieces: 2,
    otter_shops: true,
  }))

  var quoted = List<Text>(), was_working = false, begun = 0
  wait(50ms)
  while tab.count(css("#next-round")) == 1 {
    is_working = tab.is_visible("Stitch")
    if is_working and not was_working {
      // The time that's left is within one look of the time that was quoted at the last.
      (name, time) = (quoted[0].replace("Next: ", ""), ms_in(quoted[3]))
      left = ms_in(tab.texts(css("#this-round h2 small"))[0].replace(" left", ""))
      expect card(tab, "this-round")[0].lower_ascii().starts_with("{name} ")
        and 0 <= time - left <= 100
      begun += 1
    }

    (quoted, was_working) = (card(tab, "next-round"), is_working)
    wait(100ms)
  }

  expect begun == 2 * 8
}

test "a plan's next piece has its first round quoted before the edging closes" {
  var game = planned(mixed_reef(), five_pieces)
  game.pass_time(468_700)
  tab = open_saved(game)
  promised = card(tab, "next-round")[..5]
  tab.click("Stitch")

  // 172 pearls and the trumpet's 22% make 8.8 stitches a second, where 100 made 6.5.
  expect promised == ["Next: round 1", "6 + 3 increases = 9 stitches", "0.9 m", "1.1 s", "5"]
  expect card(tab, "next-round") == promised and tab.is_visible("Begin round 1")
}

test "when the edging is next, the later rounds are the next piece's" {
  plan = Plan { last_round: 12, pieces: 2, otter_shops: true, works_straight_on: true }
  var game = planned(reef_of_each(600), plan, pattern: :trumpet)
  game.pass_time(3210)
  tab = open_saved(game)
  expect card(tab, "this-round")[0].starts_with("Round 12 ") and tab.is_visible("Next: the edging")
  expect terms(tab, "next-round")[..2] == ["6.9 m", "0.1 s"]
  expect later_rounds(tab) == [
    "Round 1: 0.6 m, 0.1 s", "Round 2: 0.7 m, 0.1 s", "Round 3: 0.8 m, 0.1 s",
    "Round 4: 0.9 m, 0.1 s", "Round 5: 1 m, 0.1 s",
  ]
}

test "with a rest to come, only the later rounds count what the otter is about to buy" {
  var game = planned(reef_of_each(200), Plan { last_round: 8, otter_shops: true }, pattern: :brain)
  game.pass_time(1100)
  tab = open_saved(game)
  expect tab.is_visible("Next: round 2")
  expect tab.texts(css("#next-round :is(dt, dd)"))[..4] == ["Yarn", "2.4 m", "Time", "0.6 s"]
  expect later_rounds(tab) == ["Round 3: 4.8 m, 0.6 s"]
  tab.click(role(:tab, "Ahead"))
  expect tab.texts(css("tbody tr:nth-child(2) > *"))[..4] == ["3", "48", "4.8 m", "1.2 s"]
}

test "the strip and the Next card count the otter's last shopping, and the Finishing card doesn't" {
  plan = Plan { last_round: 12, otter_shops: true, works_straight_on: true }
  var game = planned(mixed_reef(), plan)
  game.pass_time(43_000)
  tab = open_saved(game)
  expect card(tab, "plan")[1] == "Straight on. 9 pearls in 20 s, 8.6 a minute"
  expect tab.is_visible("Next: the edging")
  expect tab.texts(css("#next-round :is(dt, dd)"))[..4] == ["Yarn", "230 m", "Time by then", "15 s"]
  expect terms(tab, "finishing") == ["230 m", "18 s", "8.2"]
}

// Whoever has what the page asks for has enough, and isn't asked for 1% too much.
fn expect_enough(shown: Int, taken: Int) { expect taken <= shown <= taken + taken / 100 }

test "read as a player would read it, no length of yarn is less than what it takes" (
  pattern: Pattern,
  doublings: u8,
) {
  set_time_limit(4m)
  edge = u32(96) << (doublings % 25)
  var grown = wide_bench(pattern, Kit {}, edge), edged = copy grown
  edged.finish()
  (round, edging) = (measure_a_round(edit grown).yarn, measure_a_round(edit edged).yarn)

  tab = open_saved(game_of(Reef {}, wide_bench(pattern, Kit {}, edge, yarn: 0)))
  tab.click(role(:tab, "Ahead"))
  expect_enough(centimeters_in(terms(tab, "next-round")[0]), round)
  expect_enough(centimeters_in(terms(tab, "finishing")[0]), edging)
  expect_enough(centimeters_in(tab.texts(css("tbody tr:first-child > *"))[2]), round)
  expect_enough(centimeters_in(tab.texts(css("#buy-short"))[0].cut_text(" short").0), round)
}

test "read as a player would read it, no price is less than what's charged" (
  hired: Headcount,
  doublings: u8,
  row: u8,
) {
  set_time_limit(4m)
  kit = Kit { ..mixed_kit(:silk), helpers: Map.of(Helper.all, helper => (helper, hired % 40)) }
  buttons = 1_000_000_000_000_000
  bench = wide_bench(:lettuce, kit, u32(96) << (doublings % 25), yarn: 0, buttons: buttons)
  tab = open_saved(game_of(Reef {}, bench))

  // The shop has nine rows, and the card's button is the tenth thing to buy with.
  target = css(if row % 10 == 0 { "#buy-short" } else { ".ware:nth-of-type({row % 10}) .price" })
  label = tab.texts(target)[0].split(' ').list().map(word => "{word}")
  tab.click(target)
  left = saved_in(tab).game.bench?.buttons else panic("the piece has gone")
  expect_enough(count_in(label[label.size - 2]), buttons - left)
}

test "whenever the page says how long to wait for scraps, that's long enough" (
  pattern: Pattern,
  edge: u8,
  has_otter: Bool,
  buttons: u8,
  waited_ms: u16,
) {
  set_time_limit(4m)
  var bench = wide_bench(pattern, Kit { has_otter }, edge, yarn: 0, buttons: buttons % 8)
  bench.pass_time(waited_ms % 2000)
  tab = open_saved(game_of(Reef {}, bench))
  if card(tab, "this-round")[2].strip_prefix("Buy yarn, or wait ") is some(rest) {
    bench.pass_time(ms_in(rest.replace(" for scraps.", "")))
  }

  expect bench.can_begin()
}
