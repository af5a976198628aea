import test_tabs { BrowserTab, css, role, wait }
import ../helpers { card, cast_on, open_saved, purse, saved_in }
import ../rules/plan { Plan }
import ../rules/reef { Reef }
import ../rules/samples {
  bench_of, five_pieces, game_of, game_with, kit_with, mixed_reef, planned, reef_of, wait_for_round,
  wide_bench,
}
import ./painting { Painting, Unpainted }

with test_tabs, Painting = Unpainted {}

// A seahorse and the player work 18 stitches a second. After five rounds of brain coral and their
// pauses, which take 25.668 s, and one more pause, the sixth is 1.332 s in.
fn open_in_sixth_round() -> BrowserTab {
  var game = game_with(:brain, kit: kit_with([:seahorse]), buttons: 1000)
  game.play(:buy_yarn(295))
  game.pass_time(28_000)
  open_saved(game)
}

test "a new piece says what it needs before it can be finished" {
  tab = cast_on("Brain coral")
  expect tab.has_text(
    css("#finishing"),
    "It needs 125 stitches in all to earn a pearl, and this has 6.",
  )
  expect tab.count(css("#finishing button")) == 0
}

test "finishing waits for the round, works the edging, and gives the pearls that it offered" {
  tab = open_in_sixth_round()

  // 762 stitches earn 9 - 4 pearls, and the piece will have taken 28 + 20 + 1 + 64 seconds.
  expect card(tab, "finishing") == [
    "Finish for 5 pearls",
    "An edging goes around all 384 stitches.",
    "116 m",
    "1 min 4 s",
    "2.7",
  ]
  tab.double_click("Finish after this")
  expect card(tab, "next-round")
    == ["Next: the edging", "384 + 0 increases = 384 stitches", "116 m", "1 min 4 s", "0"]
  wait(53_600ms)
  expect tab.is_visible("195 of 384 stitches") and card(tab, "finishing")[4] == "2.7"
  wait(32s)
  expect tab.texts(css(".announcement > *"))
    == ["Brain coral joins the reef", "5 pearls for 762 stitches, in 1 min 54 s."]
  wait(1s)
  tab.click("Cast on six stitches")
  expect purse(tab) == ["0", "5 m", "2.1"] and tab.count(css(".announcement")) == 0
}

test "unraveling asks first, and then gives the round's yarn back" {
  tab = open_in_sixth_round()
  expect purse(tab)[1] == "224 m"
  tab.click("Unravel…")
  tab.click("Cancel")
  expect purse(tab)[1] == "224 m"
  tab.click("Unravel…")
  expect tab.has_text(css("dialog"), "The edging comes next, for 3 pearls.")
  tab.click("Unravel and finish")
  expect purse(tab)[1] == "262 m" and card(tab, "finishing")[0] == "Finishing for 3 pearls"

  wait(2s)
  expect tab.is_disabled("Unravel…") and tab.is_visible("Next: the reef")
  tab.click("Keep growing…")
  tab.click("Unravel and keep growing")
  expect purse(tab)[1] == "262 m" and tab.is_visible("Next: round 6")
}

test "if the round closes while the question is open, it's kept and the piece is still finished" {
  tab = open_in_sixth_round()
  tab.click("Unravel…")
  wait(20_500ms)
  tab.click("Unravel and finish")
  expect card(tab, "finishing")[0] == "Finishing for 5 pearls"
}

test "taps that overshoot the end of the edging don't choose a pattern" {
  tab = open_in_sixth_round()
  tab.click("Finish after this")
  wait(85_500ms)
  expect tab.is_disabled("Brain coral") and tab.is_visible(role(:img, "A reef of 1 coral"))
  wait(1500ms)
  expect tab.is_enabled("Brain coral")
}

test "no more yarn is sold once the edging has begun" {
  tab = open_in_sixth_round()
  tab.click("Finish after this")
  wait(22s)
  tab.press("y")
  expect purse(tab) == ["1,269", "109 m", "18"]
  expect tab.is_disabled(css(".ware", showing: "Enough for the edging."))
}

// The edging of this piece takes 98,304 seconds, and is 26 hours in.
fn open_late_in_a_long_edging() -> BrowserTab {
  var game = game_of(Reef {}, wide_bench(:brain, kit_with([:shrimp]), 98_304))
  game.play(:finish)
  game.pass_time(1000 + 26 * 3_600_000)
  open_saved(game)
}

test "one click doesn't throw away a day's work on the edging" {
  tab = open_late_in_a_long_edging()
  tab.click("Keep growing…")
  tab.click("Cancel")
  expect card(tab, "this-round")[..2] == ["The edging 1 h 19 min left", "93,600 of 98,304 stitches"]
}

test "an edging that hasn't begun is called off without a question" {
  tab = open_in_sixth_round()
  tab.click("Finish after this")
  tab.click("Keep growing")
  expect tab.is_visible("Next: round 7") and tab.is_visible("23 of 384 stitches")
}

test "a yes to unraveling one round doesn't unravel a later one" {
  tab = open_in_sixth_round()
  tab.click("Unravel…")

  // The sixth round closes after 20 s, and the seventh begins a second later.
  wait(61_050ms)
  tab.click("Unravel and finish")
  expect card(tab, "this-round")[1] == "720 of 768 stitches"
  expect card(tab, "finishing")[0] == "Finishing for 7 pearls"
}

fn open_half_a_second_from_the_reef() -> BrowserTab {
  var game = game_of(Reef {}, wide_bench(:brain, kit_with([:shrimp]), 96))
  game.play(:finish)
  game.pass_time(1000 + 95_500)
  open_saved(game)
}

// Points at this spot on the Stitch button, and presses just after the edging has closed.
fn overshoot(width: Int, height: Int, x: F64, y: F64) -> BrowserTab {
  tab = open_half_a_second_from_the_reef()
  tab.resize(width, height)
  tab.point_at("Stitch", x, y)
  wait(1s)
  tab.pointer_down()
  tab.pointer_up()
  tab
}

test "in a short window, a tap that overshoots the edging doesn't cast on" {
  expect overshoot(360, 500, 150.0, 35.0).is_visible("Brain coral joins the reef")
}

test "in a wide window, a tap that overshoots the edging doesn't choose a color" {
  expect overshoot(1280, 800, 231.0, 37.0).attribute("Lagoon", "aria-pressed") == "true"
}

test "whatever takes the place of the cards ignores taps for a moment, and no longer" {
  tab = open_half_a_second_from_the_reef()
  wait(600ms)
  expect tab.is_visible("Brain coral joins the reef")
  expect tab.count(css(".workbench :is(button, input, select):enabled")) == 0
  wait(1500ms)
  expect tab.count(css(".workbench :disabled")) == 0
}

fn open_in_a_plans_twelfth_round() -> BrowserTab {
  var game = planned(mixed_reef(), five_pieces)
  wait_for_round(edit game, 12)
  open_saved(game)
}

test "finishing by hand keeps the plan, and keeping growing drops it" {
  tab = open_in_a_plans_twelfth_round()
  tab.click("Finish after this")
  expect card(tab, "finishing")[0] == "Finishing for 9 pearls"
  expect card(tab, "plan")[1].starts_with("{9 + 4 * 72} pearls in ")
  tab.click("Keep growing")
  expect card(tab, "plan")[0] == "No plan" and tab.is_visible("Next: round 13")
}

test "the pearls a minute count no rest before an edging that's worked straight on" {
  // At 33 stitches a second, the first pause, six rounds and the edging take 12,670 ms. The rests
  // after the rounds would make that 18,670.
  (works_straight_on, rate) = each((true, "4.7"), (false, "3.2"))
  var game = planned(reef_of([(:brain, 1000)]), Plan { last_round: 6, works_straight_on })
  wait_for_round(edit game, 6)
  expect card(open_saved(game), "finishing")[4] == rate
}

// Leaves the question open until the plan's second piece shows this, and then says yes.
fn expect_a_late_yes_to_do_nothing(tab: BrowserTab, heading: Str, yes: Str) {
  while not (tab.has_text(css("#plan"), "4 pieces left")
      and card(tab, "this-round")[0].starts_with(heading)) {
    wait(1s)
  }

  before = tab.texts(css(".purse, .workbench"))
  tab.click(yes)
  bench = bench_of(saved_in(tab).game)
  expect tab.texts(css(".purse, .workbench")) == before and bench.stage is :working(_)
}

test "a yes to unraveling a round does nothing to the same round of the next piece" {
  set_time_limit(8m)
  tab = open_in_a_plans_twelfth_round()
  tab.click("Unravel…")
  expect_a_late_yes_to_do_nothing(tab, "Round 12 ", "Unravel and finish")
  expect not bench_of(saved_in(tab).game).is_finishing
}

test "unraveling an edging warns that it drops the plan, and a late yes spares the next piece's" {
  set_time_limit(120s)
  var game = planned(mixed_reef(), Plan { ..five_pieces, last_round: 6 })
  while not bench_of(game).stage.is_working_on(:edging) { game.pass_time(100) }
  tab = open_saved(game)
  tab.click("Keep growing…")
  expect tab.has_text(css("dialog"), "but not its time. This drops the plan.")
  expect_a_late_yes_to_do_nothing(tab, "The edging ", "Unravel and keep growing")
}
