import test_tabs { BrowserTab, css, wait }
import ../helpers { card, cast_on, open_saved, purse }
import ../rules/kit { Kit }
import ../rules/reef { Reef }
import ../rules/samples { game_of, wide_bench }
import ./painting { Painting, Unpainted }

with test_tabs, Painting = Unpainted {}

test "a round's stitches, yarn, time and pay are shown before it begins, and are what it takes" {
  tab = cast_on("Cauliflower coral")
  wait(3s)
  expect card(tab, "next-round")
    == ["Next: round 1", "6 + 3 increases = 9 stitches", "0.9 m", "4.5 s", "4"]
  expect purse(tab) == ["0", "5 m", "2"]

  tab.click("Begin round 1")
  expect card(tab, "this-round")
    == ["Round 1 4.5 s left", "0 of 9 stitches", "Pays 4 buttons when it closes."]
  expect card(tab, "next-round")
    == ["Next: round 2", "9 + 4 increases = 13 stitches", "1.3 m", "6.5 s", "8"]
  wait(4400ms)
  expect purse(tab) == ["0", "4.1 m", "2"] and tab.is_visible("8 of 9 stitches")
  wait(200ms)
  expect purse(tab) == ["4", "4.1 m", "2"]
  expect card(tab, "this-round")
    == ["Round 1 is closed", "9 stitches around the edge", "With no helpers, you begin each round."]
}

// Works the next round with nothing bought but yarn, and returns its stitches and what it paid.
fn work_a_round(tab: BrowserTab, round: Int) -> (Int, Int) {
  tab.press("y")
  tab.click("Begin round {round}")
  before = purse(tab)[0].to_int() else panic("the buttons can't be read")
  while not tab.is_visible("Round {round} is closed") { wait(1s) }
  after = purse(tab)[0].to_int() else panic("the buttons can't be read")
  (stitches, _) = card(tab, "this-round")[1].cut(' ')
  (stitches.to_int() else panic("the stitches can't be read"), after - before)
}

test "a stitch pays half a button, and an eighth more each time the ring doubles, rounded down" {
  (pattern, rounds): (Str, List<(Int, Int)>) = each(
    ("Trumpet coral", [(6, 3), (7, 3)]),
    ("Cauliflower coral", [(9, 4), (13, 8), (20, 12)]),
    ("Brain coral", [(12, 7), (24, 18), (48, 42), (96, 96)]),
  )
  tab = cast_on(pattern)
  for index, expected in rounds { expect work_a_round(tab, index + 1) == expected }
}

test "the button and the picture both stitch, but dragging the picture doesn't" {
  tab = cast_on("Brain coral")
  tab.click("Begin round 1")
  tab.click("Stitch")
  tab.click(css("canvas"))
  expect tab.is_visible("2 of 12 stitches")

  tab.point_at(css("canvas"), 200.0, 200.0)
  tab.pointer_down()
  tab.point_at(css("canvas"), 300.0, 220.0)
  tab.pointer_up()
  tab.finger_down(css("canvas"), 200.0, 200.0)
  tab.cancel_touch()
  expect tab.is_visible("2 of 12 stitches")
}

// Two rounds of brain coral leave 25 buttons and 1.4 m of yarn, and the third needs 4.8 m.
fn run_out_of_yarn() -> BrowserTab {
  tab = cast_on("Brain coral")
  tab.click("Begin round 1")
  wait(6100ms)
  tab.click("Begin round 2")
  wait(12_100ms)
  tab
}

test "someone who is short of yarn is offered just what they lack" {
  tab = run_out_of_yarn()
  expect tab.is_visible("Buy yarn, or wait 52 s for scraps.")
  tab.double_click("Buy 4 m for 8 buttons")
  expect purse(tab) == ["17", "5.4 m", "2"] and tab.is_disabled("Its yarn is on hand")
  tab.click("Begin round 3")
  expect purse(tab) == ["17", "0.6 m", "2"]
}

test "the wait for scraps includes the pause before anyone combs" {
  // 3.4 m takes 51 s to find, and 0.9 s of the pause is left.
  tab = run_out_of_yarn()
  expect tab.is_visible("Buy yarn, or wait 52 s for scraps.")
  wait(52s)
  expect tab.is_visible("Begin round 3")
}

test "combing the beach finds yarn for nothing" {
  tab = run_out_of_yarn()
  for _ in 0..5 { tab.click("Comb the beach for scraps") }
  expect purse(tab) == ["25", "1.6 m", "2"]
}

test "the bar fills as the round is worked" {
  tab = cast_on("Brain coral")
  tab.click("Begin round 1")
  wait(1550ms)
  expect (tab.value(css("#this-round progress")).to_float() else 0.0).is_near(0.25, 0.01)
}

test "a round that there's too little yarn for isn't quoted as the yarn on hand" {
  // The round has 1,536 stitches, so it takes 153.6 m.
  tab = open_saved(game_of(Reef {}, wide_bench(:brain, Kit {}, 768, yarn: 15_300)))
  expect tab.is_visible("Comb the beach for scraps")
  expect purse(tab)[1] == "153 m" and card(tab, "next-round")[2] == "154 m"
}
