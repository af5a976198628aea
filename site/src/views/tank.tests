// These tests paint the canvas, and read its pixels back.
import test_tabs { BrowserTab, TestColor, css, role, wait }
import ../helpers { open_saved }
import ../rules/game { Game }
import ../rules/samples { game_of, game_with, reef_of }

with test_tabs

// The piece holds still in these tabs, so that one look can be compared with the next.
fn open_still(game: Game) -> BrowserTab {
  tab = open_saved(game)
  tab.set_reduced_motion(true)
  tab.set_frame_rate(2)
  wait(2s)
  tab
}

// How many of a grid of points over the middle of the canvas pass the test.
fn count_points(tab: BrowserTab, passes: fn(TestColor) -> Bool) -> Int {
  box = tab.bounding_box(css("canvas"))
  var count = 0
  for across in -5..=5 {
    for down in -5..=5 {
      (x, y) = (box.width / 2.0 + 27.0 * F64(across), box.height * 0.52 + 27.0 * F64(down))
      if passes(tab.color_at(css("canvas"), x, y)) { count += 1 }
    }
  }

  count
}

// Neither the sea nor the brown of the hook has either color.
fn is_red(color: TestColor) -> Bool { color.r > color.g + 45 }
fn is_green(color: TestColor) -> Bool { color.g > color.b + 30 and color.g > color.r + 10 }

test "the sample is painted in the color that's chosen" {
  set_time_limit(120s)
  tab = open_still(Game())
  expect count_points(tab, is_red) > 50 and count_points(tab, is_green) == 0
  tab.click("Kelp")
  wait(1s)
  expect count_points(tab, is_green) > 30
}

test "the picture gains a round's stitches as they're made" {
  set_time_limit(120s)
  tab = open_still(game_with(:brain))
  ring = count_points(tab, is_red)
  tab.click("Begin round 1")
  wait(3s)
  half = count_points(tab, is_red)
  wait(2900ms)
  expect 10 < ring and ring + 5 < half and half + 5 < count_points(tab, is_red)
}

test "the reef's panel swaps the piece for the finished corals, where a tap doesn't stitch" {
  set_time_limit(120s)
  var game = game_of(reef_of([(:brain, 5)]), none)
  game.play(:dye(:kelp))
  game.play(:cast_on(:brain))
  tab = open_still(game)
  expect count_points(tab, is_green) > 10 and count_points(tab, is_red) == 0

  tab.click(role(:tab, "Reef"))
  wait(2s)
  expect count_points(tab, is_green) == 0 and count_points(tab, is_red) > 10
  tab.click(role(:img, "A reef of 1 coral"))
  expect tab.is_visible("Begin round 1")
}

test "choosing a pattern puts its sample in place of the reef" {
  tab = open_still(game_of(reef_of([(:brain, 5)]), none))
  expect tab.is_visible(role(:img, "A reef of 1 coral"))
  tab.click("Cauliflower coral")
  expect tab.is_visible(role(:img, "A sample of cauliflower coral"))
}

// The colors along a line through the middle of the piece.
fn look_across(tab: BrowserTab) -> List<TestColor> {
  box = tab.bounding_box(css("canvas"))
  List.filled_by(
    9,
    i => tab.color_at(css("canvas"), box.width / 2.0 + 27.0 * F64(i - 4), box.height * 0.52),
  )
}

test "the keyboard can reach the piece, and each arrow turns it" {
  set_time_limit(120s)
  tab = open_still(game_with(:brain))
  wait(3s)

  // The Stitch button has the focus, and the plan's button and the sound's lie on the way.
  for _ in 0..3 { tab.press("shift+tab") }
  expect tab.is_focused(css("canvas"))
  for arrow in ["left", "up", "right", "down"] {
    before = look_across(tab)
    wait(1s)
    expect look_across(tab) == before
    tab.press(arrow)
    wait(1s)
    expect look_across(tab) != before
  }
}
