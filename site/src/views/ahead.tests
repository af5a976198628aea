import test_tabs { css, open_tab, role }
import ../helpers { cast_on, open_saved }
import ../rules/samples { bench_of, game_with, kit_with, mixed_reef, planned }
import ./painting { Painting, Unpainted }

with test_tabs, Painting = Unpainted {}

expect [6, 19, 20, 5_000_000_000].map(edge => could_go_around(edge))
  == ["a button", "a button", "a teacup", "the Earth"]

test "the table starts after the round that's underway, and goes twelve rounds on" {
  tab = cast_on("Brain coral")
  tab.click("Begin round 1")
  tab.click(role(:tab, "Ahead"))
  rows = tab.texts(css("tbody tr"))
  expect rows.size == 12 and rows[0] == "2 24 2.4 m 12 s 0" and rows[2] == "4 96 9.6 m 48 s 1"
  expect rows[11] == "13 49,152 4,916 m 6 h 50 min 42"
}

test "before casting on, the table follows the pattern that's being looked at" {
  tab = open_tab("/")
  tab.click(role(:tab, "Ahead"))
  tab.click("Lettuce coral")
  expect tab.is_visible("Lettuce coral: two into every 3rd stitch")
  expect tab.texts(css("tbody tr"))[9] == "10 102 10.2 m 51 s 3"
}

test "in the round that fills the sea, only the edging is on offer" {
  var game = game_with(:brain, kit: kit_with([:shrimp], has_otter: true))
  while game.bench is some(bench) and not bench.is_finishing { game.pass_time(1_000_000_000) }
  tab = open_saved(game)
  expect tab.is_visible("Next: the edging") and tab.is_disabled("The sea is full")
  expect tab.is_visible("Enough for the edging.")
  tab.click(role(:tab, "Ahead"))
  expect tab.is_visible("The sea has no room for another round.")
}

test "near a full sea, the ball of yarn and the table have only the rounds that there's room for" {
  var game = planned(mixed_reef(), none, pattern: :brain)
  while bench_of(game).rounds_begun() < 32 { game.pass_time(1_000_000_000) }
  bench = bench_of(game)
  :working(underway) = bench.stage else panic("round 32 isn't underway")
  game.pass_time(underway.ms_left(bench.kit))
  tab = open_saved(game)
  expect tab.is_visible("Round 32 is closed") and tab.is_visible("Enough for the next 2 rounds.")
  tab.click(role(:tab, "Ahead"))
  expect tab.texts(css("tbody tr > :first-child")) == ["33", "34"]
  expect tab.texts(css("tbody tr > :last-child")) == ["4,684", "5,903"]
}
