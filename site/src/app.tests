import test_tabs { open_tab, css, role, wait }
import ./views/painting { Painting, Unpainted }

with test_tabs, Painting = Unpainted {}

test "each pattern says how it grows, and the one that's chosen is the one that's cast on" {
  tab = open_tab("/")
  expect tab.texts(css(".pattern small")) == [
    "Doubles each round, to 6,144 by round 10",
    "Grows by a half each round, to 340 by round 10",
    "Grows by a third each round, to 102 by round 10",
    "Grows by a fifth each round, to 35 by round 10",
    "Grows by an eighth each round, to 18 by round 10",
  ]
  tab.click("Trumpet coral")
  expect tab.is_visible(role(:img, "A sample of trumpet coral"))
  tab.click("Cast on six stitches")
  wait(5s)
  expect tab.is_visible(role(:img, "Trumpet coral with 6 stitches around its edge"))
}
