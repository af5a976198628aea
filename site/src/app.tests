import test_tabs { open_tab, css, role, wait }
import ./views/painting { Painting, Unpainted }

with test_tabs, Painting = Unpainted {}

test "each pattern says how it grows, and the one that's chosen is the one that's cast on" {
  tab = open_tab("/")
  expect tab.texts(css(".growth"))
    == ["+100% a round", "+50% a round", "+33.3% a round", "+20% a round", "+12.5% a round"]
  tab.click("Trumpet coral")
  expect tab.is_visible(role(:img, "A sample of trumpet coral"))
  tab.click("Cast on six stitches")
  wait(5s)
  expect tab.is_visible(role(:img, "Trumpet coral with 6 stitches around its edge"))
}
