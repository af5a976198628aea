import test_tabs { css, open_tab, role }
import ../helpers { open_saved, purse }
import ../rules/samples { game_with, reef_of }
import ./painting { Painting, Unpainted }

with test_tabs, Painting = Unpainted {}

test "a new player sees the guide, until they cast on" {
  tab = open_tab("/")
  expect tab.is_visible("Grow a coral, and know when to stop") and not tab.is_visible("Start over…")
  tab.click("Cast on six stitches")
  expect tab.is_visible("Yarn and tools") and tab.is_focused("Begin round 1")
}

test "the keys do what the guide says, and holding one does no more" {
  tab = open_saved(game_with(:brain, buttons: 10))
  tab.press("s")
  tab.key_down("s")
  for _ in 0..5 { tab.key_repeat("s") }
  tab.key_up("s")
  expect tab.is_visible("1 of 12 stitches")

  // That finishes the first round and begins the second, which leaves the third 3.4 m short.
  for _ in 0..10 { tab.press("s") }
  tab.press("y")
  expect purse(tab) == ["9", "5.4 m", "2"]
}

test "starting over asks first, and then erases everything" {
  tab = open_saved(game_with(:brain, reef: reef_of([(:brain, 20)])))
  tab.click(role(:tab, "Guide"))
  tab.click("Start over…")
  tab.click("Cancel")
  expect tab.is_visible("Begin round 1")
  tab.click("Start over…")
  tab.click("Erase it all")
  tab.reload()
  tab.click(role(:tab, "Reef"))
  expect tab.is_visible("Cast on six stitches") and tab.count(css(".visitors .locked")) == 5
}

test "the guide mentions plans, and working straight on" {
  expect open_tab("/")
    .has_text(css(".guide"), each("Leave a plan.", "the helpers work straight on"))
}
