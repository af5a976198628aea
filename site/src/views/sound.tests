import test_tabs { wait }
import ../helpers { cast_on, purse }
import ./painting { Painting, Unpainted }

with test_tabs, Painting = Unpainted {}

test "sound is off until it's asked for, and the choice is remembered" {
  tab = cast_on("Brain coral")
  expect tab.attribute("Sound", "aria-pressed") == "false"
  tab.click("Sound")
  tab.reload()
  expect tab.attribute("Sound", "aria-pressed") == "true"
  tab.click("Begin round 1")
  wait(7s)
  expect purse(tab)[0] == "7"
}
