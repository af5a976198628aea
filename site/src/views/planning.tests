import test_tabs { BrowserTab, css, wait }
import ../helpers { card, cast_on, open_saved, purse, saved_in }
import ../rules/samples { five_pieces, forecast_of, mixed_reef, planned, reef_of, straight_on }
import ./painting { Painting, Unpainted }

with test_tabs, Painting = Unpainted {}

fn forecast_in(tab: BrowserTab) -> List<Text> { tab.texts(css("#forecast :is(p, dd)")) }

fn plan_in(tab: BrowserTab) -> Plan? { saved_in(tab).game.bench?.plan }

test "a new game can plan only one piece, to a round from 6 to 59, and is told why" {
  tab = cast_on("Cauliflower coral")
  tab.click("Make a plan…")
  expect tab.is_disabled("2 pieces") and tab.is_disabled("The otter does the shopping")
  expect tab.is_visible("More than one needs the jellyfish, which comes at 80 pearls.")
  expect tab.is_visible("This needs an otter, from the shop.")

  for (typed, why) in [
    ("5", "The piece earns no pearl before round 6."),
    ("60", "The sea is full after round 59."),
    ("", "Give the last round as a whole number."),
  ] {
    tab.type("Last round", typed)
    tab.press("enter")
    expect forecast_in(tab) == [why] and tab.is_disabled("Set the plan") and plan_in(tab) is none
  }

  last_round = each(6, 59)
  tab.type("Last round", "{last_round}")
  expect forecast_in(tab) == ["A helper is needed, or the work will stop."]
  tab.click("Set the plan")
  expect card(tab, "plan")
    == ["Plan: to round {last_round}, 1 piece left", "A helper is needed, or the work will stop."]
}

test "the forecast is shown before the plan is set, and counts down after" {
  tab = open_saved(planned(reef_of([(:brain, 15)]), none))
  tab.click("Make a plan…")
  for _ in 0..2 { tab.click("One round more") }
  expect tab.value("Last round") == "8" and forecast_in(tab) == ["3", "16 min 23 s", "0.2"]
  tab.click("Set the plan")
  expect card(tab, "plan")[1] == "3 pearls in 16 min 23 s, 0.2 a minute"
  wait(10s)
  expect card(tab, "plan")[1] == "3 pearls in 16 min 13 s, 0.2 a minute"
}

test "trying out figures changes nothing, and setting them has the otter shop at once" {
  var game = planned(mixed_reef(), none)
  game.pass_time(3_600_000)
  tab = open_saved(game)
  before = purse(tab)
  for ending in ["Cancel", "Set the plan"] {
    tab.click("Make a plan…")
    tab.type("Last round", "10")
    tab.click("The otter does the shopping")
    expect forecast_in(tab) == ["25", "50 s", "0.4"]
    expect tab.has_text(css("dialog"), "This piece will finish after round 18.")
    expect purse(tab) == before and saved_in(tab).game == game
    tab.click(ending)
  }

  expect purse(tab)[0] == "12" and card(tab, "finishing")[0] == "Finishing for 25 pearls"
}

test "five pieces with shopping are forecast, saved, and shown after a reload" {
  tab = open_saved(planned(mixed_reef(), none))
  tab.click("Make a plan…")
  tab.type("Last round", "25")
  tab.click("5 pieces")
  tab.click("The otter does the shopping")
  expect forecast_in(tab) == ["360", "23 min 49 s", "15.1"]
  tab.click("Set the plan")
  tab.reload()
  expect plan_in(tab) == five_pieces
    and card(tab, "plan")
      == ["Plan: to round 25, 5 pieces left", "360 pearls in 23 min 49 s, 15.1 a minute"]
}

test "working straight on is off until it's chosen, and is then forecast, saved and shown" {
  tab = open_saved(planned(mixed_reef(), none))
  tab.click("Make a plan…")
  tab.type("Last round", "8")
  expect not tab.is_checked("The helpers work straight on")
  expect forecast_in(tab) == ["3", "2 min 26 s", "1.2"]
  tab.click("The helpers work straight on")
  expect forecast_in(tab) == ["3", "2 min 18 s", "1.3"] and plan_in(tab) is none
  tab.click("Set the plan")
  tab.reload()
  expect plan_in(tab) == straight_on
  expect card(tab, "plan")
    == ["Plan: to round 8, 1 piece left", "Straight on. 3 pearls in 2 min 18 s, 1.3 a minute"]

  tab.click("Change…")
  expect tab.is_checked("The helpers work straight on")
  tab.click("The helpers work straight on")
  tab.click("Set the plan")
  expect card(tab, "plan")[1] == "3 pearls in 2 min 26 s, 1.2 a minute"
}

test "a new game can choose to work straight on, and the choice goes with the plan" {
  tab = cast_on("Cauliflower coral")
  tab.click("Make a plan…")
  tab.click("The helpers work straight on")
  tab.click("Set the plan")
  expect card(tab, "plan")[1] == "Straight on. A helper is needed, or the work will stop."
  tab.click("Change…")
  tab.click("Drop the plan")
  tab.click("Make a plan…")
  expect not tab.is_checked("The helpers work straight on")
}

test "a plan can be replaced, starting from its own figures, and dropped" {
  tab = open_saved(planned(mixed_reef(), five_pieces))
  tab.click("Change…")
  tab.click("One round fewer")
  tab.click("Set the plan")
  expect plan_in(tab) == Plan { ..five_pieces, last_round: 24 }
  tab.click("Change…")
  tab.click("Drop the plan")
  expect plan_in(tab) is none and card(tab, "plan")[0] == "No plan"
}

test "the buttons beside the last round bring it within its limits, and keep it there" {
  tab = open_saved(planned(mixed_reef(), none))
  tab.click("Make a plan…")
  for (typed, button, value) in [
    ("6", "One round fewer", "6"),
    ("59", "One round more", "59"),
    ("", "One round more", "6"),
    ("2", "One round more", "6"),
    ("{Int.max_value()}", "One round more", "59"),
  ] {
    tab.type("Last round", typed)
    tab.click(button)
    expect tab.value("Last round") == value
  }
}

test "a plan can be set by the keyboard alone" {
  tab = open_saved(planned(mixed_reef(), none))
  tab.resize(1280, 800)
  for key in "shift+tab enter tab up up tab tab right tab space tab space enter".words() {
    tab.press(key)
  }

  expect plan_in(tab)
    == Plan { last_round: 8, pieces: 2, otter_shops: true, works_straight_on: true }
  expect tab.is_focused("Change…")
}

test "the largest plan's strip and form fit a phone, with targets that suit a finger" {
  set_time_limit(120s)
  plan = Plan { last_round: 59, pieces: 5, works_straight_on: each(false, true) }
  tab = open_saved(planned(mixed_reef(), plan))
  tab.resize(360, 640)
  (strip, lines) = (tab.bounding_box(css("#plan")), tab.bounding_box(css("#plan div")))
  expect lines.height < strip.height and not tab.overflows_horizontally(css("html, #plan"))

  // The strip leaves the next round's yarn and time on the first screen.
  expect tab.bounding_boxes(css("#next-round dd")).all(it => it.y + it.height <= 640.0)

  tab.click("Change…")
  wait(1s)
  expect not tab.overflows_horizontally(css("dialog, #forecast"))
  for box in tab.bounding_boxes(css(".planner :is(button, .stepper input, .pieces label)")) {
    expect box.height >= 44.0 and box.width >= 44.0
    expect 0.0 <= box.x and box.x + box.width <= 360.0 and box.y + box.height <= 640.0
  }
}

// Trumpet coral takes the most rounds to fill the sea. `stet profile` can time this test's steps.
test "the largest plan's forecast keeps up with taps, the clock and the form" {
  set_time_limit(120s)
  (works_straight_on, label) = each((false, ""), (true, "Straight on. "))
  plan = Plan { last_round: 201, pieces: 5, otter_shops: true, works_straight_on }
  tab = open_saved(planned(mixed_reef(), plan, pattern: :trumpet))
  wait(3s)
  for _ in 0..3 { tab.press("s") }
  expect card(tab, "plan")[1] == label + in_a_line(forecast_of(saved_in(tab).game))
  tab.click("Change…")
  tab.click("One round fewer")
  wait(3s)
  shown = forecast_in(tab)
  tab.click("Set the plan")
  expect card(tab, "plan")[1] == "{label}{shown[0]} pearls in {shown[1]}, {shown[2]} a minute"
}
