import test_tabs { BrowserTab, css, open_tab, role, wait }
import ./helpers { card, later_rounds, open_saved, purse, toasts_in }
import ./rules/plan { Plan }
import ./rules/samples { five_pieces, mixed_reef, planned, reef_of, reef_of_each }
import ./views/painting { Painting, Unpainted }

with test_tabs, Painting = Unpainted {}

// Opens the plan of five pieces when it has run for this long.
fn open_after(ms: Int) -> BrowserTab {
  var game = planned(mixed_reef(), five_pieces)
  game.pass_time(ms)
  open_saved(game)
}

test "a short absence is announced only if a round closed in it" {
  (away, said, heading) = each(
    (3s, "1 round closed while you were away.", "Round 1 is closed"),
    (2s, "", "Round 1 0.4 s left"),
  )
  open_saved(planned(mixed_reef(), none)).close()
  wait(away)
  tab = open_tab("/")
  expect toasts_in(tab).join("") == said and card(tab, "this-round")[0] == heading
}

test "ten minutes away bring one coral, and the plan goes on" {
  open_after(0).close()
  wait(10m)
  tab = open_tab("/")
  expect toasts_in(tab) == ["1 piece joined the reef for 72 pearls while you were away."]
  expect card(tab, "this-round")[0].starts_with("Round 22 ")
  expect card(tab, "plan")
    == ["Plan: to round 25, 4 pieces left", "288 pearls in 13 min 49 s, 18.0 a minute"]
}

const all_five =
  "5 pieces joined the reef for 360 pearls while you were away. The turtle has moved in."

test "eight hours away bring five corals, the turtle and the picker, and that's said once" {
  open_after(0).close()
  wait(8h)
  tab = open_tab("/")
  expect toasts_in(tab) == [all_five] and tab.is_visible("Cast on six stitches")
  tab.reload()
  expect toasts_in(tab).is_empty()
}

test "each piece is announced as it joins the reef, with any visitor that it brings" {
  // The third piece ends at 1,065,768 ms, and takes the reef from 244 pearls to 316.
  tab = open_after(1_065_000)
  wait(700ms)
  expect toasts_in(tab).is_empty()
  wait(200ms)
  expect toasts_in(tab) == [
    "Cauliflower coral joins the reef: 72 pearls for 446,793 stitches, in 4 min 24 s. The turtle has moved in.",
  ]
  wait(9s)
  expect toasts_in(tab).is_empty()
}

test "a piece that a tap finishes is announced too" {
  tab = open_after(468_700)
  tab.click("Stitch")
  wait(150ms)
  expect toasts_in(tab).size == 1 and toasts_in(tab)[0].contains("joins the reef: 72 pearls")
}

test "the last piece is announced in the water, above the picker" {
  tab = open_after(1_428_000)
  wait(300ms)
  expect tab.is_visible("Cauliflower coral joins the reef") and toasts_in(tab).is_empty()
  expect tab.is_disabled("Cast on six stitches") and tab.count(css("#plan")) == 0
}

test "a hidden tab's news waits for the player, even if the browser discards that tab" {
  set_time_limit(120s)

  // Each piece earns a pearl, in under 20 seconds.
  tab = open_saved(planned(reef_of([(:brain, 998)]), Plan { last_round: 6, pieces: 3 }))
  tab.hide()
  wait(1m)
  expect toasts_in(tab).is_empty()
  if each(true, false) { tab.reload() }
  tab.show()
  wait(200ms)
  expect toasts_in(tab)
    == ["3 pieces joined the reef for 3 pearls while you were away. The manta ray has moved in."]
}

test "two tabs run one plan, and each piece reaches the reef once" {
  tabs = [open_after(468_000), open_tab("/")]
  wait(2s)
  for tab in tabs {
    expect card(tab, "plan")[0] == "Plan: to round 25, 4 pieces left" and toasts_in(tab).size == 1
    expect helpers.saved_in(tab).game.reef.pearls() == 172
  }
}

test "starting over among quick rounds announces nothing, and leaves nothing of the plan" {
  plan = Plan { last_round: 87, pieces: 5, otter_shops: true, works_straight_on: true }
  tab = open_saved(planned(reef_of_each(600), plan, pattern: :trumpet))
  wait(2100ms)
  expect not later_rounds(tab).is_empty()
  tab.click(role(:tab, "Guide"))
  tab.click("Start over…")
  tab.click("Erase it all")
  expect tab.count(css("#later-rounds, #plan")) == 0
  wait(2s)
  expect tab.count(css(".toast, .announcement")) == 0

  for label in ["Cauliflower coral", "Cast on six stitches", "Begin round 1"] { tab.click(label) }
  expect card(tab, "this-round")[0] == "Round 1 4.5 s left" and purse(tab) == ["0", "4.1 m", "2"]
}

test "an announcement doesn't hide the next round's yarn and time, at any width" {
  set_time_limit(120s)
  tab = open_after(1_065_700)
  wait(1s)
  for width in [360, 700, 1024, 1280] {
    tab.resize(width, 640)
    (toast, card_box) = (tab.bounding_box(css(".toast")), tab.bounding_box(css("#next-round")))
    expect toast.x >= 0.0 and toast.x + toast.width <= F64(width)
    expect toast.y + toast.height <= card_box.y or toast.x >= card_box.x + card_box.width
  }
}
