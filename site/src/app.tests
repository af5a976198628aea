import test_tabs { open_tab, css, role, wait }
import ./helpers { card, cast_on, open_saved, purse }
import ./rules/samples { game_of, game_with, kit_with, reef_of, reef_of_each }
import ./views/painting { Painting, Unpainted }

with test_tabs, Painting = Unpainted {}

test "a first coral goes as README.md says" {
  set_time_limit(120s)
  tab = cast_on("Brain coral")
  tab.click("Begin round 1")
  wait(6100ms)
  expect purse(tab)[0] == "7"
  tab.click("Begin round 2")
  wait(12_100ms)
  for (round, time) in [(3, 24_100ms), (4, 48_100ms)] {
    expect tab.is_visible("Comb the beach for scraps")
    tab.press("y")
    tab.click("Begin round {round}")
    wait(time)
  }

  tab.click("Finish now")
  tab.press("y")
  tab.click("Begin the edging")
  expect card(tab, "this-round")[0] == "The edging 2 min 24 s left"
  wait(144_100ms)
  expect tab.texts(css(".announcement > *"))
    == ["Brain coral joins the reef", "1 pearl for 186 stitches, in 3 min 55 s."]
}

test "each pattern says how it grows, and the one that's chosen is the one that's cast on" {
  tab = open_tab("/")
  expect tab.texts(css(".growth"))
    == ["+100% a round", "+50% a round", "+33.3% a round", "+20% a round", "+12.5% a round"]
  chart = tab.attribute(css(".pattern:nth-of-type(3) path"), "d")
  expect chart
    == "M7 3 v14 M21 3 v14 M31 3 l4 14 l4 -14 M49 3 v14 M63 3 v14 M73 3 l4 14 l4 -14 M91 3 v14 M105 3 v14"
  tab.click("Trumpet coral")
  expect tab.is_visible(role(:img, "A sample of trumpet coral"))
  tab.click("Cast on six stitches")
  wait(5s)
  expect tab.is_visible(role(:img, "Trumpet coral with 6 stitches around its edge"))
}

test "the picker keeps its pattern from one piece to the next, but not after a reload" {
  tab = open_saved(game_of(reef_of_each(600), none))
  for label in ["Lettuce coral", "Cast on six stitches", "Make a plan…"] { tab.click(label) }
  tab.type("Last round", "7")
  tab.click("Set the plan")
  expect card(tab, "plan")[1] == "1 pearl in 11 s, 5.9 a minute"
  wait(11s)
  expect tab.texts(css(".announcement p")) == ["1 pearl for 155 stitches, in 11 s."]
  expect tab.is_checked("Lettuce coral")
  tab.reload()
  expect tab.is_checked("Cauliflower coral")
}

test "every screen fits a phone, a tablet and a small laptop, even with large numbers" {
  set_time_limit(120s)
  var game =
    game_with(:lettuce, kit: kit_with([:shrimp], has_otter: true), reef: reef_of([(:brain, 20)]))
  game.pass_time(4_000_000_000)
  tab = open_saved(game)
  for width in [360, 700, 1024, 1280] {
    tab.resize(width, 720)
    for panel in ["Shop", "Ahead", "Reef", "Guide"] {
      tab.click(role(:tab, panel))
      expect not tab.overflows_horizontally(css("html, .cards section, .panel"))
    }

    // The next round's yarn and time are shown at every width, and inside their card.
    next = tab.bounding_box(css("#next-round"))
    figures = tab.bounding_boxes(css("#next-round dd"))
    expect tab.texts(css("#next-round dt")) == ["Yarn", "Time", "Pays"]
      and tab.texts(css("#next-round dd")).size == 3
    expect figures.all(
      it => it.height > 10.0 and next.y < it.y and it.y + it.height < next.y + next.height
    )

    for id in ["this-round", "next-round", "finishing"] {
      card = tab.bounding_box(css("#{id}"))
      button = tab.bounding_boxes(css("#{id} button"))[0]
      expect button.y + button.height < card.y + card.height - 5.0
    }
  }
}

test "nothing that a person might do at random breaks the page" {
  set_time_limit(120s)
  tab = open_saved(game_with(:brain, buttons: 5000, reef: reef_of([(:brain, 20)])))
  tab.run_random_steps(80)
}
