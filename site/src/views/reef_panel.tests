import test_tabs { css, open_tab, role, wait }
import ../helpers { open_saved, purse }
import ../rules/kit { Fiber, Helper, Hook }
import ../rules/samples { game_of, reef_of }
import ./painting { Painting, Unpainted }

with test_tabs, Painting = Unpainted {}

test "an empty reef says how to fill it" {
  tab = open_tab("/")
  tab.click(role(:tab, "Reef"))
  expect tab.is_visible("The sea floor is bare. Finish a piece, and it will stay here for good.")
  expect tab.count(css(".visitors .locked")) == 5
}

test "the reef lists its bonuses, its visitors and its pieces, and the next piece gets the bonuses" {
  tab = open_saved(game_of(reef_of([(:brain, 16), (:trumpet, 36), (:cauliflower, 28)]), none))
  wait(200ms)
  expect tab.is_visible("80 pearls: all work is 80% faster")
    and tab.is_visible("The jellyfish has moved in.")
  expect tab.texts(css(".gifts dd")) == [
    "20% better pay",
    "20% cheaper helpers",
    "0% cheaper tools",
    "0% stronger taps",
    "30% faster helpers",
  ]
  expect tab.texts(css(".visitors .price"))
    == ["Here", "Here", "300 pearls", "1,000 pearls", "3,000 pearls"]
  expect tab.texts(css("tbody tr"))
    == ["3. Cauliflower 900 1 min 28", "2. Trumpet 900 1 min 36", "1. Brain 900 1 min 16"]

  // The player works 3.6 stitches a second, and the clownfish's shrimp 1.8 and 30% more, so 5.94.
  tab.click("Cast on six stitches")
  expect purse(tab) == ["0", "5 m", "6"]
  expect tab.has_text(css(".ware", showing: "Crab"), "120")
    and tab.has_text(css(".ware", showing: "Otter"), "Yours")
}

test "brain coral pearls past a million add nothing to the speed or to the pay" {
  tab = open_saved(game_of(reef_of([(:brain, each(1_000_000, 2_000_000))]), none))
  wait(200ms)
  expect tab.texts(css(".gifts dd"))[0] == "5000% better pay"
  tab.click("Cast on six stitches")
  expect purse(tab)[2] == "30,003"
}

test "beside a million brain coral pearls, a trumpet coral still speeds up the helpers" {
  tab = open_saved(game_of(reef_of([(:brain, 1_000_000), (:trumpet, 100)]), none))
  wait(200ms)
  expect tab.texts(css(".gifts dd"))[4] == "50% faster helpers"
  tab.click("Cast on six stitches")
  expect purse(tab)[2] == "35,003"
}

test "each visitor's promise names what's on its shelf" {
  for index, visitor in Visitor.all {
    titles = Hook.all.filter(it => it.shelf == index + 1).map(it => "{it.title}")
      + Fiber.all.filter(it => it.shelf == index + 1).map(it => "{it.title}")
      + Helper.all.filter(it => it.shelf == index + 1).map(it => "{it.title}")
    expect titles.size > 0 and titles.all(title => promise(visitor).contains(title.lower_ascii()))
  }
}
