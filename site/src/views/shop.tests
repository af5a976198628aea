import test_tabs { css, wait }
import ../helpers { card, open_saved, purse, saved_in }
import ../rules/kit { Bonuses, Helper, Kit }
import ../rules/samples { game_with, kit_with }
import ../words
import ./painting { Painting, Unpainted }

with test_tabs, Painting = Unpainted {}

fn ware(title: Str) -> Text { css(".ware", showing: title) }

test "the shop says what each thing does and costs, and what has yet to come" {
  tab = open_saved(game_with(:brain, buttons: 29))
  expect tab.texts(css(".ware small")) == [
    "Enough for the next 3 rounds.",
    "Everyone works 50% faster.",
    "Rounds pay 50% more. Yarn goes from 2 to 3 a meter.",
    "Buys each round's yarn for you.",
    "1 stitch a second, and begins rounds.",
    "4 stitches a second, and begins rounds.",
    "Comes with the reef's clownfish.",
    "Comes with the reef's turtle.",
    "Comes with the reef's manta ray.",
  ]
  expect tab.texts(css(".price"))
    == ["18 buttons", "30 buttons", "1,000 buttons", "100 buttons", "10 buttons", "150 buttons"]
  expect tab.is_disabled(ware("Bamboo hook")) and tab.is_enabled(ware("Shrimp"))

  // The first three rounds have 12, 24 and 48 stitches.
  tab.click(ware("9 m of cotton"))
  expect purse(tab) == ["11", "14 m", "2"]
}

test "a hook and a fiber change the next round's time and pay at once" {
  tab = open_saved(game_with(:brain, buttons: 1100))
  tab.click(ware("Bamboo hook"))
  tab.click(ware("Wool"))
  expect card(tab, "next-round")[2..] == ["1.2 m", "4 s", "11"]
  expect purse(tab) == ["70", "5 m", "3"]
  expect tab.is_disabled(ware("Shell hook")) and tab.is_disabled(ware("Alpaca"))
}

test "helpers begin rounds, wait when they're short of yarn, and go on once it's bought" {
  tab = open_saved(game_with(:brain, buttons: 10))
  tab.double_click(ware("Shrimp"))
  expect purse(tab) == ["0", "5 m", "3"] and tab.is_visible("The helpers are about to begin.")
  wait(20_550ms)
  expect card(tab, "this-round")
    == ["Round 2 is closed", "24 stitches around the edge", "Buy yarn, or wait 29 s for scraps."]
  tab.click("Buy 3 m for 6 buttons")
  wait(200ms)
  expect tab.is_visible("0 of 48 stitches") and purse(tab) == ["19", "0.1 m", "3"]
}

test "the otter is hired just once, and fetches yarn for a round that's begun by hand" {
  tab = open_saved(game_with(:brain, buttons: 300))
  tab.double_click(ware("Otter"))
  expect tab.has_text(ware("Otter"), "Yours") and purse(tab)[0] == "200"
  for number in 1..=3 {
    tab.click("Begin round {number}")
    wait(13s)
  }

  expect purse(tab) == ["217", "0.6 m", "2"]
}

test "the best hook and fiber are the last" {
  kit = Kit { hook: :trident, fiber: :moonlight, bonuses: Bonuses { top_shelf: 5 } }
  tab = open_saved(game_with(:brain, kit: kit, buttons: 9_000_000_000))
  expect tab.is_disabled(ware("There's no faster hook."))
    and tab.is_disabled(ware("There's no finer fiber."))
  expect tab.is_enabled(ware("Octopus"))
}

test "each kind of helper has its own count and its own price" {
  tab = open_saved(game_with(:brain, buttons: 200))
  for title in ["Shrimp", "Crab", "Shrimp"] { tab.click(ware(title)) }
  expect tab.texts(css(".ware:has(.owned) :is(strong, .price)"))
    == ["Shrimp ×2", "19 buttons", "Crab ×1", "200 buttons"]
  expect purse(tab) == ["26", "5 m", "8"]
}

test "each row charges the price that it shows, bargain and all, and delivers what it names" {
  (row, title, price, expected) = each(
    (2, "Bamboo hook", 20, Kit { hook: :bamboo }),
    (3, "Wool", 667, Kit { fiber: :wool }),
    (4, "Otter", 80, Kit { has_otter: true }),
    (5, "Shrimp", 8, kit_with([:shrimp])),
    (6, "Crab", 120, kit_with([:crab])),
    (7, "Seahorse", 3200, kit_with([:seahorse])),
    (8, "Squid", 240_000, kit_with([:squid])),
    (9, "Octopus", 12_000_000, kit_with([:octopus])),
  )
  bonuses = Bonuses { tool_bargain: 50, helper_bargain: 25, top_shelf: 5 }
  tab = open_saved(game_with(:brain, kit: Kit { bonuses }, buttons: price))
  expect tab.texts(css(".ware:nth-of-type({row}) .price")) == ["{words.count(price)} buttons"]
  tab.click(ware(title))
  expect saved_in(tab).game.bench is some(bench)
    and bench.buttons == 0
    and bench.kit == Kit { ..expected, bonuses }
}

test "a helper that can't be afforded isn't priced at the buttons on hand" {
  // The sixth squid asks 1,264,200.
  kit = Kit { ..kit_with([Helper.squid; 5]), bonuses: Bonuses { top_shelf: 3 } }
  tab = open_saved(game_with(:brain, kit: kit, buttons: 1_260_000))
  expect tab.is_disabled(ware("Squid")) and purse(tab)[0] == "1.26M"
  expect tab.texts(css(".ware:nth-of-type(8) .price")) == ["1.27M buttons"]
}
