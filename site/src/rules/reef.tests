import ./samples { reef_of }

expect Reef {}.starting_kit() == Kit {}

test "every pearl adds speed, and each kind of coral has its own gift" {
  reef = reef_of([
    (:brain, 1), (:cauliflower, 4), (:lettuce, 9), (:carnation, 16), (:trumpet, 20), (:trumpet, 5),
  ])
  expect reef.bonuses() == Bonuses {
    speed: 55,
    pay: 5,
    helper_bargain: 10,
    tool_bargain: 15,
    tap: 20,
    helper_speed: 25,
    top_shelf: 1,
  }
}

test "the speed counts the reef's first million pearls, and each gift the first million of its kind" {
  pattern = each(Pattern.all)
  (pearls, gift) = each((100, 50), (999_999, 4999), (1_000_000, 5000), (2_000_000, 5000))
  reef = reef_of(Pattern.all.map(it => (it, if it == pattern { pearls } else { 1_000_000 })))
  expect reef.bonuses().speed == 1_000_000 and reef.gift(pattern) == gift
}

test "a visitor comes at exactly its number of pearls, and opens its shelf" {
  visitor = each(Visitor.all)
  expect reef_of([(:brain, visitor.pearls - 1)]).next_visitor() == visitor
  expect reef_of([(:brain, visitor.pearls)]).bonuses().top_shelf == Int(visitor) + 1
}

test "the clownfish brings a shrimp to each piece, and the jellyfish an otter" {
  expect reef_of([(:brain, 14)]).starting_kit().count(:shrimp) == 0
  expect reef_of([(:brain, 15)]).starting_kit().count(:shrimp) == 1
  expect not reef_of([(:brain, 79)]).starting_kit().has_otter
  expect reef_of([(:brain, 80)]).starting_kit().has_otter
}

expect reef_of([(:brain, 15), (:brain, 290)]).newcomers() == [:jellyfish, :turtle]
expect reef_of([(:brain, 15), (:brain, 1)]).newcomers().is_empty()

test "even the first pearl speeds up the work" {
  expect reef_of([(:brain, 1)]).starting_kit().speed() > Kit {}.speed()
}

test "a large crew of slow helpers gets all of the reef's bonuses" {
  var kit = Kit { bonuses: reef_of([(:brain, 8), (:trumpet, 1)]).bonuses() }
  kit.helpers[:shrimp] = 40

  // The player's 2 stitches a second, and the shrimps' 40 with 5% more, and 9% on both, are 47.96.
  expect kit.speed() == 480
}

expect reef_of([(:brain, 15), (:brain, 70), (:brain, 1)]).newcomers(count: 2) == [:jellyfish]
