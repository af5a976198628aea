import ./kit { Bonuses }
import ./pattern { Pattern }

expect [6, 11, 12, 23, 24, 6144].map(stitches => folds(stitches)) == [0, 0, 1, 1, 2, 10]

test "the first round earns a few buttons" {
  quote = Quote(:ruffle, Piece(:cauliflower), Kit {})
  expect quote.number == 1 and quote.round == Round { stitches: 9, increases: 3 }
  expect quote.yarn() == 90 and quote.ms(Kit {}) == 4500 and quote.pay == 4
}

test "folds, fiber and the reef all raise the pay" {
  kit = Kit { fiber: :alpaca, bonuses: Bonuses { pay: 50 } }

  // That's 96 stitches with four folds, at a button each before the fiber and the bonus.
  expect Quote(:ruffle, Piece.grown(:brain, 3), kit).pay == 96 * 225 / 100 * 150 / 100
}

test "the pay is rounded down to an eighth of a button before the reef raises it" {
  kit = Kit { fiber: :wool, bonuses: Bonuses { pay: 5000 } }

  // 13 stitches earn 65 eighths, and in wool 97.5. That last half would have come to 3 buttons.
  expect Quote(:ruffle, Piece.grown(:cauliflower, 1), kit).pay == 97 * 51 / 8
}

test "an edging goes once around the edge, at three times the yarn and time, for no pay" {
  quote = Quote(:edging, Piece.grown(:brain, 3), Kit {})
  expect quote.round == Round { stitches: 48, increases: 0 }
  expect quote.yarn() == 1440 and quote.ms(Kit {}) == 72_000 and quote.pay == 0
}

test "every round pays for its own yarn, and no round is shorter or poorer than the last" {
  quotes = rounds_ahead(Piece(each(Pattern.all)), Kit {}, 30)
  for i, quote in quotes {
    expect quote.pay * 100 > quote.yarn() * Kit {}.fiber.meter_price
    if i > 0 {
      expect quote.pay >= quotes[i - 1].pay and quote.work() >= quotes[i - 1].work()
    }
  }
}
