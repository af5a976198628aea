// The amounts that the game promises, for claims to use. They're written out again here, with their
// own numbers and none of the code's helpers, so that one slip can't change both.
import ./kit { Bonuses, Fiber, Helper, Hook, Item, Kit, Percent }
import ./pattern { Pattern }
import ./quote { Kind }
import ./reef { Reef }

// An amount with a percentage added, rounded down.
pub spec fn plus(amount: Int, percent: Int) -> Int { amount + amount * percent / 100 }

pub spec fn hired(kit: Kit, helper: Helper) -> Int { kit.helpers.get(helper) else 0 }

// A speed is also the work that's done in a millisecond, of the 10,000 that a stitch takes. The
// hook and the reef's pearls speed up everyone, and the trumpet's gift speeds up the helpers
// further. The total is rounded up.
pub spec fn total_speed(kit: Kit) -> Int {
  opaque

  claim result > 0

  exact = hooked(kit, 20) * 100
    + crew_speed(kit, :shrimp)
    + crew_speed(kit, :crab)
    + crew_speed(kit, :seahorse)
    + crew_speed(kit, :squid)
    + crew_speed(kit, :octopus)
  exact.ceil_div(10_000)
}

spec fn hooked(kit: Kit, speed: Int) -> Int {
  (speed * kit.hook.percent / 100) * (100 + kit.bonuses.speed)
}

spec fn crew_speed(kit: Kit, helper: Helper) -> Int {
  hired(kit, helper) * exact_speed_of(kit, helper)
}

// This is 10,000 times one helper's speed.
pub spec fn exact_speed_of(kit: Kit, helper: Helper) -> Int {
  hooked(kit, helper.speed) * (100 + kit.bonuses.helper_speed)
}

// An item costs its listed price, less the reef's bargain on helpers or on tools.
pub spec fn costs(item: Item, kit: Kit, price: Int) -> Bool {
  (on_tools, on_helpers) = (kit.bonuses.tool_bargain, kit.bonuses.helper_bargain)
  match item {
    :next_hook => every hook: Hook {
      if Int(hook) == Int(kit.hook) + 1 { price == less(hook.price, on_tools) }
    }
    :next_fiber => every fiber: Fiber {
      if Int(fiber) == Int(kit.fiber) + 1 { price == less(fiber.price, on_tools) }
    }
    :helper(helper) => price == less(asking(helper.first_price, hired(kit, helper)), on_helpers)
    :otter => price == less(100, on_helpers)
  }
}

spec fn less(price: Int, bargain: Percent) -> Int { (100 * price).ceil_div(100 + bargain) }

// Each helper asks a third more than the last of its kind, rounded up.
pub spec fn asking(first_price: Int, already_hired: Int) -> Int {
  if already_hired <= 0 { return first_price }
  (4 * asking(first_price, already_hired - 1)).ceil_div(3)
}

// A stitch takes 10 cm of yarn. One in an edging takes three times the yarn and the work.
pub spec fn yarn_for(kind: Kind, stitches: Int) -> Int {
  if kind == :edging { 30 * stitches } else { 10 * stitches }
}

pub spec fn work_for(kind: Kind, stitches: Int) -> Int {
  if kind == :edging { 30_000 * stitches } else { 10_000 * stitches }
}

// A ruffle's stitch earns half a button and an eighth for each fold, before the fiber and the reef.
pub spec fn buttons_for(stitches: Int, fiber_percent: Int, bonus: Int) -> Int {
  plus(stitches * (4 + doublings(stitches)) * fiber_percent / 100, bonus) / 8
}

// How many times a ring of six has doubled to make this many stitches.
pub spec fn doublings(stitches: Int) -> Int {
  claim result >= 0

  if stitches < 12 { 0 } else { 1 + doublings(stitches / 2) }
}

// A piece earns the cube root of its stitches, rounded down, less four.
pub spec fn earns(stitches: Int, pearls: Int) -> Bool {
  if stitches < 125 { return pearls == 0 }
  pearls > 0 and cube(pearls + 4) <= stitches < cube(pearls + 5)
}

pub spec fn cube(number: Int) -> Int { number * number * number }

// A piece starts with the plainest hook and fiber, and with all that the reef gives.
pub spec fn is_starting_kit(kit: Kit, reef: Reef) -> Bool {
  pearls = reef.corals.sum(coral => coral.pearls)
  are_bonuses_of(kit.bonuses, reef)
    and kit.hook == :driftwood
    and kit.fiber == :cotton
    and kit.has_otter == (pearls >= 80)
    and every helper: Helper {
      hired(kit, helper) == if helper == :shrimp and pearls >= 15 { 1 } else { 0 }
    }
}

pub spec fn are_bonuses_of(bonuses: Bonuses, reef: Reef) -> Bool {
  pearls = reef.corals.sum(coral => coral.pearls)
  bonuses.speed == min(pearls, 1_000_000)
    and bonuses.top_shelf == [15, 80, 300, 1000, 3000].count(needed => pearls >= needed)
    and is_gift(bonuses.pay, :brain, reef)
    and is_gift(bonuses.helper_bargain, :cauliflower, reef)
    and is_gift(bonuses.tool_bargain, :lettuce, reef)
    and is_gift(bonuses.tap, :carnation, reef)
    and is_gift(bonuses.helper_speed, :trumpet, reef)
}

// A gift is five times the square root of that pattern's pearls, rounded down.
pub spec fn is_gift(percent: Int, pattern: Pattern, reef: Reef) -> Bool {
  pearls = reef.corals.sum(coral => if coral.pattern == pattern { coral.pearls } else { 0 })
  percent >= 0 and percent * percent <= 25 * min(pearls, 1_000_000) < (percent + 1) * (percent + 1)
}
