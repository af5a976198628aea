// The amounts that the game promises, for claims to use. They're written out again here, with their
// own numbers and none of the code's helpers, so that one slip can't change both.
import ./kit { Helper, Kit }
import ./quote { Kind }

// An amount with a percentage added, rounded down.
pub spec fn plus(amount: Int, percent: Int) -> Int { amount + amount * percent / 100 }

pub spec fn hired(kit: Kit, helper: Helper) -> Int { kit.helpers.get(helper) else 0 }

// A speed is also the work that's done in a millisecond, of the 10,000 that a stitch takes. The
// hook and the reef's pearls speed up everyone, and the trumpet's gift speeds up the helpers
// further.
pub spec fn total_speed(kit: Kit) -> Int {
  opaque

  claim result > 0

  hooked(kit, 20)
    + crew_speed(kit, :shrimp)
    + crew_speed(kit, :crab)
    + crew_speed(kit, :seahorse)
    + crew_speed(kit, :squid)
    + crew_speed(kit, :octopus)
}

spec fn hooked(kit: Kit, speed: Int) -> Int {
  plus(speed * kit.hook.percent / 100, kit.bonuses.speed)
}

spec fn crew_speed(kit: Kit, helper: Helper) -> Int {
  hired(kit, helper) * plus(hooked(kit, helper.speed), kit.bonuses.helper_speed)
}

// A stitch takes 10 cm of yarn. One in an edging takes three times the yarn and the work.
pub spec fn yarn_for(kind: Kind, stitches: Int) -> Int {
  if kind == :edging { 30 * stitches } else { 10 * stitches }
}

pub spec fn work_for(kind: Kind, stitches: Int) -> Int {
  if kind == :edging { 30_000 * stitches } else { 10_000 * stitches }
}

// A ruffle's stitch earns half a button and an eighth for each fold, before the fiber and the reef.
pub spec fn buttons_for(stitches: Int, fiber_percent: Int, bonus: Int) -> Int {
  plus(stitches * (4 + doublings(stitches)) * fiber_percent / 100, bonus) / 8
}

// How many times a ring of six has doubled to make this many stitches.
pub spec fn doublings(stitches: Int) -> Int {
  claim result >= 0

  if stitches < 12 { 0 } else { 1 + doublings(stitches / 2) }
}

// A piece earns the cube root of its stitches, rounded down, less four.
pub spec fn earns(stitches: Int, pearls: Int) -> Bool {
  if stitches < 125 { return pearls == 0 }
  pearls > 0 and cube(pearls + 4) <= stitches < cube(pearls + 5)
}

pub spec fn cube(number: Int) -> Int { number * number * number }
