// The amounts that the game promises, for claims to use. They're written out again here, with their
// own numbers and none of the code's helpers, so that one slip can't change both.
import ./kit { Bonuses, Fiber, Headcount, Helper, Hook, Item, Kit, Percent }
import ./pattern { Pattern }
import ./quote { Kind }
import ./reef { Reef }

// An amount with a percentage added, rounded down.
pub spec fn plus(amount: Int, percent: Int) -> Int { amount + amount * percent / 100 }

// A kit without its Map, which a claim couldn't add to.
pub spec data Gear {
  hook: Hook,
  fiber: Fiber,
  shrimps: Headcount,
  crabs: Headcount,
  seahorses: Headcount,
  squid: Headcount,
  octopuses: Headcount,
  has_otter: Bool,
  bonuses: Bonuses,
}

pub spec fn gear_of(kit: Kit) -> Gear {
  Gear {
    hook: kit.hook,
    fiber: kit.fiber,
    shrimps: kit.helpers.get(:shrimp) else 0,
    crabs: kit.helpers.get(:crab) else 0,
    seahorses: kit.helpers.get(:seahorse) else 0,
    squid: kit.helpers.get(:squid) else 0,
    octopuses: kit.helpers.get(:octopus) else 0,
    has_otter: kit.has_otter,
    bonuses: kit.bonuses,
  }
}

pub spec fn Gear.hired(self, helper: Helper) -> Int {
  match helper {
    :shrimp => @shrimps
    :crab => @crabs
    :seahorse => @seahorses
    :squid => @squid
    :octopus => @octopuses
  }
}

pub spec fn Gear.has_helpers(self) -> Bool {
  @shrimps + @crabs + @seahorses + @squid + @octopuses > 0
}

pub spec fn total_speed(kit: Kit) -> Int {
  claim result > 0

  gear_of(kit).speed()
}

// A speed is also the work that's done in a millisecond, of the 10,000 that a stitch takes. The
// hook and the reef's pearls speed up everyone, and the trumpet's gift speeds up the helpers
// further. The total is rounded up.
pub spec fn Gear.speed(self) -> Int {
  opaque

  claim result > 0

  exact = @hooked(20) * 100
    + @shrimps * @exact_speed_of(:shrimp)
    + @crabs * @exact_speed_of(:crab)
    + @seahorses * @exact_speed_of(:seahorse)
    + @squid * @exact_speed_of(:squid)
    + @octopuses * @exact_speed_of(:octopus)
  exact.ceil_div(10_000)
}

spec fn Gear.hooked(self, speed: Int) -> Int {
  (speed * @hook.percent / 100) * (100 + @bonuses.speed)
}

// This is 10,000 times one helper's speed.
pub spec fn Gear.exact_speed_of(self, helper: Helper) -> Int {
  @hooked(helper.speed) * (100 + @bonuses.helper_speed)
}

// An item costs its listed price, less the reef's bargain on helpers or on tools. This is 0 if it's
// sold out, or on a shelf that isn't open.
pub spec fn Gear.price(self, item: Item) -> Int {
  opaque

  (on_tools, on_helpers, top) = (@bonuses.tool_bargain, @bonuses.helper_bargain, @bonuses.top_shelf)
  match item {
    :next_hook if Hook.all.get(Int(@hook) + 1) is some(hook) and hook.shelf <= top =>
      less(hook.price, on_tools)
    :next_fiber if Fiber.all.get(Int(@fiber) + 1) is some(fiber) and fiber.shelf <= top =>
      less(fiber.price, on_tools)
    :helper(helper) if @hired(helper) < 40 and helper.shelf <= top =>
      less(asking(helper.first_price, @hired(helper)), on_helpers)
    :otter if not @has_otter and 0 <= top => less(100, on_helpers)
    else => 0
  }
}

// The otter buys the first thing in the shop that's as dear as any that it can afford.
pub spec fn Gear.best_buy(self, buttons: Int, wants_fiber: Bool) -> Item? {
  opaque

  claim if result is some(item) { 0 < @price(item) <= buttons }

  hook = @price_within(buttons, :next_hook)
  fiber = if wants_fiber { @price_within(buttons, :next_fiber) } else { 0 }
  shrimp = @price_within(buttons, :helper(:shrimp))
  crab = @price_within(buttons, :helper(:crab))
  seahorse = @price_within(buttons, :helper(:seahorse))
  squid = @price_within(buttons, :helper(:squid))
  octopus = @price_within(buttons, :helper(:octopus))
  top = max(max(max(hook, fiber), max(shrimp, crab)), max(max(seahorse, squid), octopus))
  if top <= 0 { return none }
  if hook == top { return :next_hook }
  if fiber == top { return :next_fiber }
  if shrimp == top { return :helper(:shrimp) }
  if crab == top { return :helper(:crab) }
  if seahorse == top { return :helper(:seahorse) }
  if squid == top { :helper(:squid) } else { :helper(:octopus) }
}

spec fn Gear.price_within(self, buttons: Int, item: Item) -> Int {
  if @price(item) <= buttons { @price(item) } else { 0 }
}

pub spec fn Gear.with_another(self, item: Item) -> Gear {
  opaque

  match item {
    :next_hook => Gear { ..self, hook: Hook.all.get(Int(@hook) + 1) else @hook }
    :next_fiber => Gear { ..self, fiber: Fiber.all.get(Int(@fiber) + 1) else @fiber }
    :helper(:shrimp) => Gear { ..self, shrimps: min(@shrimps + 1, 40) }
    :helper(:crab) => Gear { ..self, crabs: min(@crabs + 1, 40) }
    :helper(:seahorse) => Gear { ..self, seahorses: min(@seahorses + 1, 40) }
    :helper(:squid) => Gear { ..self, squid: min(@squid + 1, 40) }
    :helper(:octopus) => Gear { ..self, octopuses: min(@octopuses + 1, 40) }
    :otter => Gear { ..self, has_otter: true }
  }
}

spec fn less(price: Int, bargain: Percent) -> Int { (100 * price).ceil_div(100 + bargain) }

// Each helper asks a third more than the last of its kind, rounded up.
pub spec fn asking(first_price: Int, already_hired: Int) -> Int {
  if already_hired <= 0 { return first_price }
  (4 * asking(first_price, already_hired - 1)).ceil_div(3)
}

// A stitch takes 10 cm of yarn. One in an edging takes three times the yarn and the work.
pub spec fn yarn_for(kind: Kind, stitches: Int) -> Int {
  if kind == :edging { 30 * stitches } else { 10 * stitches }
}

pub spec fn work_for(kind: Kind, stitches: Int) -> Int {
  if kind == :edging { 30_000 * stitches } else { 10_000 * stitches }
}

// A ruffle's stitch earns half a button and an eighth for each fold, before the fiber and the reef.
pub spec fn buttons_for(stitches: Int, fiber_percent: Int, bonus: Int) -> Int {
  plus(stitches * (4 + doublings(stitches)) * fiber_percent / 100, bonus) / 8
}

// How many times a ring of six has doubled to make this many stitches.
pub spec fn doublings(stitches: Int) -> Int {
  claim result >= 0

  if stitches < 12 { 0 } else { 1 + doublings(stitches / 2) }
}

// However the rounding falls, a longer round never pays less in all.
pub proof fn a_longer_round_pays_no_less(shorter: Int, longer: Int, fiber: Fiber, gift: Percent) {
  require 0 <= shorter <= longer
  claim buttons_for(shorter, fiber.percent, gift) <= buttons_for(longer, fiber.percent, gift)

  doublings_never_fall(shorter, longer)
}

proof fn doublings_never_fall(shorter: Int, longer: Int) {
  require shorter <= longer
  claim doublings(shorter) <= doublings(longer)

  if shorter >= 12 { doublings_never_fall(shorter / 2, longer / 2) }
}

// A piece earns the cube root of its stitches, rounded down, less four.
pub spec fn earns(stitches: Int, pearls: Int) -> Bool {
  if stitches < 125 { return pearls == 0 }
  pearls > 0 and cube(pearls + 4) <= stitches < cube(pearls + 5)
}

// The same as a number, which world.stet needs. Each stitch brings one more pearl at most.
pub spec fn pearls_earned(stitches: Int) -> Int {
  opaque

  claim earns(stitches, result)

  if stitches < 125 { return 0 }
  before = pearls_earned(stitches - 1)
  if cube(before + 5) <= stitches { before + 1 } else { before }
}

pub spec fn cube(number: Int) -> Int { number * number * number }

// A gift is five times the square root of that pattern's pearls, rounded down. world.stet needs
// it as a number, and so calls `isqrt` as the game does. This says what it is without that.
pub spec fn is_gift(percent: Int, pattern: Pattern, reef: Reef) -> Bool {
  pearls = reef.corals.sum(coral => if coral.pattern == pattern { coral.pearls } else { 0 })
  percent >= 0 and percent * percent <= 25 * min(pearls, 1_000_000) < (percent + 1) * (percent + 1)
}
