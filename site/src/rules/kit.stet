// What buttons can buy, and how fast it makes the work go. Speeds are in tenths of a stitch a
// second, so that they can be whole numbers. The shop starts with shelf 0, and the reef opens more.
import json { Json }
import ./amounts { asking, gear_of, total_speed }

pub const own_speed = 20
pub const most_of_a_helper = 40
pub const otter_price = 100

// A hook speeds up everyone, to `percent` of their plain speed.
pub table Hook | title: Str       | percent: Int | price: Int    | shelf: Int {
  driftwood    | "Driftwood hook" | 100          | 0             | 0
  bamboo       | "Bamboo hook"    | 150          | 30            | 0
  shell        | "Shell hook"     | 200          | 500           | 0
  steel        | "Steel hook"     | 260          | 12_000        | 1
  sea_glass    | "Sea glass hook" | 340          | 250_000       | 2
  narwhal      | "Narwhal hook"   | 450          | 60_000_000    | 4
  trident      | "Trident"        | 600          | 1_000_000_000 | 5
}

pub Hook is Json

// A finer fiber raises a round's pay to `percent` of cotton's, and costs more by the meter.
pub table Fiber | title: Str  | percent: Int | meter_price: Int | price: Int  | shelf: Int {
  cotton        | "Cotton"    | 100          | 2                | 0           | 0
  wool          | "Wool"      | 150          | 3                | 1_000       | 0
  alpaca        | "Alpaca"    | 225          | 5                | 70_000      | 2
  silk          | "Silk"      | 350          | 9                | 2_500_000   | 3
  moonlight     | "Moonlight" | 500          | 15               | 200_000_000 | 4
}

pub Fiber is Json

pub table Helper | title: Str | speed: Int | first_price: Int | shelf: Int {
  shrimp         | "Shrimp"   | 10         | 10               | 0
  crab           | "Crab"     | 40         | 150              | 0
  seahorse       | "Seahorse" | 160        | 4_000            | 1
  squid          | "Squid"    | 640        | 300_000          | 3
  octopus        | "Octopus"  | 2560       | 15_000_000       | 4
}

pub Helper is Json

// The otter doesn't stitch. It fetches yarn from the shop when the helpers run short.
pub type Item = next_hook | next_fiber | helper(Helper) | otter

// What the otter shops for under a plan, from the top of the shop down.
const otters_list: List<Item> =
  [Item.next_hook, :next_fiber] + Helper.all.map(it => Item.helper(it))

pub type Percent = Int where 0 <= it <= 1_000_000

// What the reef adds to a piece that's begun beside it.
pub data Bonuses {
  speed: Percent = 0,
  pay: Percent = 0,
  helper_speed: Percent = 0,
  tap: Percent = 0,
  helper_bargain: Percent = 0,
  tool_bargain: Percent = 0,
  top_shelf: Int = 0,
}

pub Bonuses is Json

pub type Headcount = Int where 0 <= it <= most_of_a_helper

pub data Kit {
  hook: Hook = :driftwood,
  fiber: Fiber = :cotton,
  helpers: Map<Helper, Headcount> = Map(),
  has_otter: Bool = false,
  bonuses: Bonuses = Bonuses {},
}

pub Kit is Json

pub fn Hook.next(self) -> Hook? { Hook.all.get(Int(self) + 1) }

pub fn Fiber.next(self) -> Fiber? { Fiber.all.get(Int(self) + 1) }

pub fn Kit.count(self, helper: Helper) -> Headcount { @helpers.get(helper) else 0 }

pub fn Kit.has_helpers(self) -> Bool { Helper.all.any(helper => @count(helper) > 0) }

// How fast one such helper works with this kit, rounded down.
pub fn Kit.speed_of(self, helper: Helper) -> Int {
  claim result > 0 and result == gear_of(self).exact_speed_of(helper) / 10_000

  @exact_speed(helper.speed, @bonuses.helper_speed) / speed_parts
}

// How fast the player and all the helpers work together. It's rounded just once, and up, so that
// even one pearl counts.
pub fn Kit.speed(self) -> Int {
  claim result > 0 and result == total_speed(self)

  crew =
    Helper.all.sum(helper => @count(helper) * @exact_speed(helper.speed, @bonuses.helper_speed))
  (@exact_speed(own_speed, 0) + crew).ceil_div(speed_parts)
}

// The reef raises a worker's speed by two percentages, so it's exact in this many parts.
const speed_parts = 100 * 100

fn Kit.exact_speed(self, plain_speed: Int, gift: Percent) -> Int {
  (plain_speed * @hook.percent / 100) * (100 + @bonuses.speed) * (100 + gift)
}

// Rounding never eats a bonus. The hook and the pearls speed up everyone, and the trumpet's gift
// the helpers, by at least their percentages.
pub proof fn speed_bonuses_count_in_full(kit: Kit) {
  spec alone = Kit {}.speed()
  spec crew = Kit { helpers: kit.helpers }.speed() - alone
  claim 100 * 100 * 100 * kit.speed()
    >= kit.hook.percent * (100 + kit.bonuses.speed)
      * (100 * alone + (100 + kit.bonuses.helper_speed) * crew)
}

// Where the shop keeps the item. This is none if there's no more of it to be had.
pub fn Kit.shelf(self, item: Item) -> Int? {
  match item {
    :next_hook => @hook.next()?.shelf
    :next_fiber => @fiber.next()?.shelf
    :helper(helper) if @count(helper) < most_of_a_helper => helper.shelf
    :otter if not @has_otter => 0
    else => none
  }
}

// This is none if the item is sold out, or on a shelf that isn't open yet.
pub fn Kit.price(self, item: Item) -> Int? {
  claim if result is some(price) { price > 0 }
  claim (result else 0) == gear_of(self).price(item)

  if (try @shelf(item)) > @bonuses.top_shelf { return none }
  match item {
    :next_hook => bargained((try @hook.next()).price, @bonuses.tool_bargain)
    :next_fiber => bargained((try @fiber.next()).price, @bonuses.tool_bargain)
    :helper(helper) => bargained(wage(helper, @count(helper)), @bonuses.helper_bargain)
    :otter => bargained(otter_price, @bonuses.helper_bargain)
  }
}

// The dearest hook, fiber or helper that these buttons can buy. A tie goes to the higher one.
pub fn Kit.dearest(self, buttons: Int, wants_fiber: Bool) -> Item? {
  claim result == gear_of(self).best_buy(buttons, wants_fiber)

  var dearest: Item? = none, highest = 0
  for item in otters_list {
    if item == :next_fiber and not wants_fiber { continue }
    if @price(item) is some(price) and highest < price <= buttons {
      (dearest, highest) = (item, price)
    }
  }

  dearest
}

pub fn Kit.add(edit self, item: Item) {
  require @price(item) is not none
  claim gear_of(self) == gear_of(old self).with_another(item)

  match item {
    :next_hook => @hook = @hook.next() else panic("there's no better hook")
    :next_fiber => @fiber = @fiber.next() else panic("there's no finer fiber")
    :helper(helper) => @helpers[helper] = @count(helper) + 1
    :otter => @has_otter = true
  }
}

// Each helper asks a third more than the last of its kind.
fn wage(helper: Helper, already_hired: Int) -> Int {
  claim result > 0 and result == asking(helper.first_price, already_hired)

  var price = helper.first_price
  for _ in 0..already_hired { price += price.ceil_div(3) }
  price
}

pub fn raised(amount: Int, bonus: Percent) -> Int {
  claim if amount >= 0 { result >= amount }

  amount + amount * bonus / 100
}

// A bargain of 100% makes a button go twice as far. However large it is, nothing becomes free.
fn bargained(price: Int, bargain: Percent) -> Int { (price * 100).ceil_div(100 + bargain) }
