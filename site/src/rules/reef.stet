// The finished pieces, and what they give to every later one.
import json { Json }
import ./amounts { gear_of, is_gift }
import ./colorway { Colorway }
import ./kit { Bonuses, Kit }
import ./pattern { Pattern }
import ./world { finds_on, gear_beside }

// The speed counts this many of the reef's pearls, and each gift this many of its own kind's, so
// that no speed outgrows an Int.
pub const most_pearls_counted = 1_000_000
const largest_gift = 5000

pub data Coral {
  pattern: Pattern,
  colorway: Colorway,
  round_count: Int,
  stitches: Int,
  pearls: Int,
  elapsed_ms: Int,
} where round_count >= 0 and pearls > 0

pub Coral is Json

// A visitor moves in once the reef has this many pearls, and opens the shop's next shelf.
pub table Visitor | title: Str  | pearls: Int {
  clownfish       | "Clownfish" | 15
  jellyfish       | "Jellyfish" | 80
  turtle          | "Turtle"    | 300
  manta           | "Manta ray" | 1000
  whale           | "Whale"     | 3000
}

pub data Reef { corals: List<Coral> = [] }
pub Reef is Json

pub fn Reef.pearls(self) -> Int { @corals.sum(coral => coral.pearls) }

pub fn Reef.pearls_of(self, pattern: Pattern) -> Int {
  @corals.sum(coral => if coral.pattern == pattern { coral.pearls } else { 0 })
}

pub fn Reef.has(self, visitor: Visitor) -> Bool { @pearls() >= visitor.pearls }

pub fn Reef.next_visitor(self) -> Visitor? { Visitor.all.first_where(it => not @has(it)) }

pub fn Reef.latest_pearls(self, count: Int) -> Int {
  @corals[max(@corals.size - count, 0)..].sum(coral => coral.pearls)
}

// The visitors that the latest corals brought.
pub fn Reef.newcomers(self, count: Int = 1) -> List<Visitor> {
  before = @pearls() - @latest_pearls(count)
  Visitor.all.filter(visitor => before < visitor.pearls <= @pearls())
}

// Each kind of coral has a gift of its own, in percent. It grows only as the square root of that
// kind's pearls, so a mixed reef does better than a reef of one kind.
pub fn Reef.gift(self, pattern: Pattern) -> Int {
  claim is_gift(result, pattern, self)

  (25 * min(@pearls_of(pattern), most_pearls_counted)).isqrt()
}

// Each pearl that's counted adds one percent to the speed of all the work.
pub fn Reef.bonuses(self) -> Bonuses {
  claim result == gear_beside(finds_on(self)).bonuses and could_come_from_a_reef(result)

  Bonuses {
    speed: min(@pearls(), most_pearls_counted),
    pay: @gift(:brain),
    helper_bargain: @gift(:cauliflower),
    tool_bargain: @gift(:lettuce),
    tap: @gift(:carnation),
    helper_speed: @gift(:trumpet),
    top_shelf: Visitor.all.count(visitor => @has(visitor)),
  }
}

// Whether no bonus is beyond what the richest reef gives.
pub fn could_come_from_a_reef(bonuses: Bonuses) -> Bool {
  bonuses.top_shelf >= 0
    and max(max(bonuses.pay, bonuses.tap), bonuses.helper_speed) <= largest_gift
    and max(bonuses.helper_bargain, bonuses.tool_bargain) <= largest_gift
}

pub fn Reef.starting_kit(self) -> Kit {
  claim gear_of(result) == gear_beside(finds_on(self))

  var kit = Kit { bonuses: @bonuses(), has_otter: @has(:jellyfish) }
  if @has(:clownfish) { kit.helpers[:shrimp] = 1 }
  kit
}

// Adding a coral never takes away any of a bonus, or drives off a visitor.
pub proof fn a_coral_does_no_harm(before: Reef, coral: Coral, after: Reef) {
  require after.corals == before.corals + [coral]
  claim after.pearls() > before.pearls()
  claim every pattern: Pattern { after.gift(pattern) >= before.gift(pattern) }
  claim every visitor: Visitor {
    if before.has(visitor) { after.has(visitor) }
  }
}
