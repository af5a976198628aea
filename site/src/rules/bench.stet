// One piece in the making, with the buttons, the yarn and the kit that go with it.
import json { Json }
import ./amounts { gear_of, total_speed, work_for }
import ./harms {
  begins_only_with_yarn, earns_only_by_closing, gets_no_free_yarn, keeps_closed_rounds,
  keeps_its_kit, keeps_its_offer, keeps_its_work, leaves_time_for_the_quote, shops_with_care,
  stops_as_planned, stops_at_the_sea,
}
import ./kit { Item, Kit, raised }
import ./leaps
import ./pattern { Pattern }
import ./piece { Piece, pearls_for, ring_stitches }
import ./plan { Plan }
import ./quote { Kind, Quote, work_per_stitch, yarn_per_stitch }
import ./rulebook { tally }

pub const starting_yarn = 500

// A tap is worth one stitch, and this long of everyone's work besides.
const tap_ms = 150

// Helpers rest this long before each round, so that its quote can be read however fast they are.
pub const pause_ms = 1000

// Working straight on, they still make a quick round up to this long, which gives the next one's
// quote a moment on its card. It's notice.stet that sees that every quote is drawn.
pub const shortest_showing_ms = 200

// Finding a stitch's worth of yarn on the beach takes as long as working three stitches.
const work_per_scrap = 3 * work_per_stitch

pub data Underway { quote: Quote, work_done: Int = 0 }
pub Underway is Json

pub type Stage = between(pause_left: Int) | working(Underway) | finished
pub Stage is Json

pub type Bench {
  pub readonly piece: Piece,
  pub readonly kit: Kit,
  pub readonly stage: Stage = :between(pause_ms),
  // Once this is set, the next round to begin is the edging.
  pub readonly is_finishing: Bool = false,
  pub readonly buttons: Int = 0,
  pub readonly last_pay: Int = 0,
  // This is the yarn on hand. A round's yarn is set aside as it begins.
  pub readonly yarn: Int = starting_yarn,
  yarn_received: Int = starting_yarn,
  // This is the work that has gone into finding the next scrap.
  pub readonly combed: Int = 0,
  pub readonly elapsed_ms: Int = 0,
  pub readonly plan: Plan? = none,
}
  claim @buttons >= 0 and @yarn >= 0 and @elapsed_ms >= 0 and 0 <= @combed < work_per_scrap
  claim if @stage is :between(pause_left) { 0 <= pause_left <= pause_ms }
  claim if @stage is :working(underway) {
    underway.quote.follows(@piece) and 0 <= underway.work_done < underway.quote.work()
  }
  // An edging is worked only on a piece that is being finished, and that will earn a pearl.
  claim if @stage.is_working_on(:edging) or @stage is :finished {
    @is_finishing and @piece.pearls() > 0
  }
  claim if @is_finishing and @stage is :between(_) { @piece.pearls() > 0 }
  claim if @is_finishing and @stage is :working(underway) and underway.quote.kind == :ruffle {
    pearls_for(@piece.total_stitches + underway.quote.round.stitches) > 0
  }
  // No stitch is made of thin air, no round can run out halfway, and no yarn goes missing.
  claim @stage is :finished
    or @yarn_received
      == @yarn + @stage.yarn_set_aside() + (@piece.total_stitches - ring_stitches) * yarn_per_stitch
  // These cover any method that's added later, and don't rest on the rulebook. pass_time goes by
  // steps, which are covered, and the rulebook says how much yarn a tap finds.
  claim every method { keeps_closed_rounds(old self, self) }
  claim every method { earns_only_by_closing(old self, self) }
  claim every method { stops_as_planned(self) or not stops_as_planned(old self) }
  claim every method { stops_at_the_sea(self) or not stops_at_the_sea(old self) }
  claim every method except [pass_time] { begins_only_with_yarn(old self, self) }
  claim every method except [pass_time] { leaves_time_for_the_quote(old self, self) }
  claim every pub method except [tap, pass_time] { gets_no_free_yarn(old self, self, 0) }
  claim every method except [unravel_and_finish, keep_growing, unravel_and_keep_growing, unravel] {
    keeps_its_offer(old self, self)
  }
  claim every method except [unravel_and_finish, unravel_and_keep_growing, unravel] {
    keeps_its_work(old self, self)
  }

pub Bench is Json

pub fn Stage.is_working_on(self, kind: Kind) -> Bool {
  self is :working(underway) and underway.quote.kind == kind
}

fn Stage.yarn_set_aside(self) -> Int {
  if self is :working(underway) { underway.quote.yarn() } else { 0 }
}

pub fn Bench.new(pattern: Pattern, take kit: Kit, plan: Plan? = none) -> Bench {
  Bench { piece: Piece(pattern), kit, plan }
}

// The piece as it will be once the round that's underway has closed.
pub fn Bench.piece_ahead(self) -> Piece {
  claim result.edge() == tally(self).edge_ahead()
    and result.total_stitches == tally(self).total_ahead()
  claim result.pattern == @piece.pattern

  var piece = @piece
  if @stage.is_working_on(:ruffle) { piece.grow() }
  piece
}

// How many rounds have begun, not counting an edging.
pub fn Bench.rounds_begun(self) -> Int {
  @piece.round_count() + if @stage.is_working_on(:ruffle) { 1 } else { 0 }
}

// The round that will begin next. After the edging has begun there isn't one, and this is the
// edging.
pub fn Bench.next_quote(self) -> Quote {
  spec job = tally(self).next_job()
  claim result.kind == job.kind and result.round.stitches == job.stitches and result.pay == job.pay

  Quote(if @is_finishing { :edging } else { :ruffle }, @piece_ahead(), @kit)
}

pub fn Bench.edging_quote(self) -> Quote { Quote(:edging, @piece_ahead(), @kit) }

pub fn Bench.works_straight_on(self) -> Bool { @plan?.works_straight_on == true }

// How long the helpers rest once this round has closed. The next is quoted while it's underway, so
// working straight on, they wait only if it's too quick for that quote to be shown.
fn Bench.rest_after(self, round: Quote) -> Int {
  if @works_straight_on() { max(shortest_showing_ms - round.ms(@kit), 0) } else { pause_ms }
}

// How long until the piece is on the reef, if the edging comes next and doesn't wait for yarn.
pub fn Bench.ms_to_finish(self) -> Int {
  edging_ms = @edging_quote().ms(@kit)
  match @stage {
    :working(underway) if underway.quote.kind == :edging => underway.ms_left(@kit)
    :working(underway) => underway.ms_left(@kit) + @rest_after(underway.quote) + edging_ms
    :between(pause_left) => pause_left + edging_ms
    :finished => 0
  }
}

// How much more yarn the next round needs than there is on hand.
pub fn Bench.shortfall(self) -> Int {
  claim result == tally(self).shortfall()

  if @stage.is_working_on(:edging) { 0 } else { max(@next_quote().yarn() - @yarn, 0) }
}

pub fn Underway.ms_left(self, kit: Kit) -> Int {
  claim result
    == (work_for(@quote.kind, @quote.round.stitches) - @work_done).ceil_div(total_speed(kit))

  (@quote.work() - @work_done).ceil_div(kit.speed())
}

pub fn Underway.stitches_done(self) -> Int { @work_done / (@quote.work() / @quote.round.stitches) }

// Returns false, and changes nothing, if the item is sold out or costs too much.
pub fn Bench.buy(edit self, item: Item) -> Bool {
  spec price = old @kit.price(item)
  claim result == (price is some(asked) and asked <= old @buttons)
  claim if result { price == old @buttons - @buttons } else { identical(self, old self) }
  claim if result {
    gear_of(@kit) == gear_of(old @kit).with_another(item)
      and identical(self, Bench { ..old self, kit: @kit, buttons: @buttons })
  }

  asked = @kit.price(item) else return false
  if asked > @buttons { return false }
  @buttons -= asked
  @kit.add(item)
  true
}

pub fn Bench.yarn_price(self, meters: Int) -> Int { meters * @kit.fiber.meter_price }

pub fn Bench.buy_yarn(edit self, meters: Int) -> Bool {
  claim identical(tally(self), tally(old self).buy_yarn(meters))
  claim result == (meters > 0 and meters * old @kit.fiber.meter_price <= old @buttons)
  claim if result {
    @yarn == old @yarn + meters * 100 and @buttons == old @buttons - old @yarn_price(meters)
  } else {
    identical(self, old self)
  }

  if meters <= 0 or meters > @meters_affordable() { return false }
  @buttons -= @yarn_price(meters)
  @receive_yarn(meters * 100)
  true
}

fn Bench.receive_yarn(edit self, length: Int) {
  require length >= 0

  @yarn += length
  @yarn_received += length
}

// Makes the edging the next round, unless the piece would be too small to earn a pearl.
pub fn Bench.finish(edit self) {
  claim identical(tally(self), tally(old self).finish())

  if @is_finishing or @piece_ahead().pearls() == 0 { return }
  @is_finishing = true
  if @stage is :between(_) { @stage = :between(pause_ms) }
}

pub fn Bench.set_plan(edit self, plan: Plan) {
  claim identical(tally(self), tally(old self).set_plan(plan))

  @plan = plan
  @finish_if_planned()
  @go_shopping()
}

pub fn Bench.drop_plan(edit self) {
  claim identical(self, Bench { ..old self, plan: none })

  @plan = none
}

fn Bench.finish_if_planned(edit self) {
  claim identical(tally(self), tally(old self).finish_if_planned())

  if @plan is some(plan) and @rounds_begun() >= plan.last_round { @finish() }
}

// The next round's yarn comes first, so that the otter never leaves the helpers short of it.
fn Bench.go_shopping(edit self) {
  claim identical(tally(self), tally(old self).go_shopping())
  claim identical(@piece, old @piece) and @stage == old @stage and @buttons <= old @buttons
  claim gets_no_free_yarn(old self, self, 0)
  claim shops_with_care(old self, self)
  claim terminates

  if @plan?.otter_shops != true { return }
  @buy_whats_short()
  if @shortfall() > 0 { return }
  spec stocked = self
  while @kit.dearest(@buttons, not @is_finishing) is some(item) {
    invariant identical(tally(self).spend_the_rest(), tally(stocked).spend_the_rest())
    invariant @buttons <= stocked.buttons and (not @is_finishing or @kit.fiber == stocked.kit.fiber)
    decreases @buttons

    _ = @buy(item)
  }
}

// Gives up on a round that has turned out too long, and goes straight to the edging. If that round
// has closed meanwhile, a later one is left alone, and the edging follows it.
pub fn Bench.unravel_and_finish(edit self, round: Int) {
  claim identical(tally(self), tally(old self).unravel_and_finish(round))
  claim identical(@piece, old @piece) and @buttons == old @buttons

  if not @stage.is_working_on(:ruffle) or round != @piece.round_count() + 1 { return @finish() }
  if @piece.pearls() == 0 { return }
  @unravel()
  @is_finishing = true
}

// Calls off an edging that hasn't begun, and any plan with it.
pub fn Bench.keep_growing(edit self) {
  claim identical(tally(self), tally(old self).keep_growing())
  claim identical(@piece, old @piece) and @buttons == old @buttons

  if not @is_finishing or @stage.is_working_on(:edging) or @stage is :finished { return }
  if @piece_ahead().fills_the_sea() { return }
  @is_finishing = false
  @plan = none
  if @stage is :between(_) { @stage = :between(pause_ms) }
}

pub fn Bench.unravel_and_keep_growing(edit self) {
  claim identical(tally(self), tally(old self).unravel_and_keep_growing())
  claim identical(@piece, old @piece) and @buttons == old @buttons

  if @stage.is_working_on(:edging) and not @piece.fills_the_sea() { @unravel() }
  @keep_growing()
}

// The time that went into the round is lost, but its yarn comes back.
fn Bench.unravel(edit self) {
  proved require @stage is not :finished and @piece.pearls() > 0

  @yarn += @stage.yarn_set_aside()
  @stage = :between(pause_ms)
}

// The player lends a hand with whatever there is to do.
pub fn Bench.tap(edit self) {
  claim identical(tally(self), tally(old self).tap())

  work = raised(work_per_stitch + tap_ms * @kit.speed(), @kit.bonuses.tap)
  match @stage {
    :working(_) => @work(work)
    :between(_) => {
      if @kit.has_otter { @buy_whats_short() }
      if @shortfall() == 0 { @begin_round() } else { @comb_beach(work) }
    }
    :finished => {}
  }
}

// Time is taken an event at a time, so a night away costs no more to work out than its rounds do.
pub fn Bench.pass_time(edit self, ms: Int) {
  require ms >= 0
  claim identical(tally(self), tally(old self).after(ms))
  claim gets_no_free_yarn(old self, self, ms * total_speed(old @kit))
  claim terminates

  // However long the wait, a round closes when the time that it shows runs out, and not before.
  claim if old @stage is :working(underway) {
    (ms >= underway.ms_left(old @kit))
      == (@stage is :finished or @piece.round_count() > old @piece.round_count())
  }

  proof if tally(self).phase is :working(job) { leaps.closes_on_time(tally(self), job, ms) }
  var left = ms
  while left > 0 and @stage is not :finished {
    invariant left >= 0 and identical(tally(self).after(left), tally(old self).after(ms))
    invariant keeps_its_kit(old self, self)
      and gets_no_free_yarn(old self, self, (ms - left) * total_speed(old @kit))
    decreases (left, if @stage is :between(_) { 1 } else { 0 })

    used = @step(left)
    @elapsed_ms += used
    left -= used
  }

  proof if @stage is :finished { leaps.finished_stays(tally(self), left) }
}

// Goes as far as the next thing that happens, or for `ms` at most, and returns how long that was.
fn Bench.step(edit self, ms: Int) -> Int {
  require ms > 0
  claim 0 <= result <= ms and keeps_its_kit(old self, self)
  claim gets_no_free_yarn(old self, self, result * total_speed(old @kit))
  claim result > 0 or (old @stage is :between(_) and @stage is :working(_))
  claim if old @stage is not :finished {
    identical(tally(self).aged(result).after(ms - result), tally(old self).after(ms))
  }

  // A round closes at the very moment that its time says, and not before.
  claim if old @stage is :working(underway) {
    result == min(ms, underway.ms_left(old @kit))
      and (@stage is :working(_)) == (ms < underway.ms_left(old @kit))
  }

  // Nothing begins by itself during the pause, or without helpers.
  claim if old @stage is :between(pause_left) and @stage is :working(_) {
    pause_left == 0 and old @kit.has_helpers()
  }

  // But helpers who have the yarn do begin.
  claim if old @stage == :between(0) and old @kit.has_helpers() and old @shortfall() == 0 {
    @stage is :working(_)
  }

  match @stage {
    :working(underway) => {
      used = min(ms, underway.ms_left(@kit))
      proof {
        leaps.leap_while_working(tally(self), used)
        leaps.time_adds_up(tally(self), used, ms - used)
      }

      @work(used * @kit.speed())
      used
    }
    :between(0) => @get_going(ms)
    :between(pause_left) => {
      used = min(ms, pause_left)
      proof {
        leaps.leap_while_pausing(tally(self), pause_left, used)
        leaps.time_adds_up(tally(self), used, ms - used)
      }

      @stage = :between(pause_left - used)
      used
    }
    :finished => ms
  }
}

fn Bench.get_going(edit self, ms: Int) -> Int {
  require ms > 0 and @stage == :between(0)
  claim gets_no_free_yarn(old self, self, result * total_speed(@kit))
  claim identical(tally(self).aged(result).after(ms - result), tally(old self).after(ms))

  if @kit.has_otter { @buy_whats_short() }
  proof leaps.same_from_the_first_tick(tally(old self), tally(self), ms)
  if @shortfall() > 0 {
    used = min(ms, @combing_ms())
    proof {
      leaps.leap_while_combing(tally(self), used)
      leaps.time_adds_up(tally(self), used, ms - used)
    }

    @comb_beach(used * @kit.speed())
    return used
  }

  if not @kit.has_helpers() {
    proof leaps.leap_while_idle(tally(self), ms)
    return ms
  }

  @begin_round()
  proof leaps.same_from_the_first_tick(tally(old self), tally(self), ms)
  0
}

// Buys what the next round lacks, or as much of that as there are buttons for.
pub fn Bench.buy_whats_short(edit self) {
  claim identical(tally(self), tally(old self).buy_whats_short())

  _ = @buy_yarn(min(@meters_short(), @meters_affordable()))
}

// Whether the next round's yarn is on hand, or will be once the otter has been to the shop.
pub fn Bench.can_begin(self) -> Bool {
  @shortfall() == 0 or (@kit.has_otter and @meters_short() <= @meters_affordable())
}

pub fn Bench.meters_short(self) -> Int { @shortfall().ceil_div(100) }

pub fn Bench.meters_affordable(self) -> Int { @buttons / @kit.fiber.meter_price }

// What's left of the pause, and then the time to comb the beach for any yarn that's short.
pub fn Bench.ms_to_rest_and_comb(self) -> Int {
  @combing_ms() + if @stage is :between(pause_left) { pause_left } else { 0 }
}

// How long it would take to find the rest of the next round's yarn on the beach.
fn Bench.combing_ms(self) -> Int {
  claim every ms in 0..result { tally(self).comb(ms * total_speed(@kit)).shortfall() > 0 }

  scraps = @shortfall().ceil_div(yarn_per_stitch)
  max(scraps * work_per_scrap - @combed, 0).ceil_div(@kit.speed())
}

// Scraps are slow but free, so someone who has spent every button is never stuck.
fn Bench.comb_beach(edit self, work: Int) {
  require work >= 0
  claim identical(tally(self), tally(old self).comb(work))
  claim gets_no_free_yarn(old self, self, work)
  claim if work >= old @combing_ms() * old @kit.speed() { @yarn >= old @yarn + old @shortfall() }

  total = @combed + work
  @combed = total % work_per_scrap
  @receive_yarn(total / work_per_scrap * yarn_per_stitch)
}

// Every round begins here, and each caller has to prove that the yarn is on hand.
fn Bench.begin_round(edit self) {
  proved require @stage is :between(_) and @next_quote().yarn() <= @yarn
  claim identical(tally(self), tally(old self).begin())
  claim identical(self, Bench {
    ..old self,
    stage: @stage,
    yarn: @yarn,
    is_finishing: @is_finishing,
  })

  claim @stage == :working(Underway { quote: old @next_quote() })
  claim @yarn == old @yarn - old @next_quote().yarn()
  claim @stage is :working(underway) and underway.ms_left(@kit) == old @next_quote().ms(@kit)

  quote = @next_quote()
  @yarn -= quote.yarn()
  @stage = :working(Underway { quote })
  if @piece_ahead().fills_the_sea() { @finish() }
  @finish_if_planned()
}

fn Bench.work(edit self, amount: Int) {
  require amount >= 0
  claim identical(tally(self), tally(old self).work(amount))

  closed = @piece.round_count()
  @stitch(amount)
  if @piece.round_count() > closed { @go_shopping() }
}

// A round pays what it was quoted when it closes, and nothing before then.
fn Bench.stitch(edit self, work: Int) {
  require work >= 0
  claim identical(tally(self), tally(old self).stitch(work))

  // The next round is quoted while this one is underway, and closing this one doesn't change that.
  claim if old @stage.is_working_on(:ruffle) {
    tally(self).next_job() == tally(old self).next_job()
  }

  claim if old @stage is :working(underway) {
    if underway.work_done + work < underway.quote.work() {
      @buttons == old @buttons and identical(@piece, old @piece)
    } else {
      @buttons == old @buttons + underway.quote.pay and @stage is not :working(_)
    }
  }

  :working(Underway { quote, work_done }) = @stage else return
  if work_done + work < quote.work() {
    @stage = :working(Underway { quote, work_done: work_done + work })
    return
  }

  @buttons += quote.pay
  @last_pay = quote.pay
  match quote.kind {
    :ruffle => {
      @stage = :between(@rest_after(quote))
      @piece.grow()
    }
    :edging => @stage = :finished
  }
}
