// The bench's rules once more, as plainly and slowly as they can be put. None of this is built. The
// game's claims say that each move has just the effect that's written here, so buttons and yarn
// have no other source. It calls none of the code's helpers, and has to stay that way.
import ./amounts { Gear, buttons_for, gear_of, plus, work_for, yarn_for }
import ./bench { Bench }
import ./pattern { Pattern }
import ./plan { Plan }
import ./quote { Kind }

pub spec data Job { kind: Kind, stitches: Int, pay: Int, work_left: Int }

pub spec type Phase = pausing(ms_left: Int) | working(Job) | finished

// All that matters about a bench. `edge` and `total` count the rounds that have closed.
pub spec data Tally {
  pattern: Pattern,
  kit: Gear,
  round_count: Int,
  edge: Int,
  total: Int,
  phase: Phase,
  is_finishing: Bool,
  buttons: Int,
  yarn: Int,
  combed: Int,
  elapsed_ms: Int,
  plan: Plan?,
}

pub spec fn tally(bench: Bench) -> Tally {
  Tally {
    pattern: bench.piece.pattern,
    kit: gear_of(bench.kit),
    round_count: bench.piece.rounds.size - 1,
    edge: bench.piece.rounds[bench.piece.rounds.size - 1].stitches,
    total: bench.piece.total_stitches,
    phase: match bench.stage {
      :between(pause_left) => :pausing(pause_left)
      :working(underway) => :working(Job {
        kind: underway.quote.kind,
        stitches: underway.quote.round.stitches,
        pay: underway.quote.pay,
        work_left: work_for(underway.quote.kind, underway.quote.round.stitches)
          - underway.work_done,
      })
      :finished => :finished
    },
    is_finishing: bench.is_finishing,
    buttons: bench.buttons,
    yarn: bench.yarn,
    combed: bench.combed,
    elapsed_ms: bench.elapsed_ms,
    plan: bench.plan,
  }
}

pub spec fn Tally.is_working_on(self, kind: Kind) -> Bool {
  @phase is :working(job) and job.kind == kind
}

// The edge and the total as they will be once the round that's underway has closed.
pub spec fn Tally.edge_ahead(self) -> Int {
  if @phase is :working(job) and job.kind == :ruffle { job.stitches } else { @edge }
}

pub spec fn Tally.total_ahead(self) -> Int {
  if @phase is :working(job) and job.kind == :ruffle { @total + job.stitches } else { @total }
}

// A ruffle has the ring's six stitches, and one more for every so many that have been worked into.
pub spec fn Tally.next_job(self) -> Job {
  kind: Kind = if @is_finishing { :edging } else { :ruffle }
  stitches = if @is_finishing { @edge_ahead() } else { 6 + @total_ahead() / @pattern.spacing }
  pay = if @is_finishing { 0 } else { buttons_for(stitches, @kit.fiber.percent, @kit.bonuses.pay) }
  Job { kind, stitches, pay, work_left: work_for(kind, stitches) }
}

pub spec fn Job.yarn(self) -> Int { yarn_for(@kind, @stitches) }

pub spec fn Tally.shortfall(self) -> Int {
  if @is_working_on(:edging) { 0 } else { max(@next_job().yarn() - @yarn, 0) }
}

// Yarn comes from the shop, by the meter and for its price.
pub spec fn Tally.buy_yarn(self, meters: Int) -> Tally {
  price = meters * @kit.fiber.meter_price
  if meters <= 0 or price > @buttons { return self }
  Tally { ..self, buttons: @buttons - price, yarn: @yarn + 100 * meters }
}

pub spec fn Tally.buy_whats_short(self) -> Tally {
  @buy_yarn(min(@shortfall().ceil_div(100), @buttons / @kit.fiber.meter_price))
}

pub spec fn Tally.send_otter(self) -> Tally {
  if @kit.has_otter { @buy_whats_short() } else { self }
}

// Or it comes from the beach, where a stitch's worth takes the work of three stitches.
pub spec fn Tally.comb(self, work: Int) -> Tally {
  Tally {
    ..self,
    yarn: @yarn + 10 * ((@combed + work) / 30_000),
    combed: (@combed + work) % 30_000,
  }
}

// If the plan says so, the otter buys the next round's yarn, and once that's all on hand, the rest.
pub spec fn Tally.go_shopping(self) -> Tally {
  opaque

  claim identical(result, Tally {
    ..self,
    kit: result.kit,
    buttons: result.buttons,
    yarn: result.yarn,
  })

  if not (@plan is some(plan) and plan.otter_shops) { return self }
  stocked = @buy_whats_short()
  if stocked.shortfall() > 0 { stocked } else { stocked.spend_the_rest() }
}

pub spec fn Tally.spend_the_rest(self) -> Tally {
  decreases max(@buttons, 0)
  claim identical(result, Tally { ..self, kit: result.kit, buttons: result.buttons })

  item = @kit.best_buy(@buttons, not @is_finishing) else return self
  Tally {
    ..self,
    kit: @kit.with_another(item),
    buttons: @buttons - @kit.price(item),
  }.spend_the_rest()
}

// A round takes all its yarn as it begins. One that fills the sea is the last before the edging.
pub spec fn Tally.begin(self) -> Tally {
  job = @next_job()
  Tally {
    ..self,
    phase: :working(job),
    yarn: @yarn - job.yarn(),
    is_finishing: @is_finishing or job.stitches >= 100_000_000_000,
  }.finish_if_planned()
}

// Helpers rest for a second after a round, unless the plan has them work straight on. Then they
// only make a quick round up to 200 ms, in which the next one's quote is shown.
spec fn Tally.rest_after(self, stitches: Int) -> Int {
  if not (@plan is some(plan) and plan.works_straight_on) { return 1000 }
  ms = work_for(:ruffle, stitches).ceil_div(@kit.speed())
  if ms < 200 { 200 - ms } else { 0 }
}

// Buttons come only from here, as a round closes. Work that's left over is lost.
pub spec fn Tally.stitch(self, work: Int) -> Tally {
  :working(job) = @phase else return self
  if work < job.work_left {
    return Tally { ..self, phase: :working(Job { ..job, work_left: job.work_left - work }) }
  }

  paid = Tally { ..self, buttons: @buttons + job.pay }
  if job.kind == :edging { return Tally { ..paid, phase: :finished } }
  Tally {
    ..paid,
    phase: :pausing(@rest_after(job.stitches)),
    round_count: @round_count + 1,
    edge: job.stitches,
    total: @total + job.stitches,
  }
}

// The otter shops at the moment that a round closes.
pub spec fn Tally.work(self, amount: Int) -> Tally {
  later = @stitch(amount)
  if later.round_count > @round_count { later.go_shopping() } else { later }
}

// A tap is worth a stitch and 150 ms of everyone's work, before the carnation's gift.
pub spec fn Tally.tap(self) -> Tally {
  work = plus(10_000 + 150 * @kit.speed(), @kit.bonuses.tap)
  if @phase is not :pausing(_) { return @work(work) }
  stocked = @send_otter()
  if stocked.shortfall() == 0 { stocked.begin() } else { stocked.comb(work) }
}

// A piece needs 125 stitches to be finished. Helpers pause again, so that the edging's quote is
// seen.
pub spec fn Tally.finish(self) -> Tally {
  if @is_finishing or @total_ahead() < 125 { return self }
  Tally {
    ..self,
    is_finishing: true,
    phase: if @phase is :pausing(_) { :pausing(1000) } else { @phase },
  }
}

// Once a plan's last round has begun or closed, it's as if the player had chosen to finish.
pub spec fn Tally.finish_if_planned(self) -> Tally {
  begun = if @is_working_on(:ruffle) { @round_count + 1 } else { @round_count }
  if @plan is some(plan) and begun >= plan.last_round { @finish() } else { self }
}

pub spec fn Tally.set_plan(self, plan: Plan) -> Tally {
  Tally { ..self, plan }.finish_if_planned().go_shopping()
}

pub spec fn Tally.unravel(self) -> Tally {
  returned = if @phase is :working(job) { job.yarn() } else { 0 }
  Tally { ..self, phase: :pausing(1000), yarn: @yarn + returned }
}

pub spec fn Tally.unravel_and_finish(self, round: Int) -> Tally {
  if not @is_working_on(:ruffle) or round != @round_count + 1 { return @finish() }
  if @total < 125 { self } else { Tally { ..@unravel(), is_finishing: true } }
}

// An edging that has begun has to be unraveled first.
pub spec fn Tally.keep_growing(self) -> Tally {
  if @is_working_on(:edging) { self } else { @unravel_and_keep_growing() }
}

pub spec fn Tally.unravel_and_keep_growing(self) -> Tally {
  if not @is_finishing or @phase is :finished or @edge_ahead() >= 100_000_000_000 { return self }
  Tally {
    ..if @is_working_on(:ruffle) { self } else { @unravel() },
    is_finishing: false,
    plan: none,
  }
}

// Once their pause is over, helpers begin the next round if they can get all its yarn.
pub spec fn Tally.get_going(self) -> Tally {
  if @phase != :pausing(0) { return self }
  stocked = @send_otter()
  if @kit.has_helpers() and stocked.shortfall() == 0 { stocked.begin() } else { stocked }
}

pub spec fn Tally.aged(self, ms: Int) -> Tally { Tally { ..self, elapsed_ms: @elapsed_ms + ms } }

// One millisecond, with nobody at the page.
pub spec fn Tally.tick(self) -> Tally {
  ready = @get_going()
  speed = @kit.speed()
  match ready.phase {
    :working(_) => ready.work(speed).aged(1)
    :pausing(0) if ready.shortfall() > 0 => ready.comb(speed).aged(1)
    :pausing(0) => ready.aged(1)
    :pausing(ms_left) => Tally { ..ready, phase: :pausing(ms_left - 1) }.aged(1)
    :finished => ready
  }
}

// An absence of any length is just so many milliseconds, one after another.
pub spec fn Tally.after(self, ms: Int) -> Tally {
  if ms <= 0 { self } else { @after(ms - 1).tick() }
}

// A piece starts as a ring of six, with five meters of yarn and no buttons.
pub spec fn cast_on(pattern: Pattern, kit: Gear, plan: Plan?) -> Tally {
  Tally {
    pattern,
    kit,
    round_count: 0,
    edge: 6,
    total: 6,
    phase: :pausing(1000),
    is_finishing: false,
    buttons: 0,
    yarn: 500,
    combed: 0,
    elapsed_ms: 0,
    plan,
  }
}

// A plan's last round lies between the first that earns a pearl and the one that fills the sea.
pub spec fn is_within_limits(plan: Plan, bench: Tally, pearls: Int) -> Bool {
  (first, last) = match bench.pattern {
    :brain => (4, 34)
    :cauliflower => (6, 59)
    :lettuce => (7, 82)
    :carnation => (9, 130)
    :trumpet => (11, 201)
  }

  first <= plan.last_round <= last
    and (pearls >= 80 or plan.pieces == 1)
    and (bench.kit.has_otter or not plan.otter_shops)
}
