// Why the bench may leap from one event to the next, where the rulebook takes every millisecond.
import ./rulebook { Job, Tally }

// Time has the same effect however it's cut up.
pub proof fn time_adds_up(start: Tally, first: Int, second: Int) {
  require first >= 0 and second >= 0
  claim identical(start.after(first).after(second), start.after(first + second))

  if second > 0 { time_adds_up(start, first, second - 1) }
}

pub proof fn leap_while_working(start: Tally, ms: Int) {
  require start.phase is :working(job) and 0 < ms and (ms - 1) * start.kit.speed() < job.work_left
  claim identical(start.after(ms), start.work(ms * start.kit.speed()).aged(ms))

  if ms > 1 {
    leap_while_working(start, ms - 1)
    shopping_is_timeless(start.stitch(ms * start.kit.speed()), ms - 1)
  }
}

// What the otter buys doesn't depend on how long the piece has taken.
proof fn shopping_is_timeless(start: Tally, ms: Int) {
  claim identical(start.aged(ms).go_shopping(), start.go_shopping().aged(ms))

  spending_is_timeless(start.buy_whats_short(), ms)
}

proof fn spending_is_timeless(start: Tally, ms: Int) {
  decreases max(start.buttons, 0)
  claim identical(start.aged(ms).spend_the_rest(), start.spend_the_rest().aged(ms))

  if start.kit.best_buy(start.buttons, not start.is_finishing) is some(item) {
    buttons = start.buttons - start.kit.price(item)
    spending_is_timeless(Tally { ..start, kit: start.kit.with_another(item), buttons }, ms)
  }
}

pub proof fn leap_while_pausing(start: Tally, ms_left: Int, ms: Int) {
  require start.phase == :pausing(ms_left) and 0 <= ms <= ms_left
  claim identical(start.after(ms), Tally { ..start, phase: :pausing(ms_left - ms) }.aged(ms))

  if ms > 0 { leap_while_pausing(start, ms_left, ms - 1) }
}

// The otter, if there is one, has spent all that it can.
pub proof fn leap_while_combing(start: Tally, ms: Int) {
  require start.phase == :pausing(0) and 0 <= start.combed < 30_000 and ms >= 0
  require if start.kit.has_otter { 0 <= start.buttons < start.kit.fiber.meter_price }
  require if ms > 0 { start.comb((ms - 1) * start.kit.speed()).shortfall() > 0 }

  claim identical(start.after(ms), start.comb(ms * start.kit.speed()).aged(ms))

  if ms > 0 { leap_while_combing(start, ms - 1) }
}

pub proof fn leap_while_idle(start: Tally, ms: Int) {
  require start.phase == :pausing(0) and start.shortfall() == 0 and ms >= 0
  require not start.kit.has_helpers()
  claim identical(start.after(ms), start.aged(ms))

  if ms > 0 { leap_while_idle(start, ms - 1) }
}

pub proof fn finished_stays(start: Tally, ms: Int) {
  require start.phase is :finished
  claim identical(start.after(ms), start)

  if ms > 0 { finished_stays(start, ms - 1) }
}

// Sending the otter and beginning a round take no time.
pub proof fn same_from_the_first_tick(start: Tally, ready: Tally, ms: Int) {
  require identical(start.tick(), ready.tick()) and ms > 0
  claim identical(start.after(ms), ready.after(ms))

  if ms > 1 { same_from_the_first_tick(start, ready, ms - 1) }
}

// A round that has work left closes as soon as enough of it has been done, and stays closed.
pub proof fn closes_on_time(start: Tally, job: Job, ms: Int) {
  require start.phase == :working(job) and job.work_left > 0 and ms >= 0

  spec later = start.after(ms)
  claim (ms >= job.work_left.ceil_div(start.kit.speed()))
    == (later.phase is :finished or later.round_count > start.round_count)

  if ms > 0 {
    closes_on_time(start, job, ms - 1)
    if ms > 1 and (ms - 1) * start.kit.speed() < job.work_left { leap_while_working(start, ms - 1) }
  }
}
