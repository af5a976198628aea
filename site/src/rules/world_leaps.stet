// Why the game may leap from one piece to the next, and why a forecast can be added up by pieces.
import ./pattern { Pattern }
import ./rulebook { Tally }
import ./world { Find, World, gear_beside, pearls_of }

pub proof fn time_adds_up(start: World, first: Int, second: Int) {
  require first >= 0 and second >= 0
  claim identical(start.after(first).after(second), start.after(first + second))

  if second > 0 { time_adds_up(start, first, second - 1) }
}

pub proof fn empty_stays(start: World, ms: Int) {
  require start.bench is none
  claim identical(start.after(ms), start)

  if ms > 0 { empty_stays(start, ms - 1) }
}

proof fn one_tick(start: Tally) {
  spec later = start.tick()
  claim if start.phase is :finished {
    identical(later, start)
  } else {
    later.elapsed_ms == start.elapsed_ms + 1
  }

  claim later.plan == start.plan and later.pattern == start.pattern
}

// A piece uses all of a wait, unless it's finished first. What's left goes to the next.
pub proof fn leap_over_a_piece(world: World, start: Tally, ms: Int) {
  require identical(world.bench, some(start)) and start.phase is not :finished and ms >= 0

  spec later = start.after(ms)
  spec used = later.elapsed_ms - start.elapsed_ms
  claim if later.phase is :finished { 0 < used <= ms } else { used == ms }
  claim later.plan == start.plan and later.pattern == start.pattern
  claim identical(world.after(used), world.with_bench(later))
  claim world.after(used - 1).bench is not none

  if ms > 0 {
    leap_over_a_piece(world, start, ms - 1)
    one_tick(start.after(ms - 1))
  }
}

// The time that has gone into all the pieces.
pub spec fn ms_worked(world: World) -> Int {
  world.finds.sum(find => find.elapsed_ms)
    + if world.bench is some(bench) { bench.elapsed_ms } else { 0 }
}

// So the pieces' own times say when the bench was cleared.
pub proof fn cleared_on_time(world: World, ms: Int) {
  require world.bench is some(start) and start.phase is not :finished and ms >= 0

  spec later = world.after(ms)
  spec used = ms_worked(later) - ms_worked(world)
  claim if later.bench is some(bench) {
    used == ms and bench.phase is not :finished
  } else {
    used > 0 and identical(world.after(used), later) and world.after(used - 1).bench is not none
  }

  if ms > 0 { cleared_on_time(world, ms - 1) }
}

// The corals that are already there matter only for their pearls.
pub spec fn are_alike(one: World, other: World) -> Bool {
  identical(one.bench, other.bench) and one.pearls() == other.pearls() and every pattern: Pattern {
    pearls_of(one.finds, pattern) == pearls_of(other.finds, pattern)
  }
}

pub proof fn same_pearls_same_gear(one: [Find], other: [Find]) {
  require one.sum(find => find.pearls) == other.sum(find => find.pearls)
  require every pattern: Pattern { pearls_of(one, pattern) == pearls_of(other, pattern) }
  claim gear_beside(one) == gear_beside(other)
}

proof fn alike_with_bench(one: World, other: World, outcome: Tally) {
  require are_alike(one, other)
  claim are_alike(one.with_bench(outcome), other.with_bench(outcome))
}

pub proof fn stay_alike(one: World, other: World, ms: Int) {
  require are_alike(one, other)
  claim are_alike(one.after(ms), other.after(ms))

  if ms > 0 {
    stay_alike(one, other, ms - 1)
    if one.after(ms - 1).bench is some(bench) {
      alike_with_bench(one.after(ms - 1), other.after(ms - 1), bench.tick())
    }
  }
}
