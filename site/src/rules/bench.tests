import ./samples { kit_with }

// This is for samples.tests, which can't set a bench's fields itself.
pub fn bench_from_parts(
  piece: Piece,
  kit: Kit,
  buttons: Size,
  yarn: Size = starting_yarn,
) -> Bench {
  yarn_received = yarn + (piece.total_stitches - ring_stitches) * yarn_per_stitch
  Bench { piece, kit, buttons, yarn, yarn_received }
}

fn new_bench() -> Bench { Bench(:cauliflower, Kit {}) }

fn work_as_quoted(edit bench: Bench) {
  ms = bench.next_quote().ms(bench.kit)
  bench.tap()
  bench.pass_time(ms)
}

test "a round takes the yarn and the time that were quoted, and pays only as it closes" {
  var bench = new_bench()
  bench.tap()
  expect bench.yarn == 410
  bench.pass_time(4499)
  expect bench.buttons == 0 and bench.piece.edge() == 6
  bench.pass_time(1)
  expect bench.buttons == 4
    and bench.last_pay == 4
    and bench.piece.edge() == 9
    and bench.stage is :between(_)
}

test "a tap is worth a stitch and a little more" {
  var bench = new_bench()
  for _ in 0..5 { bench.tap() }
  expect bench.stage is :working(underway)
    and underway.stitches_done() == 5
    and underway.ms_left(bench.kit) == 1900
}

test "the next round is quoted while this one is underway" {
  var bench = new_bench()
  bench.tap()
  expect bench.next_quote().number == 2 and bench.next_quote().round.stitches == 13
}

test "a round can't begin until its yarn has been bought" {
  var bench = new_bench()
  for _ in 0..3 { work_as_quoted(edit bench) }
  expect bench.yarn == 80 and bench.shortfall() == 220 and bench.buttons == 4 + 8 + 12
  bench.tap()
  expect bench.stage is :between(_) and bench.yarn == 80
  expect not bench.buy_yarn(13) and not bench.buy_yarn(0) and not bench.buy_yarn(-1)
  expect not bench.buy_yarn(Int.max_value())
  expect bench.buy_yarn(3) and bench.buttons == 18
  bench.tap()
  expect bench.stage is :working(_) and bench.yarn == 80
}

test "something bought halfway speeds up the rest of the round" {
  var bench = new_bench()
  expect not bench.buy(:helper(:shrimp))
  for _ in 0..2 { work_as_quoted(edit bench) }
  bench.tap()
  bench.pass_time(4000)
  expect bench.buy(:helper(:shrimp)) and bench.buttons == 2
  expect bench.stage is :working(underway) and underway.ms_left(bench.kit) == 4000
}

test "without helpers, no round begins by itself" {
  var bench = new_bench()
  bench.pass_time(3_600_000)
  expect bench.stage is :between(_) and bench.yarn == 500 and bench.piece.round_count() == 0
}

// With one shrimp, the work goes at three stitches a second.
test "helpers begin each round after a second's pause" {
  var bench = Bench(:brain, kit_with([:shrimp]))
  bench.pass_time(1000)
  expect bench.stage is :between(_)
  bench.pass_time(4000)
  expect bench.piece.edge() == 12
  bench.pass_time(1000)
  expect bench.stage is :between(_)
  bench.pass_time(1)
  expect bench.stage is :working(_)
}

test "helpers who are short of yarn comb the beach, and begin only once they have it all" {
  var bench = Bench(:brain, kit_with([:shrimp]))
  bench.pass_time(15_000)

  // Two rounds have left yarn for 14 stitches, the next has 48, and a scrap turns up each second.
  expect bench.piece.edge() == 24 and bench.shortfall() == 340 and bench.combing_ms() == 34_000
  bench.pass_time(33_999)
  expect bench.stage is :between(_) and bench.yarn == 470
  bench.pass_time(2)
  expect bench.stage is :working(_) and bench.yarn == 0 and bench.buttons == 7 + 18
}

test "the otter buys just what the next round lacks" {
  var bench = Bench(:brain, kit_with([:shrimp], has_otter: true))
  bench.pass_time(15_001)
  expect bench.stage is :working(_) and bench.buttons == 25 - 8 and bench.yarn == 60
}

test "an otter with too few buttons buys what it can, and the rest is combed for" {
  var bench = Bench(:brain, kit_with([:shrimp], has_otter: true))
  bench.pass_time(14_000)
  expect bench.piece.edge() == 24
  bench.buttons = 5
  bench.pass_time(1001)
  expect bench.stage is :between(_) and bench.buttons == 1 and bench.shortfall() == 140
}

test "time has the same effect however it's cut up" (waits: List<u16>, has_otter: Bool) {
  var in_steps = Bench(:brain, kit_with([:shrimp], has_otter: has_otter)), at_once = copy in_steps
  for wait in waits { in_steps.pass_time(wait) }
  at_once.pass_time(waits.sum(wait => Int(wait)))
  expect in_steps == at_once
}

// Four rounds have closed, of 12 to 96 stitches. The fifth has just begun, with 20 m to spare.
fn bench_in_fifth_round() -> Bench {
  var bench = Bench(:brain, kit_with([:shrimp]))
  bench.receive_yarn(5220)
  bench.pass_time(65_001)
  expect bench.piece.edge() == 96 and bench.stage is :working(_) and bench.yarn == 2000
  bench
}

test "a piece that wouldn't earn a pearl can't be finished" {
  var bench = Bench(:brain, kit_with([:shrimp]))
  bench.tap()
  bench.finish()
  bench.unravel_and_finish(1)
  expect not bench.is_finishing and bench.stage is :working(_)
}

test "finishing lets the round close and pay, and then works the edging" {
  var bench = bench_in_fifth_round()
  bench.receive_yarn(3760)
  bench.finish()
  expect bench.next_quote().kind == :edging and bench.next_quote().yarn() == 5760
  bench.pass_time(63_999 + 1000 + 191_999)
  expect bench.stage.is_working_on(:edging) and bench.buttons == 7 + 18 + 42 + 96 + 216
  bench.pass_time(50_000)
  expect bench.stage is :finished and bench.piece.edge() == 192 and bench.elapsed_ms == 322_000
}

test "unraveling gives back the round's yarn, and the edging goes around the smaller edge" {
  var bench = bench_in_fifth_round()
  bench.unravel_and_finish(5)
  bench.unravel_and_finish(5)
  expect bench.yarn == 3920 and bench.next_quote().yarn() == 2880
}

test "the player can change their mind at any time before the edging closes" {
  var bench = bench_in_fifth_round()
  bench.finish()
  bench.keep_growing()
  expect bench.stage.is_working_on(:ruffle) and bench.next_quote().kind == :ruffle

  bench.unravel_and_finish(5)
  bench.pass_time(10_000)
  expect bench.stage.is_working_on(:edging)
  bench.keep_growing()
  expect bench.stage.is_working_on(:edging)
  bench.unravel_and_keep_growing()
  expect bench.stage == :between(1000) and bench.yarn == 3920 and bench.next_quote().kind == :ruffle
}
