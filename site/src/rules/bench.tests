fn new_bench() -> Bench { Bench(:cauliflower, Kit {}) }

fn work_a_round(edit bench: Bench) {
  ms = bench.next_quote().ms(bench.kit)
  bench.tap()
  bench.pass_time(ms)
}

test "a round takes the yarn and the time that were quoted, and pays only as it closes" {
  var bench = new_bench()
  bench.tap()
  expect bench.yarn == 410
  bench.pass_time(4499)
  expect bench.buttons == 0 and bench.piece.edge() == 6
  bench.pass_time(1)
  expect bench.buttons == 4 and bench.piece.edge() == 9 and bench.stage is :between
}

test "a tap is worth a stitch and a little more" {
  var bench = new_bench()
  for _ in 0..5 { bench.tap() }
  expect bench.stage is :working(underway)
    and underway.stitches_done() == 5
    and underway.ms_left(bench.kit) == 1900
}

test "the next round is quoted while this one is underway" {
  var bench = new_bench()
  bench.tap()
  expect bench.next_quote().number == 2 and bench.next_quote().round.stitches == 13
}

test "a round can't begin until its yarn has been bought" {
  var bench = new_bench()
  for _ in 0..3 { work_a_round(edit bench) }
  expect bench.yarn == 80 and bench.shortfall() == 220 and bench.buttons == 4 + 8 + 12
  bench.tap()
  expect bench.stage is :between
  expect not bench.buy_yarn(13) and not bench.buy_yarn(0) and not bench.buy_yarn(-1)
  expect bench.buy_yarn(3) and bench.buttons == 18
  bench.tap()
  expect bench.stage is :working(_) and bench.yarn == 80
}

test "something bought halfway speeds up the rest of the round" {
  var bench = new_bench()
  expect not bench.buy(:helper(:shrimp))
  for _ in 0..2 { work_a_round(edit bench) }
  bench.tap()
  bench.pass_time(4000)
  expect bench.buy(:helper(:shrimp)) and bench.buttons == 2
  expect bench.stage is :working(underway) and underway.ms_left(bench.kit) == 4000
}
