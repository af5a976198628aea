import ../rules/samples { bench_of, game_with }

test "the picture follows a piece through its rounds and its edging" {
  var bench = bench_of(game_with(:brain, buttons: 1000))
  expect bench.buy_yarn(100)
  expect on_bench(bench, :kelp)
    == Subject { pattern: :brain, colorway: :kelp, edges: [6, 12], progress: Progress { row: 0.0 } }
  bench.tap()
  bench.pass_time(1500)
  expect on_bench(bench, :kelp).progress == Progress { row: 0.25 }

  for _ in 0..4 {
    bench.tap()
    bench.pass_time(60_000)
  }

  bench.finish()
  bench.tap()
  bench.pass_time(36_000)
  expect on_bench(bench, :kelp).edges == [6, 12, 24, 48, 96]
  expect on_bench(bench, :kelp).progress == Progress { row: 1.0, edging: 0.25 }
}
