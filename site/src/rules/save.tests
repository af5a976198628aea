import json
import ./forecast { Forecast }
import ./game { Move }
import ./pattern { Pattern }
import ./plan { Plan }
import ./samples {
  five_pieces, forecast_of, mixed_reef, planned, play_a_second, reef_of, reef_of_each, straight_on,
}

test "any game reads back as it was saved" (pattern: Pattern, moves: List<(Move, u16)>) {
  var save = Save { game: Game(), played_until: Moment.from_ms(0) }
  save.game.play(:cast_on(pattern))
  for (move, wait) in moves {
    save.game.play(move)
    save.catch_up(save.played_until + Duration.from_ms(wait))
  }

  expect read(json.encode(save)) == save
}

fn expect_to_read_back(game: Game) {
  save = Save { game, played_until: Moment.epoch() }
  expect read(json.encode(save)) == save
}

test "the richest game reads back at each step, until its piece has filled the sea and the reef" {
  var game = planned(reef_of_each(5_000_000), none, pattern: each(Pattern.all))
  while game.bench is not none {
    play_a_second(edit game)
    expect_to_read_back(game)
  }
}

test "the slowest game reads back too, over thousands of years" {
  var game = Game()
  game.play(:cast_on(each(Pattern.all)))
  var wait_ms = 1000
  while game.bench is not none {
    game.play(:tap)
    game.pass_time(wait_ms)
    expect_to_read_back(game)
    wait_ms = min(2 * wait_ms, 10_000_000_000_000)
  }
}

test "a plan reads back at each step, whatever the player does meanwhile" (
  moves: List<(Move, u16)>,
  works_straight_on: Bool,
) {
  var game = planned(mixed_reef(), Plan { ..five_pieces, last_round: 6, works_straight_on })
  for (move, wait) in moves {
    game.play(move)
    game.pass_time(wait)
    expect_to_read_back(game)
  }
}

test "a save with a plan that couldn't have been set is refused" {
  (honest, edited) = each(
    (`"last_round":8`, `"last_round":5`),
    (`"last_round":8`, `"last_round":60`),
    (`"pieces":1`, `"pieces":0`),
    (`"pieces":1`, `"pieces":2`),
    (`"otter_shops":false`, `"otter_shops":true`),
  )
  game = planned(reef_of([(:brain, 15)]), Plan { last_round: 8 })
  text = json.encode(Save { game, played_until: Moment.epoch() })
  expect read(text) is not none and read(text.replace(honest, edited)) is none
}

test "a save from before there were plans opens with none" {
  text = `{"game":{"reef":{"corals":[]},"bench":{"piece":{"pattern":"brain","rounds":[{"stitches":6,"increases":0},{"stitches":12,"increases":6}],"total_stitches":18},"kit":{"hook":"driftwood","fiber":"cotton","helpers":[],"has_otter":false,"bonuses":{"speed":0,"pay":0,"helper_speed":0,"tap":0,"helper_bargain":0,"tool_bargain":0,"top_shelf":0}},"stage":{"working":{"quote":{"kind":"ruffle","number":2,"round":{"stitches":24,"increases":12},"pay":18},"work_done":10000}},"is_finishing":false,"buttons":7,"last_pay":7,"yarn":140,"yarn_received":500,"combed":0,"elapsed_ms":7500},"colorway":"coral"},"played_until":"1970-01-01T00:00:07.500Z"}`
  save = read(text) else panic("the save was refused")
  expect save.game.bench is some(bench) and bench.plan is none and bench.piece.edge() == 12
}

test "a plan from before the helpers could work straight on keeps its rests" {
  text = `{"game":{"reef":{"corals":[{"pattern":"brain","colorway":"coral","round_count":8,"stitches":900,"pearls":20,"elapsed_ms":60000},{"pattern":"cauliflower","colorway":"coral","round_count":8,"stitches":900,"pearls":20,"elapsed_ms":60000},{"pattern":"lettuce","colorway":"coral","round_count":8,"stitches":900,"pearls":20,"elapsed_ms":60000},{"pattern":"carnation","colorway":"coral","round_count":8,"stitches":900,"pearls":20,"elapsed_ms":60000},{"pattern":"trumpet","colorway":"coral","round_count":8,"stitches":900,"pearls":20,"elapsed_ms":60000}]},"bench":{"piece":{"pattern":"cauliflower","rounds":[{"stitches":6,"increases":0}],"total_stitches":6},"kit":{"hook":"driftwood","fiber":"cotton","helpers":[["shrimp",1]],"has_otter":true,"bonuses":{"speed":100,"pay":22,"helper_speed":22,"tap":22,"helper_bargain":22,"tool_bargain":22,"top_shelf":2}},"stage":{"between":1000},"is_finishing":false,"buttons":0,"last_pay":0,"yarn":500,"yarn_received":500,"combed":0,"elapsed_ms":0,"plan":{"last_round":25,"pieces":5,"otter_shops":true}},"colorway":"coral"},"played_until":"1970-01-01T00:00:00.000Z"}`
  save = read(text) else panic("the save was refused")
  expect save.game.bench?.plan == Plan { ..five_pieces, works_straight_on: false }
  expect forecast_of(save.game) == Forecast { pearls: 360, ms: 1_428_113 }
}

test "the helpers work straight on while the page is closed" {
  game = planned(mixed_reef(), Plan { ..straight_on, pieces: 2 })
  text = json.encode(Save { game, played_until: Moment.epoch() })
  var save = read(text) else panic("the save was refused")
  save.catch_up(Moment.epoch() + 1h)
  expect save.game.bench is none and save.game.reef.pearls() == 106
  expect save.game.reef.corals[5..].map(it => it.elapsed_ms) == [137_773, 135_702]
}

test "a clock that's put back neither undoes work nor holds it up" {
  var save = Save { game: Game(), played_until: Moment.from_ms(1_000_000) }
  save.game.play(:cast_on(:brain))
  save.catch_up(Moment.from_ms(1_002_000))
  save.catch_up(Moment.from_ms(0))
  save.catch_up(Moment.from_ms(500))
  expect save.game.bench?.elapsed_ms == 2500
}

test "parts of a millisecond add up" {
  var save = Save { game: Game(), played_until: Moment.from_ms(0) }
  save.game.play(:cast_on(:brain))
  for _ in 0..10 { save.catch_up(save.played_until + 1.5ms) }
  expect save.game.bench?.elapsed_ms == 15
}
