import json
import test_tabs { css, open_tab, role, wait }
import ./helpers { as_saved, card, cast_on, open_saved, open_stored, purse, saved_in }
import ./rules/kit { Bonuses, Kit }
import ./rules/pattern { Pattern }
import ./rules/piece { Piece }
import ./rules/reef { Reef }
import ./rules/samples { game_of, game_with, kit_with, reef_of, reef_of_each, wide_bench }
import ./views/painting { Painting, Unpainted }
import ./words

with test_tabs, Painting = Unpainted {}

test "a reload in the middle of a round loses nothing" {
  tab = cast_on("Brain coral")
  tab.click("Begin round 1")
  wait(2100ms)
  tab.reload()
  expect tab.is_visible("4 of 12 stitches") and purse(tab) == ["0", "3.8 m", "2"]
}

test "helpers keep going while the page is closed" {
  tab = open_saved(game_with(:brain, kit: kit_with([:shrimp], has_otter: true)))
  wait(5500ms)
  tab.close()

  // At three stitches a second with pauses, round 5 closes at 129 s and round 6 at 258 s.
  wait(195s)
  later = open_tab("/")
  expect later.is_visible("4 rounds closed while you were away.")
  expect later.is_visible("211 of 384 stitches")
  later.reload()
  expect not later.is_visible("4 rounds closed while you were away.")
}

test "an absence counts in full, however long it is" {
  hours = each(1, 25, 3 * 24, 20 * 24, 30 * 24, 400 * 24)
  tab = open_saved(game_with(:brain, kit: kit_with([:shrimp], has_otter: true)))
  tab.close()
  wait(1h * hours)
  later = open_tab("/")

  // Round n has 6 * 2^n stitches, so it takes 2^(n + 1) seconds, after a pause of one.
  var round = 1, seconds = 3600 * hours - 1
  while seconds >= 2 << round {
    seconds -= (2 << round) + 1
    round += 1
  }

  expect later.is_visible("{round - 1} rounds closed while you were away.")
  expect card(later, "this-round")[1]
    == "{words.count(3 * seconds)} of {words.count(6 << round)} stitches"
}

test "a piece that's finished while the page is closed reaches the reef once, as it was offered" {
  first = open_saved(game_of(Reef {}, wide_bench(:brain, kit_with([:shrimp]), 98_304)))

  // 196,602 stitches earn 58 - 4 pearls, and the edging takes 98,304 seconds after a pause of one.
  expect card(first, "finishing")[0] == "Finish for 54 pearls"
  first.click("Finish now")
  first.close()
  wait(72h)
  tabs = [open_tab("/"), open_tab("/")]
  wait(1s)
  for tab in tabs {
    expect tab.is_visible("54 pearls for 196,602 stitches, in 27 h 19 min.")
    expect tab.texts(css("tbody tr")) == ["1. Brain 196,602 27 h 19 min 54"]
  }
}

test "a move is made on the newest save, even by a tab that hasn't heard of it" {
  tab = open_saved(game_with(:brain, buttons: 40))
  var elsewhere = saved_in(tab)
  elsewhere.game.play(:buy(:next_hook))
  tab.store(:local, "ruffle", json.encode(elsewhere), is_heard: false)
  tab.click(css(".ware", showing: "Shrimp"))
  expect purse(tab) == ["0", "5 m", "4.5"]
}

test "a move in the middle of a round comes after the work that has been done" {
  tab = open_saved(game_with(:brain, buttons: 30))
  tab.click("Begin round 1")
  wait(3s)
  tab.click(css(".ware", showing: "Bamboo hook"))
  expect card(tab, "this-round")[..2] == ["Round 1 2 s left", "6 of 12 stitches"]
}

test "two tabs play one game, and a round pays only once" {
  first = cast_on("Brain coral")
  second = open_tab("/")
  first.click("Begin round 1")
  second.click("Stitch")
  first.click("Stitch")
  expect first.is_visible("2 of 12 stitches") and second.is_visible("2 of 12 stitches")
  wait(10s)
  expect purse(first) == ["7", "3.8 m", "2"] and purse(second) == purse(first)
}

test "a save that breaks the rules is set aside, and the player is told" {
  tab = cast_on("Brain coral")
  text = tab.stored(:local, "ruffle") else panic("nothing was saved")
  tab.store(:local, "ruffle", text.replace(`"stitches":6`, `"stitches":7`), is_heard: false)
  tab.reload()
  expect tab.is_visible("Your saved game couldn't be read, so this is a new one.")
  expect tab.is_visible("Cast on six stitches")
}

test "a save with bonuses that no reef gives is set aside" {
  bonuses = each(
    Bonuses { top_shelf: -1 },
    Bonuses { speed: 282_450, helper_speed: 999_999, tap: 1_000_000 },
  )
  tab = open_saved(game_with(:brain, kit: Kit { bonuses }))
  expect tab.is_visible("Your saved game couldn't be read, so this is a new one.")
}

// A save from the middle of a round, beside two corals.
fn sample_save() -> Text {
  reef = reef_of([(:brain, 20), (:trumpet, 70)])
  var played = game_of(reef, wide_bench(:brain, reef.starting_kit(), 96, buttons: 40))
  played.pass_time(2000)
  as_saved(played)
}

test "a save with a number that no game reaches is set aside" {
  (field, honest, edited) = each(
    ("buttons", 40, Int.max_value()),
    ("elapsed_ms", 2000, Int.max_value()),
    ("pearls", 20, Int.max_value()),
    ("round_count", 8, 50),
  )
  tab = open_stored(sample_save().replace("\"{field}\":{honest}", "\"{field}\":{edited}"))
  expect tab.is_visible("Your saved game couldn't be read, so this is a new one.")
}

// Sets the number after one colon. With `is_paired`, the next moves as far, so that sums still
// agree.
fn with_number(text: Str, colon: Int, number: Int, is_paired: Bool) -> Text? {
  var parts = text.split(':').list().map(part => "{part}"), shift = 0
  for at in colon..colon + (if is_paired { 2 } else { 1 }) {
    part = copy (try parts.get(at))
    end = part.find_in(ascii_set(",}")) else part.size
    was = try part[..end].to_int()
    if at == colon { shift = try number.checked_sub(was) }
    parts[at] = "{try was.checked_add(shift)}{part[end..]}"
  }

  parts.join(":")
}

test "whatever number in a save is changed, it's either refused or can be played to the end" {
  set_time_limit(8m)
  number = each(-Int.max_value(), 50, 1 << 53, 1 << 59, Int.max_value() - 10_000, Int.max_value())
  colon = each(0..sample_save().split(':').list().size)
  text = with_number(sample_save(), colon, number, each(false, true)) else return
  loaded = read(text) else return

  // The canvas makes each coral again, in order to paint it.
  for coral in loaded.game.reef.corals { _ = Piece.grown(coral.pattern, coral.round_count) }
  tab = open_stored(text)
  for panel in ["Ahead", "Reef"] { tab.click(role(:tab, panel)) }
  tab.click("Finish after this")
  tab.close()
  wait(1h)
  later = open_tab("/")
  later.click("Cast on six stitches")
  expect later.is_visible("Next: round 1")
}

test "the richest reef's bonuses are read back" {
  reef = reef_of_each(5_000_000)
  tab = open_saved(game_with(:brain, kit: reef.starting_kit(), reef: reef))
  expect tab.is_visible("Next: round 1")
}

test "the game can still be played when nothing more can be saved" {
  tab = cast_on("Brain coral")
  tab.set_storage_full(true)
  tab.click("Begin round 1")
  wait(7s)
  tab.click("Begin round 2")
  expect purse(tab) == ["7", "1.4 m", "2"] and card(tab, "this-round")[1] == "0 of 24 stitches"
}

test "work isn't lost when the save turns out to be dated in the future" {
  tab = open_tab("/")
  var ahead = Save { game: game_with(:brain), played_until: Moment.from_ms(4_000_000_000_000) }
  ahead.game.play(:tap)
  tab.store(:local, "ruffle", json.encode(ahead))
  wait(3100ms)
  tab.click("Stitch")
  expect tab.is_visible("7 of 12 stitches")
}

test "a tab that finds the clock put back doesn't erase a coral that it hadn't heard of" {
  tab = open_saved(game_with(:brain))
  now = saved_in(tab).played_until
  tab.store(:local, "ruffle", json.encode(Save { game: game_with(:brain), played_until: now + 1h }))
  finished = game_of(reef_of([(:brain, 20)]), none)
  tab.store(
    :local,
    "ruffle",
    json.encode(Save { game: finished, played_until: now }),
    is_heard: false,
  )
  wait(1s)
  expect saved_in(tab).game == finished and tab.is_visible("Brain coral joins the reef")
}

type Happening =
  | stitch
  | time_passes(seconds: u8)
  | reload
  | coral_from_another_tab(is_heard: Bool, is_dated_ahead: Bool)

type Happenings = List<Happening> where it.size <= 10

test "whatever the clock does, and whatever this tab misses, no coral leaves the save" (
  happenings: Happenings,
) {
  set_time_limit(8m)

  // With an octopus, a round closes just after each second's pause.
  tab = open_saved(game_with(:trumpet, kit: kit_with([:octopus])))
  var finds = List<(Pattern, Int)>()
  for happening in happenings + [:time_passes(1)] {
    match happening {
      :stitch => tab.press("s")
      :time_passes(seconds) => wait(1s * Int(seconds % 3))
      :reload => tab.reload()
      :coral_from_another_tab(is_heard, is_dated_ahead) => {
        finds.push((:lettuce, 1))
        newest = saved_in(tab)
        elsewhere = Save {
          game: game_of(reef_of(finds), newest.game.bench),
          played_until: newest.played_until + if is_dated_ahead { 1h } else { 0s },
        }

        tab.store(:local, "ruffle", json.encode(elsewhere), is_heard: is_heard)
      }
    }

    expect saved_in(tab).game.reef == reef_of(finds)
  }
}
