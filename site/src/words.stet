// How amounts are written on the page. What the player has or gets is rounded down, and what they
// have to give is rounded up, so whoever seems to have enough does.

const large_units: List<(Int, Text)> = [
  (1_000_000_000_000, "T"), (1_000_000_000, "B"), (1_000_000, "M"),
]

// From a million up, this has two decimals and a letter. It never rounds up.
pub fn count(number: Int) -> Text {
  (unit, letter) =
    large_units.first_where(((size, _)) => number >= size) else return number.with_commas()
  "{(number / unit).with_commas()}.{(number % unit / (unit / 100)).zero_pad(2)}{letter}"
}

pub fn price(buttons: Int) -> Text { count(rounded_up(buttons, last_place(buttons))) }

// What the last digit of a count stands for.
fn last_place(number: Int) -> Int {
  (unit, _) = large_units.first_where(((size, _)) => number >= size) else return 1
  unit / 100
}

fn rounded_up(number: Int, step: Int) -> Int { number.ceil_div(step) * step }

pub fn counted(number: Int, noun: Str) -> Text {
  if number == 1 { "1 {noun}" } else { "{count(number)} {noun}s" }
}

pub fn capitalized(name: Str) -> Text { name[..1].upper_ascii() + name[1..] }

pub fn tenths(number: Int) -> Text {
  if number >= 1000 or number % 10 == 0 {
    count(number / 10)
  } else {
    "{number / 10}.{number % 10}"
  }
}

pub fn length(centimeters: Int) -> Text {
  if centimeters < 1_000_000 {
    "{tenths(centimeters / 10)} m"
  } else {
    "{tenths(centimeters / 10_000)} km"
  }
}

pub fn length_needed(centimeters: Int) -> Text {
  step = match centimeters {
    _ if centimeters < 10_000 => 10
    _ if centimeters < 1_000_000 => 100
    _ if centimeters < 10_000_000 => 10_000
    else => 100_000 * last_place(centimeters / 100_000)
  }

  length(rounded_up(centimeters, step))
}

// This rounds up, so that nothing takes longer than the page said it would.
pub fn time(ms: Int) -> Text {
  if ms < 10_000 { return "{tenths(ms.ceil_div(100))} s" }
  seconds = ms.ceil_div(1000)
  if seconds < 60 { return "{seconds} s" }
  if seconds < 3600 { return two_units(seconds / 60, "min", seconds % 60, "s") }
  minutes = seconds.ceil_div(60)
  if minutes < 48 * 60 { return two_units(minutes / 60, "h", minutes % 60, "min") }
  days = minutes.ceil_div(24 * 60)
  if days < 1000 { "{days} days" } else { "{count(days.ceil_div(365))} years" }
}

fn two_units(large: Int, large_unit: Str, small: Int, small_unit: Str) -> Text {
  if small == 0 { "{large} {large_unit}" } else { "{large} {large_unit} {small} {small_unit}" }
}

expect [0, 999_999, 1_000_000, 1_059_999, 2_500_000_000].map(number => count(number))
  == ["0", "999,999", "1.00M", "1.05M", "2.50B"]

expect counted(1, "pearl") == "1 pearl" and counted(1200, "pearl") == "1,200 pearls"

expect [0, 90, 500, 9990, 123_450, 1_234_500].map(centimeters => length(centimeters))
  == ["0 m", "0.9 m", "5 m", "99.9 m", "1,234 m", "12.3 km"]

expect [1, 4500, 9999, 59_001, 61_000, 3_599_001, 3_660_001].map(ms => time(ms))
  == ["0.1 s", "4.5 s", "10 s", "1 min", "1 min 1 s", "1 h", "1 h 2 min"]

expect time(49 * 3_600_000) == "3 days" and time(3650 * 86_400_000) == "10 years"
