// Amounts of every size, with those on either side of each place where the wording changes.
fn amounts(boundaries: [Int]) -> List<Int> {
  var found = boundaries.flat_map(boundary => [boundary - 1, boundary, boundary + 1]), amount = 0
  while amount < 1_000_000_000_000_000 {
    found.push(amount)
    amount += amount / 50 + 1
  }

  found
}

// What a reader takes a figure such as "1,234.5" or "2.50M" to mean, in hundredths.
fn hundredths_in(figure: Str) -> Int {
  for (letter, size) in [("M", 1_000_000), ("B", 1_000_000_000), ("T", 1_000_000_000_000)] {
    if figure.strip_suffix(letter) is some(digits) { return hundredths_in(digits) * size }
  }

  plain = figure.replace(",", "")
  (whole, fraction) = plain.cut('.')
  "{whole}{(fraction else "").pad_end(2, fill: '0')}".to_int() else panic("{figure} isn't a number")
}

// The whole of a text such as "1 h 2 min", given the size of each unit.
fn amount_in(text: Str, units: [(Str, Int)]) -> Int {
  text.split(' ').list().chunks(2).list().sum(pair => {
    (_, size) = units.first_where(((name, _)) => name == pair[1]) else panic("{text} has no unit")
    hundredths_in(pair[0]) * size / 100
  })
}

// The page tests read figures with these too.
pub fn count_in(figure: Str) -> Int { hundredths_in(figure) / 100 }

pub fn centimeters_in(text: Str) -> Int { amount_in(text, [("m", 100), ("km", 100_000)]) }

const minute = 60_000
const hour = 60 * minute
const day = 24 * hour

pub fn ms_in(text: Str) -> Int {
  amount_in(text, [("s", 1000), ("min", minute), ("h", hour), ("days", day), ("years", 365 * day)])
}

test "a time is never understated, and is less than one of its smallest unit too long" {
  for ms in amounts([10_000, minute, hour, 48 * hour - minute, 48 * hour, 999 * day]) {
    slack = match ms {
      _ if ms < 10_000 => 100
      _ if ms < hour => 1000
      _ if ms <= 48 * hour - minute => minute
      _ if ms <= 999 * day => day
      else => 365 * day
    }

    expect ms <= ms_in(time(ms)) < ms + slack
  }
}

test "a length of yarn is rounded down, by less than one part in a hundred" {
  for stitches in amounts([1000, 100_000, 1_000_000, 10_000_000_000]) {
    shown = centimeters_in(length(10 * stitches))
    expect shown <= 10 * stitches <= shown + shown / 100
  }
}

test "a count is exact up to a million, and then rounded down by less than one part in a hundred" {
  for number in amounts([1_000_000, 1_000_000_000, 1_000_000_000_000]) {
    shown = count_in(count(number))
    expect shown <= number <= if number < 1_000_000 { shown } else { shown + shown / 100 }
  }
}

test "a length that's needed is the least that can be written and is enough" {
  for stitches in amounts([1000, 100_000, 1_000_000, 10_000_000_000]) {
    shown = centimeters_in(length_needed(10 * stitches))
    expect shown >= 10 * stitches
    if shown > 0 { expect centimeters_in(length(shown - 10)) < 10 * stitches }
  }
}

test "a price is the least count that can be written and is enough" {
  for buttons in amounts([1_000_000, 1_000_000_000, 1_000_000_000_000]) {
    shown = count_in(price(buttons))
    expect shown >= buttons
    if shown > 0 { expect count_in(count(shown - 1)) < buttons }
  }
}
