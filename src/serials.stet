// Vehicles' serial numbers, and the ranges of them that a replacement is meant for.

// FJ40-041200 is number 41200 in the series "FJ40". A plain number's series is "".
pub data Serial {
  series: Text,
  number: Int,

  // The whole serial, if no separator shows where its series ends.
  unbroken: Text? = none,
}

// HJ4712345 is read as an HJ, but may be an HJ47.
pub fn Serial.may_be_in_longer(self, series: Str) -> Bool {
  // The series may end anywhere after the last letter, however many digits it has.
  claim result
    == (@unbroken is some(whole)
      and any end in @series.size + 1..=whole.size { whole.bytes[..end] == series.bytes })

  series.size > @series.size and @unbroken is some(whole) and whole.starts_with(series)
}

// Both ends are included, and an end that's none is open.
pub type Range = every_vehicle | within(series: Text, first: Int?, last: Int?)

pub type Fit = inside | outside | unknown

pub table RangeProblem | message: Str {
  unreadable           | "a serial number should look like 41200 or FJ40-41200"
  mixed_series         | "first_serial and last_serial are in different series"
  backward             | "first_serial is after last_serial"
}

const separators = ascii_set("-/ ")
const digits = ascii_set("0123456789")

// Whether a serial ends as FJ40-41 200 does, with what may be a space between its thousands.
fn has_thousands_gap(text: Str) -> Bool {
  if text.get(text.size - 4) != ' ' { return false }

  [.., thousands, units] = text.split_in(separators).list() else return false
  units.size == 3 and 1 <= thousands.size <= 3 and (thousands + units).bytes.all(b => b.is_digit())
}

pub fn parse(text: Str) -> Serial? {
  if not text.bytes.all(b => b.is_letter() or b.is_digit() or separators.has(b)) { return none }

  start = if text.bytes.find_last_where(b => not b.is_digit()) is some(at) { at + 1 } else { 0 }
  prefix = text[..start]

  // Without this, "41 200" would be read as number 200 in the series "41".
  if not prefix.is_empty() and not prefix.bytes.any(b => b.is_letter()) { return none }

  if has_thousands_gap(text) { return none }

  number = try text[start..].parse_digits(10)
  is_unbroken = prefix.bytes.last() is some(byte) and byte.is_letter()
  Serial {
    series: prefix.trim_chars(separators).upper_ascii(),
    number,
    unbroken: if is_unbroken { text.upper_ascii() } else { none },
  }
}

// FJ40, FJ-40 and FJ 40 all give FJ40.
pub fn without_separators(series: Str) -> Text {
  var joined = ""
  for word in series.split_in(separators) { joined.add(word) }
  joined
}

fn is_between_words(series: Str, at: Int) -> Bool {
  byte = series.get(at) else return true
  separators.has(byte)
}

// FJ is part of FJ40, and is what FJ40041200 is read as. FJ40 is part of FJ40-4O and of FROM FJ40.
fn is_part_of(short: Str, long: Str) -> Bool {
  if short.size >= long.size { return false }

  for at in 0..=long.size - short.size {
    is_whole = is_between_words(long, at - 1) and is_between_words(long, at + short.size)
    if is_whole and long.bytes[at..].starts_with(short) { return true }
  }

  long.trim_end_chars(digits) == short
}

// Whether two series may be the same one, written in two ways. A plain 41200 may be FJ40-41200 with
// its series left off, or another vehicle altogether.
fn could_be_confused(series: Str, other: Str) -> Bool {
  claim if series == other { not result }
  claim if series.is_empty() != other.is_empty() { result }

  if series == other { return false }

  series.is_empty() or other.is_empty() or is_part_of(series, other) or is_part_of(other, series)
}

fn parse_end(text: Str) -> Serial? {
  if text.is_empty() { return none }
  serial = parse(text) else fail RangeProblem.unreadable
  serial
}

// Reads a range from its two ends. An empty end is open.
pub fn parse_range(first_text: Str, last_text: Str) -> Range {
  first = parse_end(first_text)
  last = parse_end(last_text)
  if first is some(low) and last is some(high) {
    if low.series != high.series { fail RangeProblem.mixed_series }
    if low.number > high.number { fail RangeProblem.backward }
  }

  either = first else last else return :every_vehicle
  :within(either.series, first?.number, last?.number)
}

// The spec's "within its stated serial range". A vehicle whose serial is none could be any vehicle.
pub spec fn is_within(serial: Serial?, range: Range) -> Bool {
  :within(series, first, last) = range else return true
  vehicle = serial else return false
  vehicle.series == series
    and (if first is some(low) { low <= vehicle.number } else { true })
    and (if last is some(high) { vehicle.number <= high } else { true })
}

// Whether a serial shows that a range is for other vehicles. It has to be written as the range is.
pub spec fn is_outside(serial: Serial, range: Range) -> Bool {
  :within(series, _, _) = range else return false
  not could_be_confused(serial.series, series) and not is_within(serial, range)
}

pub fn Range.fit(self, serial: Serial?) -> Fit {
  claim (result == :inside) == is_within(serial, self)
  claim (result == :outside) == (serial is some(given) and is_outside(given, self))

  // A replacement is only ruled out by a serial that's known, and is written the way its range is.
  claim (result == :unknown)
    == (self is :within(stated, _, _)
      and not (serial is some(given) and not could_be_confused(given.series, stated)))

  :within(series, first, last) = self else return :inside
  vehicle = serial else return :unknown
  if could_be_confused(vehicle.series, series) { return :unknown }

  is_early = first is some(low) and vehicle.number < low
  is_late = last is some(high) and vehicle.number > high
  if vehicle.series != series or is_early or is_late { :outside } else { :inside }
}

fn write(series: Str, number: Int) -> Text {
  if series.is_empty() { "{number}" } else { "{series}-{number}" }
}

pub Serial is Shown {
  fn text(self) -> Text { @unbroken else write(@series, @number) }
}

pub Range is Shown {
  fn text(self) -> Text {
    :within(series, first, last) = self else return "all serials"
    match (first, last) {
      (some(low), some(high)) => "serials {write(series, low)} to {write(series, high)}"
      (some(low), none) => "serials from {write(series, low)}"
      (none, some(high)) => "serials up to {write(series, high)}"
      (none, none) => "all {series} serials"
    }
  }
}
