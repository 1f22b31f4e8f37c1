import random
import ./samples { one_of }

test "a serial is a number, with or without a series before it" {
  expect parse("41200") == Serial { series: "", number: 41200 }
  expect parse(each("FJ40-41200", "fj40 041200", "FJ40/41200"))
    == Serial { series: "FJ40", number: 41200 }
  expect parse("A17") == Serial { series: "A", number: 17, unbroken: "A17" }
}

test "a serial that could be misread is refused" {
  expect parse(each("", "?", "41,200", "41 200", "-5", "4.12E+04", "24100001A", "É5")) is none
  expect parse("9223372036854775808") is none
}

test "a gap between the thousands doesn't make another series" {
  expect parse(each("FJ40-41 200", "FJ40 1 041 200")) is none
  expect parse_range("FJ40-41 200", "") fails :unreadable
  expect parse("FJ40 200") == Serial { series: "FJ40", number: 200 }
  expect parse(each("HZJ 75-200", "HZJ 75 000200")) == Serial { series: "HZJ 75", number: 200 }
}

test "a range includes both of its ends, and compares numbers and not text" {
  range = parse_range("90", "1000")
  expect range.fit(parse(each("90", "200", "1000"))) == :inside
  expect range.fit(parse(each("89", "1001", "9000"))) == :outside
  expect range.fit(none) == :unknown
}

test "a serial with a series can't be compared with one that has none" {
  expect parse_range("90", "1000").fit(parse("FJ40-200")) == :unknown
  expect parse_range("FJ40-90", "FJ40-1000").fit(parse(each("5", "200"))) == :unknown
}

test "a series that only shares letters or digits with a range's is outside it" {
  (one, other) = each(("FJ4", "FJ40"), ("F", "2F"), ("F", "FJ40"), ("HZJ 75", "HZJ 79"))
  expect parse_range("{one}-1", "").fit(parse("{other}-5")) == :outside
  expect parse_range("{other}-1", "").fit(parse("{one}-5")) == :outside
}

test "an empty end is open" {
  expect parse_range("FJ40-90", "").fit(parse("FJ40-999999")) == :inside
  expect parse_range("FJ40-90", "").fit(parse("FJ45-999999")) == :outside
  expect parse_range("", "90").fit(parse("0")) == :inside
  expect parse_range("", "").fit(parse(each("?", "7", "FJ40-7"))) == :inside
}

test "a range that makes no sense is refused" {
  expect parse_range("9", "8") fails :backward
  expect parse_range("FJ40-1", "900") fails :mixed_series
  expect parse_range("", "late") fails :unreadable
}

test "a range is described in words" {
  expect parse_range("fj40 01", "fj40 09").text() == "serials FJ40-1 to FJ40-9"
  expect parse_range("5", "").text() == "serials from 5"
  expect parse_range("", "5").text() == "serials up to 5"
}

test "a serial reads back as it's written" (text: Text) {
  if parse(text) is some(serial) { expect parse(serial.text()) == serial }
}

test "with its hyphen left out, a serial is never ruled out of its own series" (seed: u64) {
  var rng = random.new(seed)
  for _ in 0..20 {
    letters =
      List.filled_by(1 + rng.below(8), _ => one_of(edit rng, ["H", "z", "J", "2F"])).join("")
    series = letters + List.filled_by(1 + rng.below(9), _ => "{rng.below(10)}").join("")
    number = List.filled_by(1 + rng.below(9), _ => "{rng.below(10)}").join("")

    // It may be left out in the job, or in the table.
    serial = parse(series + number) else panic("letters and then digits are a serial")
    expect serial.may_be_in_longer(series.upper_ascii())
    expect parse_range(series + number, "").fit(parse("{series}-{number}")) == :unknown
  }
}
