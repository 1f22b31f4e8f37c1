import random { Rng }
import ./samples { one_of, refused_lines, table_mistakes, table_text }

test "a series is spelled one way" {
  other = each("FJ-40", "FJ 40", "FJ/40")
  expect table_mistakes(table_text(["A,B,,fj40 100", "C,D,,FJ40/7", "E,F,,,{other}-9"]))
    == ["4: an earlier row spells the series {other} as FJ40"]
}

// One end of a range, as the table's author meant it.
data End { series: Text, separator: Text, digits: Text }

fn any_end(edit rng: Rng) -> End {
  either_way: List<Text> = ["A", "AB", "F", "2F", "B-J", "HZJ", "HZJ1", "HZJ105"]
  separator = one_of(edit rng, ["", "", "", "-", " ", "/", " - "])
  others: List<Text> = if separator == "" {
    ["", "HZJ75", "HZJ80", "B-J42"]
  } else {
    ["HZJ 75", "H-ZJ/80", "BJ42"]
  }

  series = either_way + others
  digits = one_of(edit rng, ["0", "5", "05", "0512", "49999", "1050"])
  End { series: one_of(edit rng, series), separator, digits }
}

fn End.bare_series(self) -> Text { @series.replace(" ", "").replace("-", "").replace("/", "") }

fn End.runs_on_from(self, other: End) -> Bool {
  whole = @bare_series() + @digits
  @separator == ""
    and other.separator != ""
    and whole.strip_prefix(other.bare_series())?.to_u64() is not none
}

test "a series with and without a separator is refused, at just the rows without" (seed: u64) {
  var rng = random.new(seed)
  for _ in 0..20 {
    ends = List.filled_by(2 + rng.below(5), _ => any_end(edit rng))
    refused = refused_lines(ends.map(end => {
      written = end.series + end.separator + end.digits
      column = one_of(edit rng, [",", ",,"])
      "OLD,NEW,{column}{if rng.below(2) == 0 { written.lower_ascii() } else { written }}"
    }))

    var expected = List<Int>()
    for at, end in ends {
      is_written_both_ways = end.separator == ""
        and ends.any(other => other.series == end.series and other.separator != "")
      if is_written_both_ways { expect refused.has(at + 2) }
      if ends.any(other => end.runs_on_from(other)) { expected.push(at + 2) }
    }

    expect refused == expected
  }
}

test "a row that lacks a separator is reported once, and in order with the other mistakes" {
  expect refused_lines([each("A,B,,HZJ-1,HZJ9", "A,B,,HZJ1,HZJ-9", "A,B,,HZJ1-1,HZJ19")]) == [2]

  // The only separator is in a row that has a mistake of its own.
  expect refused_lines(["A,B,,HZJ1,HZJ9", "A,0 x B,,HZJ-1", "A,0 x B,,HZJ1", "A,B,,HZJ2"])
    == [2, 3, 4, 5]
}

test "a serial that adds no digits to a series doesn't lack its separator" {
  expect refused_lines(["A,B,,FJ40-1", "C,D,,{each("FJ40", "FJ4", "FJ40A1", "401")}"]).is_empty()
}

test "a row that can't be read doesn't decide how its series is spelled" {
  expect refused_lines(["A,0 x B,,FJ-40-1", "C,D,,FJ40-1"]) == [2]
}

test "a row with both slips is reported for its spelling" {
  expect table_mistakes(table_text(["A,B,,BJ-1", "C,D,,B-J42"]))
    == ["3: an earlier row spells the series B-J as BJ"]
}
