import ./lines { Splitter }

fn relabel(lines: [Text]) -> Relabelled {
  var reader = Reader.new(Map.of_pairs([("OLD", "NEW"), ("OLDER", "NEW")]))
  for line in lines { reader.add_line(line) }
  reader.finish()
}

fn shelf_of(lines: [Text]) -> Shelf { relabel(lines).shelf }

fn mistakes_in(lines: [Text]) -> List<Text> {
  _ = shelf_of(lines) catch e { return e.mistakes.map(it => "{it.line}: {it.message}") }
  []
}

test "lines for the same number add up, and a count may be 0" {
  shelf =
    shelf_of(["# shed", "a-1", "", "\u{feff}2\u{a0}x A-1  # bin 4", "0 x B", "3x c#1", "JOB-1"])
  expect shelf.counts.map((part, count) => "{count} x {part}")
    == ["3 x A-1", "0 x B", "3 x C#1", "1 x JOB-1"]
}

test "every line that's refused is reported, with its number and its reason" {
  expect mistakes_in(["A", "", "Job: Ute", "A, B", "\u{200b}serial 5", "-1 x A", "job # Ute"]) == [
    "3: a shelf list can't have a job line",
    "4: a part number should be plain ASCII, with no plus, comma or semicolon",
    "5: a shelf list can't have a serial line",
    "6: a count should be a whole number from 0 to 2^63 - 1, as in 2 x AB-123",
    "7: a shelf list can't have a job line",
  ]
}

test "a count may reach 2^63 - 1, on one line or several, but not pass it" {
  most = Int.max_value()
  expect shelf_of(["{most - 1} x A", "A", "0 x A"]).count("A") == most
  expect mistakes_in(["{most} x A", "{most} x B", "a", "9223372036854775808 x C"]) == [
    "3: the lines for A add up to more than 2^63 - 1",
    "4: a count should be a whole number from 0 to 2^63 - 1, as in 2 x AB-123",
  ]
}

test "a list is written by part number, with each number's first description" {
  lines: List<Text> = ["B #", "0 x b #bin  #4 ", "B # glovebox", "0 x C # gone", "A#1"]
  expect shelf_of(lines).list_text() == "1 x A#1\n2 x B  # bin  #4\n"
}

test "an old number's lines count as its new one's, and its label has them all" {
  stock = relabel(["2 x OLD", "NEW", "0 x OLDER", "A", "3 x old", "0 x OLD"])
  expect stock.shelf.list_text() == "1 x A\n6 x NEW\n"
  expect stock.labels == Map.of_pairs([("OLD", Label { new_number: "NEW", count: 5 })])
}

test "the first description counts, whichever number its line has" {
  first = each("OLD", "0 x OLD", "NEW")
  expect shelf_of(["OLDER", "{first} # bin 4", "NEW # glovebox", "OLDER # shed"]).descriptions
    == Map.of_pairs([("NEW", "bin 4")])
}

test "old and new numbers share the limit of 2^63 - 1" {
  most = Int.max_value()
  expect shelf_of(["{most - 1} x OLD", "OLDER"]).count("NEW") == most
  expect mistakes_in(["{most} x OLD", "0 x OLDER", each("OLD", "OLDER", "NEW")])
    == ["3: the lines for NEW add up to more than 2^63 - 1"]
}

test "a number that looks like a keyword or a count reads back as it was" {
  line = each("1 x JOB 1", "1 x SERIAL", "1 x 2 X 4", "1 x 2X 4", "1 x X")
  expect shelf_of([line]).list_text() == "{line}\n"
}

test "any bytes can be read as a shelf line" (bytes: List<u8>) {
  var reader = Reader.new(Map())
  reader.add_line(concat([each("", "job", "0 x ", "A #"), bytes]))
}

fn shelf_in(list: [u8]) -> Shelf {
  var reader = Reader.new(Map()), splitter = Splitter.new()
  splitter.add(list, line => reader.add_line(line))
  splitter.finish(line => reader.add_line(line))
  reader.finish().shelf
}

test "whatever list is accepted, the one that's written reads back the same" (bytes: List<u8>) {
  first = shelf_in(concat([each("", "2 x ", "2 x A #"), bytes])) catch _ { return }
  second = shelf_in(first.list_text())
  expect second.counts.size == first.counts.count((_, count) => count > 0)
  for part, count in second.counts {
    expect count == first.count(part)
    expect second.descriptions.get(part) == first.descriptions.get(part)
  }
}
