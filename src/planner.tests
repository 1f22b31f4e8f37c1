import ./mistakes { BadFile }
import ./samples { catalog_of, job_of }

// Sums up a plan, as in "2 B; A: dead_end at X". The parts in `sold` come in packs of one.
fn outcome(rows: [Text], sold: Str, lines: [Text]) -> Text {
  listings = sold.words().map(part => "{part},,,,,1")
  supplier = catalog_of(rows + listings)
  made = plan(supplier, job_of(lines))
  orders = made.orders.sorted_by(order => order.part[..]).map(order => "{order.need} {order.part}")
  flags = made.flags.map(flag => {
    "{flag.request.item.part}: {flag.doubt.reason.name} at {flag.stopped_at}"
  })

  (orders + flags.sorted()).join("; ")
}

test "a chain is followed to its end, even past a number that's on sale" {
  expect outcome(["B,C", "A,B"], "B C", ["2 x A", "C"]) == "3 C"
}

test "one part becomes several, and their quantities multiply" {
  expect outcome(["A,2 x B + C", "B,3 x D"], "C D", ["2 x A"]) == "2 C; 12 D"
}

test "a companion comes with each use, from any step, and is itself replaced" {
  expect outcome(["A,B,2 x ADP", "B,C", "ADP,ADP2"], "C ADP2", ["3 x A", "ADP"]) == "7 ADP2; 3 C"
}

test "the serial chooses the replacement" {
  rows: List<Text> = ["A,EARLY,,100,199", "A,LATE,,200,299"]
  expect outcome(rows, "EARLY LATE", [each("serial 100", "serial 199"), "A"]) == "1 EARLY"
  expect outcome(rows, "EARLY LATE", [each("serial 200", "serial 299"), "A"]) == "1 LATE"
  expect outcome(rows, "EARLY LATE", [each("serial 99", "serial 300"), "A"])
    == "A: out_of_range at A"
}

test "a part that's on sale stays as it is outside its replacement's range" {
  expect outcome(["A,B,,100"], "A B", ["serial 99", "A"]) == "1 A"
  expect outcome(["A,B,,FJ40-1", "C,B,,FJ45-1"], "A B", ["serial FJ45-9", "A"]) == "1 A"
}

test "with no serial that the table can place, only what suits every vehicle is ordered" {
  serial = each("job No serial", "serial ?", "serial 500", "serial FJ40500")
  expect outcome(["A,B,,FJ40-100", "C,D"], "A B D", [serial, "A", "C"])
    == "1 D; A: needs_serial at A"
}

test "a serial that has lost its series is flagged, even if the table has plain serials too" {
  expect outcome(["A,B,,FJ40-100", "C,D,,100"], "A B D", ["serial 500", "A", "C"])
    == "1 D; A: needs_serial at A"
}

test "rows that overlap are used if they agree, and flagged if they don't" {
  expect outcome(["A,B,,1,60", "A,B,,40"], "B", ["serial 50", "A"]) == "1 B"
  other = each("A,C,,40", "A,2 x B", "A,B,C", "A,B,,,,,yes")
  expect outcome(["A,B,,1,60", other], "A B C", ["serial 50", "A"]) == "A: disagreement at A"
}

test "a row that the table is unsure of is never used" {
  expect outcome(["A,B", "B,C,,,,,yes"], "B C", ["A"]) == "A: unsure at B"
}

test "a circle is flagged, even if its parts are on sale" {
  expect outcome(["A,B", "B,C", "C,B"], "B C D", ["A", "C", "D"])
    == "1 D; A: circular at B; C: circular at C"
  expect outcome([each("A,A", "A,B,A")], "A B", ["A"]) == "A: circular at A"
}

test "trails that part and meet again aren't a circle" {
  expect outcome(["A,B + C", "B,D", "C,D"], "D", ["A"]) == "2 D"
}

test "nothing is ordered for a line if any of its parts or companions is in doubt" {
  expect outcome([each("A,B + X", "A,B,X")], "B", ["5 x A", "B"]) == "1 B; A: dead_end at X"
}

test "a quantity that's too large to count is flagged" {
  most = "{Int.max_value()} x A"
  expect outcome(["A,2 x B"], "B", [most, "B"]) == "1 B; A: too_many at A"
  expect outcome([], "A", [most, "A"]) == "A: too_many at A; A: too_many at A"
}

test "whole sets become kits, and the rest are replaced or ordered singly" {
  rows: List<Text> = ["A,A2", "A + 2 x B,KIT"]
  expect outcome(rows, "A2 B KIT", ["A", "B", "B"]) == "1 KIT"
  expect outcome(rows, "A2 B KIT", ["3 x A", "5 x B"]) == "1 A2; 1 B; 2 KIT"
  expect outcome(rows, "A2 B KIT", ["A", "B"]) == "1 A2; 1 B"
}

test "a kit waits for parts that come from other replacements" {
  expect outcome(["A,A2", "A + B,KIT", "C,D", "D,B"], "A2 B KIT", ["A", "C"]) == "1 KIT"
  expect outcome(["A,B,ADP", "B + ADP,KIT"], "KIT", ["A"]) == "1 KIT"
}

test "a kit has its own range and companions, and may be replaced in turn" {
  rows: List<Text> = ["A + B,KIT,ADP,100", "KIT,KIT2"]
  expect outcome(rows, "A B ADP KIT2", ["serial 100", "A", "B"]) == "1 ADP; 1 KIT2"
  expect outcome(rows, "A B ADP KIT2", ["serial 99", "A", "B"]) == "1 A; 1 B"
  expect outcome(rows, "A B ADP KIT2", ["A", "B"]) == "A: needs_serial at A; B: needs_serial at B"
  expect outcome(rows, "A B ADP KIT2", ["A"]) == "1 A"
}

test "a kit isn't ordered for some of its parts, unless a row says so" {
  expect outcome(["A + B,KIT"], "KIT", ["A"]) == "A: partial_kit at A"
  expect outcome(["A + B,KIT"], "B KIT", ["3 x A", "2 x B"]) == "2 B; A: partial_kit at A"
  expect outcome(["A + B,KIT", "A,KIT"], "KIT", ["3 x A", "2 x B"]) == "3 KIT"
}

test "the largest kit goes first" {
  rows: List<Text> = ["A + B,MINOR", "A + B + C,MAJOR"]
  expect outcome(rows, "C MINOR MAJOR", ["2 x A", "2 x B", "C"]) == "1 MAJOR; 1 MINOR"
}

test "kits of one size share a part if there's enough, and are flagged if there isn't" {
  rows: List<Text> = ["A + RING,KA", "B + RING,KB"]
  expect outcome(rows, "A B KA KB", ["A", "B", "2 x RING"]) == "1 KA; 1 KB"
  expect outcome(rows, "A B KA KB", ["A", "B", "RING"])
    == "A: disagreement at A; B: disagreement at B; RING: disagreement at RING"
}

test "a kit that's in doubt flags every line that went into it" {
  expect outcome(["C,A", "A + B,KIT"], "A B D", ["C", "B", "D"])
    == "1 D; B: dead_end at KIT; C: dead_end at KIT"
}

test "a flagged line gives nothing to a kit" {
  expect outcome(["C,A + X", "A + B,KIT"], "B KIT", ["C", "B"]) == "1 B; C: dead_end at X"
}

test "a line with a doubt of its own doesn't put a kit in doubt for the other lines" {
  expect outcome(["C,A + X", "A + B,KIT"], "B KIT", ["A", "B", "C"]) == "1 KIT; C: dead_end at X"
  expect outcome(["C,A + X", each("A + B,KIT", "A + B,KIT,,,,,yes")], "B", ["B", "C"])
    == "1 B; C: dead_end at X"
  expect outcome(["E,C + X", "A + B,K2", "B + C + D,K3"], "B D K2 K3", ["A", "B", "D", "E"])
    == "1 D; 1 K2; E: dead_end at X"
}

test "a kit on a circle only flags the jobs that would use it" {
  rows: List<Text> = ["A + B,KIT", "KIT,A + B"]
  expect outcome(rows, "A B", ["A"]) == "1 A"
  expect outcome(rows, "A B", ["KIT"]) == "KIT: circular at KIT"
}

test "a kit is used before a row that would bring a second of its parts" {
  rows: List<Text> = ["PUMP,PUMP2,GASKET", "PUMP + GASKET,KIT"]
  expect outcome(rows, "PUMP2 GASKET KIT", ["PUMP", "GASKET"]) == "1 KIT"
  expect outcome(rows, "PUMP2 GASKET KIT", ["2 x PUMP", "GASKET"]) == "1 GASKET; 1 KIT; 1 PUMP2"
}

test "a row isn't skipped because its serial was written so as to look like another series" {
  first = each("FJ40-4O000", "FJ40-40000-49999", "from FJ40-40000", "FJ40-41-200")
  expect outcome(["A,B,,{first}", "C,D,,FJ40-1"], "A B D", ["serial FJ40-45000", "A", "C"])
    == "1 D; A: needs_serial at A"
}

test "a row whose serial has no separator is flagged, or refused if another row has one" {
  job: List<Text> = ["serial FJ40-45000", "A", "C"]
  expect outcome(["A,B,,FJ40041200", "C,D"], "A B D", job) == "1 D; A: needs_serial at A"
  expect outcome(["A,B,,FJ40041200", "C,D,,FJ40-1"], "A B D", job) fails BadFile { .. }
}

test "a serial that runs its series into its number isn't put in a shorter series" {
  rows: List<Text> = ["A,TOYOTA,,HJ47-1", "B,HOLDEN,,HJ-1"]
  expect outcome(rows, "B HOLDEN", [each("serial HJ4712345", "serial hj47"), "B"])
    == "B: needs_serial at B"
  expect outcome(rows, "B HOLDEN", [each("serial HJ-4712345", "serial HJ12345"), "B"]) == "1 HOLDEN"
}

test "a kit waits for its part, even if a larger kit takes the part that gives it" {
  (first, second) = each(("A,A2", "C,B"), ("C,B", "A,A2"))
  rows: List<Text> = [first, second, "A + B,KIT", "2 x A + 2 x C,BIG"]
  expect outcome(rows, "A2 KIT BIG", ["A", "C"]) == "1 KIT"
  expect outcome(rows, "A2 KIT BIG", ["3 x A", "3 x C"]) == "1 BIG; 1 KIT"
}

test "the order of a job's lines doesn't decide which kit has its turn first" {
  rows: List<Text> = [
    "A,X + B", "B + F + D,Y", "D + E,C", "D + C,2 x F", "C + A,E", "D,F + Y", "2 x F + D,Y",
    "2 x A + D,X",
  ]
  expect outcome(rows, "A B C E F X Y", ["4 x C", "2 x D", "A", "5 x E"])
    == outcome(rows, "A B C E F X Y", ["4 x C", "5 x E", "A", "2 x D"])
}
