import ./samples { run_text }
import ./shelf { Shelf }

test "each order has its quantity, its leftovers and just its own trail" {
  rows: List<Text> = [
    "A,B,3 x BOLT,100,199,,,drill the flange",
    "B,C",
    "C,,,,,1,,Pump",
    "BOLT,,,,,5",
    "PIN,,,,,2",
  ]
  (_, text) = run_text(rows, ["job Ute", "serial 150", "2 x a  # front", "BOLT", "2 x PIN"])
  expect text == """
    JOB    Ute, serial 150
    ORDER  2 packs of BOLT  (5 a pack: 7 needed, 3 left over)
             line 3: 2 x a # front
             line 4: BOLT
             2 x A -> 2 x B with 6 x BOLT  (table line 2, serials 100 to 199: drill the flange)
    ORDER  2 x C  # Pump
             line 3: 2 x a # front
             2 x A -> 2 x B with 6 x BOLT  (table line 2, serials 100 to 199: drill the flange)
             2 x B -> 2 x C  (table line 3)
    ORDER  1 pack of PIN  (2 a pack: 2 needed, 0 left over)
             line 5: 2 x PIN


    """
}

test "a kit's trail has every line that went into it" {
  (_, text) = run_text(["C,A", "A + 2 x B,KIT", "KIT,,,,,1"], ["4 x B", "2 x C"])
  expect text == """
    JOB    (no name), serial unknown
    ORDER  2 x KIT
             line 1: 4 x B
             line 2: 2 x C
             2 x C -> 2 x A  (table line 2)
             2 x A + 4 x B -> 2 x KIT  (table line 3)


    """
}

test "each flag keeps the old number, and shows where and why its trail stopped" {
  rows: List<Text> = ["A,B", "B,C", "C,B", "D,E,,FJ40-1,,,yes"]
  (_, text) = run_text(rows, ["serial 7", "2 x A", "0 x Y", "Z", "D"])
  expect text == """
    JOB    (no name), serial 7 (the table has no ranges in its series)
    FLAG   line 2: 2 x A
             1 x A -> 1 x B  (table line 2)
             B has replacements that go round in a circle:
               1 x B -> 1 x C  (table line 3)
               1 x C -> 1 x B  (table line 4)
    FLAG   line 3: 0 x Y
             a quantity should be a whole number from 1, as in 2 x AB-123
    FLAG   line 4: Z
             Z isn't on sale, and the table has no replacement for it
    FLAG   line 5: D
             D is replaced for some serials, and this job's is missing or written another way:
               1 x D -> 1 x E  (table line 5, serials from FJ40-1, unsure)


    """
}

test "a serial that can be read in two ways is shown as it was written" {
  (_, text) = run_text(["A,B,,HJ47-1", "A,C,,{each("HJ", "HQ")}-1"], ["serial hj47012"])
  expect text.lines()[0]
    == "JOB    (no name), serial HJ47012 (its series may be HJ or HJ47, so put a hyphen after it)"
}

test "a note or a name can't forge an order or control the terminal" {
  (_, text) = run_text(["A,,,,,1,,\"Seal\nORDER 9 x B\""], ["job \u{1b}[2J", "A"])
  expect text.lines()[..2]
    == ["JOB    \u{fffd}[2J, serial unknown", "ORDER  1 x A  # Seal ORDER 9 x B"]
}

test "a serial with no separator may be in a series that the table spells with one" {
  series = each("HZJ 105", "HZJ-105")
  (_, text) =
    run_text(["A,B,,HZJ-100", "C,B,,{series}-100", "B,,,,,1"], ["serial HZJ10512345", "A"])
  expect not text.contains("ORDER")
  expect text.contains("(its series may be HZJ or {series}, so put a hyphen after it)")
}

expect total_text(1200, 1000, Map(), Settlement { picks: [], orders: [], new_shelf: Shelf {} })
  == "TOTAL  1200 jobs, leaving out 1000 flagged lines\n\n"
