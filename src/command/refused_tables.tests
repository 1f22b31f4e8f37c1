// The slips that get a table refused, and what only looks like one.
import server/scenarios { CommandResult }
import ../samples { headings, table_text }
import ./tool { check_run }

fn refusal_for_quote(line: Int) -> CommandResult {
  message = "a quote here isn't closed until a later row, which would be lost"
  CommandResult { exit_code: 2, stderr: "renumber: table line {line}: {message}\n" }
}

test "a comma after a stray quote doesn't get a replaced part ordered" with scenarios {
  rows = """
    WP-1,,,,,1,,Water pump
    HA-7,,,,,1,,"Hose, heater
    WP-1,WP-2,,,,,,Pump 5/8"
    WP-2,,,,,1,,Pump
    """
  check_run("{headings}\n{rows}\n", "job Ute\nWP-1\n", refusal_for_quote(3))
}

test "a note's second line may have six commas, but not seven" with scenarios {
  stdout = "JOB    Ute, serial unknown\n"
    + "ORDER  1 x HA-7  # Hose, fits: A, B, C, D, E, F, G\n         line 2: HA-7\n\n"
  (models, expected) = each(
    ("A, B, C, D, E, F, G", CommandResult { stdout }),
    ("A, B, C, D, E, F, G, H", refusal_for_quote(2)),
  )
  check_run("{headings}\nHA-7,,,,,1,,\"Hose, fits:\n{models}\"\n", "job Ute\nHA-7\n", expected)
}

test "a table that spells a series in two ways is refused" with scenarios {
  text = table_text(["A,B,,FJ40-100", "C,B,,FJ-40-100", "B,,,,,1"])
  stderr = "renumber: table line 3: an earlier row spells the series FJ-40 as FJ40\n"
  check_run(text, "job Ute\nB\n", CommandResult { exit_code: 2, stderr })
}

test "a range that has lost its hyphen doesn't get an HZJ an HZJ105's part" with scenarios {
  (text, line, series) = each(
    (
      table_text([
        "FP-1,FP-2,,HZJ-100", "OF-1,OF-2,,HZJ105-100", "W-2,,,,,1", "W-1,W-2,,,HZJ10549999",
      ]),
      5,
      "HZJ105",
    ),
    (table_text(["W-1,W-2,,,hzj10549999", "W-2,,,,,1", "FP-1,FP-2,,HZJ-100"]), 2, "HZJ"),
  )
  stderr = "renumber: table line {line}: HZJ10549999 needs a separator before its number, "
    + "since the table has one after {series}\n"
  check_run(text, "job Ute\nserial HZJ-500\nW-1\n", CommandResult { exit_code: 2, stderr })
}

test "two parts with no plus between them don't get replaced parts ordered" with scenarios {
  (cell, reason) = each(
    ("C / D", "each word of a part number needs a letter or a digit, and only a plus joins parts"),
    ("\"C\nD\"", "a line break has to be beside a plus, or at either end of the cell"),
  )
  text = table_text(["C,,,,,1", "D,,,,,1", "K,,,,,1", "{cell},K"])
  stderr = "renumber: table line 5: part: {reason}\n"
  check_run(text, "job Ute\nC\nD\n", CommandResult { exit_code: 2, stderr })
}

test "a cell with only a no-break space doesn't lose a part, or crash the run" with scenarios {
  (row, column) = each(("A,\u{a0}", "replaced_by"), ("\u{a0},B", "part"))
  stderr = "renumber: table line 2: {column}: a part number is missing\n"
  check_run(table_text([row]), "job Ute\nA\n", CommandResult { exit_code: 2, stderr })
}

test "a slash in a word, a line break by a plus and a longer series aren't slips" with scenarios {
  text = table_text([
    "FP-1,FP-2,,A-100",
    "W-1,HOSE 5/8,,,AB49999",
    "HOSE 5/8,,,,,1",
    "K,,,,,1",
    "\"C +\n2 x D\",K",
  ])
  stdout = """
    JOB    Pump, serial AB500
    ORDER  1 x HOSE 5/8
             line 3: W-1
             1 x W-1 -> 1 x HOSE 5/8  (table line 3, serials up to AB-49999)
    ORDER  1 x K
             line 4: C
             line 5: 2 x D
             1 x C + 2 x D -> 1 x K  (table line 6)


    """
  check_run(text, "job Pump\nserial AB500\nW-1\nC\n2 x D\n", CommandResult { stdout })
}
