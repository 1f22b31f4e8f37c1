// These tests run the real main on a simulated machine.
import random { Rng }
import server/scenarios {
  CommandResult, becomes_true, check_all_or_nothing, main_host, read_file, run_command,
  set_disk_fault, start_command, write_file,
}
import ./command/tool { check_run, with_table }
import ./samples { headings, table_text }
import ./worlds { World, lines_starting, make_world, make_world_of_changes, part_count, part_named }

const early_job = "job Early\nserial 99\nA\n"
const early_order = "JOB    Early, serial 99\nORDER  1 x A\n         line 3: A\n\n"

const small_table = table_text(["A,B,,100", "A,,,,,1", "B,,,,,10"])

test "jobs come from a file or from standard input" with scenarios {
  with_table(small_table, [("jobs.txt", early_job)], () => {
    expect run_command("table.csv jobs.txt") == CommandResult { stdout: early_order }
    expect run_command("table.csv", input: early_job) == CommandResult { stdout: early_order }
    expect run_command("table.csv -", input: "\u{feff}job Early\r\nserial 99\r\nA")
      == CommandResult { stdout: early_order }
    expect run_command("table.csv") == CommandResult {}
  })
}

test "no part is lost from a list whose lines end with a CR alone" with scenarios {
  with_table(small_table, () => {
    expect run_command("table.csv", input: early_job.replace("\n", each("\r", "\r\r\n")))
      == CommandResult { stdout: early_order }
  })
}

test "each job has its own serial and its own packs" with scenarios {
  with_table(small_table, () => {
    result = run_command("table.csv", input: "{early_job}job\nserial 100\nA\njob\nB\njob\nA\n")
    expect result.stdout.lines()
        .filter(line => line.starts_with("ORDER") or line.starts_with("FLAG"))
      == [
        "ORDER  1 x A",
        "ORDER  1 pack of B  (10 a pack: 1 needed, 9 left over)",
        "ORDER  1 pack of B  (10 a pack: 1 needed, 9 left over)",
        "FLAG   line 10: A",
      ]
  })
}

// Lines that a job may have by mistake, or that mean nothing.
const odd_lines: List<Text> = ["serial 3", "serial ?", "0 x P1", "jbo Truck", "# P1", ""]

fn make_job(edit rng: Rng, world: World, name: Str) -> List<Text> {
  var lines = world.with_new_job(edit rng).job_lines()
  if lines[0] == "job" { lines.remove(0) }
  if rng.below(3) == 0 {
    lines.insert(rng.below(lines.size + 1), odd_lines[rng.below(odd_lines.size)])
  }

  lines.insert(0, "job {name}")
  lines
}

test "each job in a list gets just what it would get alone" (seed: u64) with scenarios {
  var rng = random.new(seed)
  world = make_world(edit rng, 3)
  rows = world.table_rows()

  // Some jobs have the same name, and the first may have no job line.
  var list = List.filled_by(2 + rng.below(4), index => make_job(edit rng, world, "Ute {index / 2}"))
  if rng.below(4) == 0 { list[0].remove(0) }

  text = table_text(rows.map(row => row[..]))
  with_table(text, () => {
    var stdout = "", lines_before = 0
    for job in list {
      // The blank lines keep the job's line numbers as they are in the list.
      stdout.add(run_command("table.csv", input: "\n".repeat(lines_before) + job.join("\n")).stdout)
      lines_before += job.size
    }

    flagged = lines_starting(stdout, "FLAG").size
    together = run_command("table.csv", input: list.flat_map(job => job).join("\n"))
    expect together
      == if flagged == 0 {
        CommandResult { stdout }
      } else {
        CommandResult {
          exit_code: 1,
          stdout,
          stderr: "renumber: {flagged.with_noun("line")} flagged\n",
        }
      }
  })
}

test "flags are counted, and make it exit with 1" with scenarios {
  with_table(small_table, () => {
    result = run_command("table.csv", input: "job\nZ\njob\n0 x A\n{early_job}")
    expect result.exit_code == 1 and result.stderr == "renumber: 2 lines flagged\n"
  })
}

test "a bad table or a missing file orders nothing, and exits with 2" with scenarios {
  bad_table = table_text(["A,B,,9,8", "A,,,,,1", "C"])
  with_table(small_table, [("bad.csv", bad_table), ("jobs.txt", early_job)], () => {
    expect run_command("bad.csv jobs.txt") == CommandResult {
      exit_code: 2,
      stderr: "renumber: table line 2: first_serial is after last_serial\n"
        + "renumber: table line 4: a row needs either replaced_by or pack\n",
    }

    missing = CommandResult { exit_code: 2, stderr: "renumber: \"x\": no such file or folder\n" }
    expect run_command("x jobs.txt") == missing and run_command("table.csv x") == missing
    expect run_command("").exit_code == 2
  })
}

test "a job is written as soon as the next one starts" with scenarios {
  with_table(small_table, () => {
    process = start_command("table.csv")
    process.type_text("{early_job}job Next\n")
    expect becomes_true(1s, () => process.stdout() == early_order)
    process.close_input()
    expect process.wait_for_exit(1s) == 0
  })
}

test "lost output makes it exit with 3" with scenarios {
  with_table(small_table, [("jobs.txt", early_job)], () => {
    process = start_command("table.csv jobs.txt")
    process.close_output()
    expect process.wait_for_exit(1m) == 3
  })
}

test "a list whose lines end with a CR alone isn't held until it ends" with scenarios {
  with_table(small_table, () => {
    process = start_command("table.csv")
    process.type_text("{early_job}job Next\n".replace("\n", "\r"))
    expect becomes_true(1s, () => process.stdout() == early_order)
  })
}

test "no part is lost after a word processor's soft line break" with scenarios {
  with_table(small_table, () => {
    expect run_command("table.csv", input: early_job.replace("\n", "\u{b}"))
      == CommandResult { stdout: early_order }
  })
}

const line_ends: List<Text> = [
  "\n",
  "\r\n",
  "\r",
  "\r\r\n",
  "\u{b}",
  "\u{c}",
  "\u{85}",
  "\u{2028}",
  "\u{2029}",
]

test "however lines end or arrive, each job is written when the next starts" (seed: u64)
    with scenarios {
  var rng = random.new(seed)
  end = line_ends[rng.below(line_ends.size)]
  kinds: List<Text> = ["serial 99", "A", "2 x B # bolts", "Z", ""]
  with_table(small_table, () => {
    process = start_command("table.csv")
    var so_far = ""
    for _ in 0..3 {
      lines = List.filled_by(rng.below(5), _ => "{kinds[rng.below(kinds.size)]}\n").join("")
      typed = "{lines}job Next\n".replace("\n", end)
      first = typed.first_bytes(rng.below(typed.size))
      process.type_text(first)
      expected = run_command("table.csv", input: so_far + lines).stdout
      process.type_text(typed[first.size..])
      expect becomes_true(1s, () => process.stdout() == expected)
      so_far.add("{lines}job Next\n")
    }

    process.close_input()
    _ = process.wait_for_exit(1s)
  })
}

const example_table: Str = embed "../examples/table.csv"
const example_jobs: Str = embed "../examples/jobs.txt"
const example_orders: Str = embed "../examples/orders.txt"

// A thorough run also damages these files, and looks for a panic.
test "README.md's example gives its orders" with scenarios {
  with_table(example_table, [("jobs.txt", example_jobs)], () => {
    expect run_command("table.csv jobs.txt").stdout == example_orders
  })
}

const pump_table = table_text([
  "WP-1,WP-2,,,FJ40-49999",
  "WP-1,WP-3,,FJ40-50000",
  "WP-2,,,,,1",
  "WP-3,,,,,1",
  "HA-7,,,,,1",
  "OF-1,OF-2,,FJ40-60000",
  "OF-2,,,,,1",
])

test "the parts below a mistyped job line don't get the serial above it" with scenarios {
  input = "job Ute\nserial FJ40-41200\nHA-7\n\njbo Truck\nWP-1\n"
  stdout = """
    JOB    Ute, serial unknown
    ORDER  1 x HA-7
             line 3: HA-7
    FLAG   line 5: jbo Truck
             JBO TRUCK isn't on sale, and the table has no replacement for it
             this may be a mistyped job line, so this job's serial isn't used
    FLAG   line 6: WP-1
             WP-1 is replaced for some serials, and this job's is missing or written another way:
               1 x WP-1 -> 1 x WP-2  (table line 2, serials up to FJ40-49999)
               1 x WP-1 -> 1 x WP-3  (table line 3, serials from FJ40-50000)


    """
  stderr = "renumber: 2 lines flagged\n"
  check_run(pump_table, input, CommandResult { exit_code: 1, stdout, stderr })
}

test "an unreadable line can be suspect, and the next job keeps its serial" with scenarios {
  input = "job Ute\nserial FJ40-41200\nWP-1\n\n# due Friday\nTruck, white\nHA-7\n\n"
    + "job Wagon\nserial FJ40-100\nWP-1\n"
  stdout = """
    JOB    Ute, serial unknown
    ORDER  1 x HA-7
             line 7: HA-7
    FLAG   line 3: WP-1
             WP-1 is replaced for some serials, and this job's is missing or written another way:
               1 x WP-1 -> 1 x WP-2  (table line 2, serials up to FJ40-49999)
               1 x WP-1 -> 1 x WP-3  (table line 3, serials from FJ40-50000)
    FLAG   line 6: Truck, white
             a part number should be plain ASCII, with no plus, comma or semicolon
             this may be a mistyped job line, so this job's serial isn't used

    JOB    Wagon, serial FJ40-100
    ORDER  1 x WP-2
             line 11: WP-1
             1 x WP-1 -> 1 x WP-2  (table line 2, serials up to FJ40-49999)


    """
  stderr = "renumber: 2 lines flagged\n"
  check_run(pump_table, input, CommandResult { exit_code: 1, stdout, stderr })
}

test "an unknown number isn't suspect if it's first, last or after no blank line" with scenarios {
  input = "job Ute\nserial FJ40-41200\n\nZZ-1\nHA-7\nZZ-2\n\nWP-1\n\nZZ-3\n\n"
    + "job Truck\nHA-7\n\nZZ-4\nZZ-5\n"
  stdout = """
    JOB    Ute, serial FJ40-41200
    ORDER  1 x HA-7
             line 5: HA-7
    ORDER  1 x WP-2
             line 8: WP-1
             1 x WP-1 -> 1 x WP-2  (table line 2, serials up to FJ40-49999)
    FLAG   line 4: ZZ-1
             ZZ-1 isn't on sale, and the table has no replacement for it
    FLAG   line 6: ZZ-2
             ZZ-2 isn't on sale, and the table has no replacement for it
    FLAG   line 10: ZZ-3
             ZZ-3 isn't on sale, and the table has no replacement for it

    JOB    Truck, serial unknown
    ORDER  1 x HA-7
             line 13: HA-7
    FLAG   line 15: ZZ-4
             ZZ-4 isn't on sale, and the table has no replacement for it
    FLAG   line 16: ZZ-5
             ZZ-5 isn't on sale, and the table has no replacement for it


    """
  stderr = "renumber: 5 lines flagged\n"
  check_run(pump_table, input, CommandResult { exit_code: 1, stdout, stderr })
}

fn refusal_for_quote(line: Int) -> CommandResult {
  message = "a quote here isn't closed until a later row, which would be lost"
  CommandResult { exit_code: 2, stderr: "renumber: table line {line}: {message}\n" }
}

test "a comma after a stray quote doesn't get a replaced part ordered" with scenarios {
  rows = """
    WP-1,,,,,1,,Water pump
    HA-7,,,,,1,,"Hose, heater
    WP-1,WP-2,,,,,,Pump 5/8"
    WP-2,,,,,1,,Pump
    """
  check_run("{headings}\n{rows}\n", "job Ute\nWP-1\n", refusal_for_quote(3))
}

test "a note's second line may have six commas, but not seven" with scenarios {
  stdout = "JOB    Ute, serial unknown\n"
    + "ORDER  1 x HA-7  # Hose, fits: A, B, C, D, E, F, G\n         line 2: HA-7\n\n"
  (models, expected) = each(
    ("A, B, C, D, E, F, G", CommandResult { stdout }),
    ("A, B, C, D, E, F, G, H", refusal_for_quote(2)),
  )
  check_run("{headings}\nHA-7,,,,,1,,\"Hose, fits:\n{models}\"\n", "job Ute\nHA-7\n", expected)
}

test "a serial with no hyphen may be in a series that's three digits longer" with scenarios {
  rows: List<Str> = ["FP-1,FP-2,,HZJ-100", "OF-1,OF-2,,HZJ105-100", "FP-2,,,,,1", "OF-2,,,,,1"]
  input = "job Wagon\nserial HZJ10512345\nFP-1\n"
  stdout = """
    JOB    Wagon, serial HZJ10512345 (its series may be HZJ or HZJ105, so put a hyphen after it)
    FLAG   line 3: FP-1
             FP-1 is replaced for some serials, and this job's is missing or written another way:
               1 x FP-1 -> 1 x FP-2  (table line 2, serials from HZJ-100)


    """
  stderr = "renumber: 1 line flagged\n"
  check_run(table_text(rows), input, CommandResult { exit_code: 1, stdout, stderr })
}

test "a range that has lost its hyphen doesn't get an HZJ an HZJ105's part" with scenarios {
  (text, line, series) = each(
    (
      table_text([
        "FP-1,FP-2,,HZJ-100", "OF-1,OF-2,,HZJ105-100", "W-2,,,,,1", "W-1,W-2,,,HZJ10549999",
      ]),
      5,
      "HZJ105",
    ),
    (table_text(["W-1,W-2,,,hzj10549999", "W-2,,,,,1", "FP-1,FP-2,,HZJ-100"]), 2, "HZJ"),
  )
  stderr = "renumber: table line {line}: HZJ10549999 needs a separator before its number, "
    + "since the table has one after {series}\n"
  check_run(text, "job Ute\nserial HZJ-500\nW-1\n", CommandResult { exit_code: 2, stderr })
}

test "two parts with no plus between them don't get replaced parts ordered" with scenarios {
  (cell, reason) = each(
    ("C / D", "each word of a part number needs a letter or a digit, and only a plus joins parts"),
    ("\"C\nD\"", "a line break has to be beside a plus, or at either end of the cell"),
  )
  text = table_text(["C,,,,,1", "D,,,,,1", "K,,,,,1", "{cell},K"])
  stderr = "renumber: table line 5: part: {reason}\n"
  check_run(text, "job Ute\nC\nD\n", CommandResult { exit_code: 2, stderr })
}

test "a cell with only a no-break space doesn't lose a part, or crash the run" with scenarios {
  (row, column) = each(("A,\u{a0}", "replaced_by"), ("\u{a0},B", "part"))
  stderr = "renumber: table line 2: {column}: a part number is missing\n"
  check_run(table_text([row]), "job Ute\nA\n", CommandResult { exit_code: 2, stderr })
}

test "a slash in a word, a line break by a plus and a longer series aren't slips" with scenarios {
  text = table_text([
    "FP-1,FP-2,,A-100",
    "W-1,HOSE 5/8,,,AB49999",
    "HOSE 5/8,,,,,1",
    "K,,,,,1",
    "\"C +\n2 x D\",K",
  ])
  stdout = """
    JOB    Pump, serial AB500
    ORDER  1 x HOSE 5/8
             line 3: W-1
             1 x W-1 -> 1 x HOSE 5/8  (table line 3, serials up to AB-49999)
    ORDER  1 x K
             line 4: C
             line 5: 2 x D
             1 x C + 2 x D -> 1 x K  (table line 6)


    """
  check_run(text, "job Pump\nserial AB500\nW-1\nC\n2 x D\n", CommandResult { stdout })
}

const workshop_table = table_text([
  "WP-100,WP-200,HA-7 + 4 x BT-8,,FJ40-49999",
  "WP-100,WP-200,,FJ40-50000",
  "WP-200,,,,,1,,Water pump",
  "HA-7,,,,,1",
  "BT-8,,,,,10,,Bolt M8",
  "SL-40 + 2 x CP-41,KIT-44",
  "KIT-44,,,,,1",
  "SL-40,,,,,1",
  "CP-41,,,,,4",
])

test "a total rounds up to packs once, and makes no kit from different jobs" with scenarios {
  input = "job Ute\nserial FJ40-41200\nWP-100\n\n"
    + "job Truck\nserial FJ40-60000\nWP-100\n3 x BT-8\nSL-40\n\n"
    + "job Wagon\n2 x BT-8\n2 x CP-41\n"
  stdout = """
    JOB    Ute, serial FJ40-41200
    NEED   4 x BT-8  # Bolt M8
             line 3: WP-100
             1 x WP-100 -> 1 x WP-200 with 1 x HA-7 + 4 x BT-8  (table line 2, serials up to FJ40-49999)
    NEED   1 x HA-7
             line 3: WP-100
             1 x WP-100 -> 1 x WP-200 with 1 x HA-7 + 4 x BT-8  (table line 2, serials up to FJ40-49999)
    NEED   1 x WP-200  # Water pump
             line 3: WP-100
             1 x WP-100 -> 1 x WP-200 with 1 x HA-7 + 4 x BT-8  (table line 2, serials up to FJ40-49999)

    JOB    Truck, serial FJ40-60000
    NEED   3 x BT-8  # Bolt M8
             line 8: 3 x BT-8
    NEED   1 x SL-40
             line 9: SL-40
    NEED   1 x WP-200  # Water pump
             line 7: WP-100
             1 x WP-100 -> 1 x WP-200  (table line 3, serials from FJ40-50000)

    JOB    Wagon, serial unknown
    NEED   2 x BT-8  # Bolt M8
             line 12: 2 x BT-8
    NEED   2 x CP-41
             line 13: 2 x CP-41

    TOTAL  3 jobs
    ORDER  1 pack of BT-8  (10 a pack: 9 needed, 1 left over)  # Bolt M8
    ORDER  1 pack of CP-41  (4 a pack: 2 needed, 2 left over)
    ORDER  1 x HA-7
    ORDER  1 x SL-40
    ORDER  2 x WP-200  # Water pump


    """
  with_table(workshop_table, () => {
    expect run_command("table.csv --total", input: input) == CommandResult { stdout }
  })
}

test "the total's heading counts every job and every flag" with scenarios {
  (input, heading, exit_code) = each(
    ("", "TOTAL  0 jobs", 0),
    ("job\n", "TOTAL  1 job", 0),
    ("ZZ-1\n", "TOTAL  1 job, leaving out 1 flagged line", 1),
    ("0 x HA-7\njob\nserial ?\n", "TOTAL  2 jobs, leaving out 2 flagged lines", 1),
  )
  with_table(workshop_table, () => {
    result = run_command("table.csv --total", input: input)
    expect result.stdout.ends_with("{heading}\n\n") and result.exit_code == exit_code
  })
}

test "with a total, a job is still written as soon as the next one starts" with scenarios {
  with_table(small_table, () => {
    process = start_command("table.csv --total")
    process.type_text("{early_job}job Next\n")
    expect becomes_true(1s, () => process.stdout() == early_order.replace("ORDER", "NEED "))
  })
}

test "a total may reach 2^63 - 1, and past that only the jobs are written" with scenarios {
  most = Int.max_value()
  input = "job\n{most - 1} x BT-8\njob\nBT-8\n"
  with_table(workshop_table, () => {
    expect run_command("table.csv --total", input: input).stdout
      .ends_with("(10 a pack: {most} needed, 3 left over)  # Bolt M8\n\n")

    result = run_command("table.csv --total", input: "{input}job\nBT-8\njob\nHA-7\n")
    expect result.exit_code == 2 and not result.stdout.contains("TOTAL")
    expect lines_starting(result.stdout, "NEED").size == 4
    expect result.stderr
      == "renumber: there's no total, since the jobs need more than 2^63 - 1 of BT-8\n"
  })
}

test "there's no total if the job list can't be read" with scenarios {
  with_table(workshop_table, () => {
    expect run_command("table.csv x --total")
      == CommandResult { exit_code: 2, stderr: "renumber: \"x\": no such file or folder\n" }
  })
}

test "stock that keeps its number counts only toward it, and never makes or breaks a kit"
    with scenarios {
  input = "job Ute\n2 x SL-40\n5 x CP-41\n20 x BT-8\nZZ-1\n2 x ZZ-2\n"
  stdout = """
    JOB    Ute, serial unknown
    NEED   20 x BT-8  # Bolt M8
             line 4: 20 x BT-8
    NEED   1 x CP-41
             line 3: 5 x CP-41
    NEED   2 x KIT-44
             line 2: 2 x SL-40
             line 3: 5 x CP-41
             2 x SL-40 + 4 x CP-41 -> 2 x KIT-44  (table line 7)
    FLAG   line 5: ZZ-1
             ZZ-1 isn't on sale, and the table has no replacement for it
    FLAG   line 6: 2 x ZZ-2
             ZZ-2 isn't on sale, and the table has no replacement for it

    TOTAL  1 job, leaving out 2 flagged lines
    SHELF  10 x BT-8  (0 left)  # Bolt M8
    SHELF  1 x CP-41  (3 left)
    SHELF  1 x KIT-44  (0 left)
    ORDER  1 pack of BT-8  (10 a pack: 10 needed, 0 left over)  # Bolt M8
    ORDER  1 x KIT-44


    """
  with_table(workshop_table, () => {
    write_file("shelf.txt", "KIT-44\n2 x SL-40\n4 x CP-41\n10 x BT-8\n")
    expect run_command("table.csv {each("--total ", "")}--shelf shelf.txt", input: input)
      == CommandResult { exit_code: 1, stdout, stderr: "renumber: 2 lines flagged\n" }
  })
}

test "a bad or missing shelf list writes nothing, and exits with 2" with scenarios {
  with_table(workshop_table, () => {
    expect run_command("table.csv --shelf shelf.txt", input: "job Ute\nBT-8\n")
      == CommandResult { exit_code: 2, stderr: "renumber: \"shelf.txt\": no such file or folder\n" }

    write_file("shelf.txt", "6 x BT-8\n\njob Ute\nHA-7\n")
    expect run_command("table.csv --shelf shelf.txt", input: "job Ute\nBT-8\n") == CommandResult {
      exit_code: 2,
      stderr: "renumber: shelf line 3: a shelf list can't have a job line\n",
    }
  })
}

test "a shelf list's lines may end as a job list's do" with scenarios {
  lines = "2 x BT-8 # bin 4\n\nBT-8".replace("\n", line_ends[each(0..line_ends.size)])
  with_table(workshop_table, () => {
    write_file("shelf.txt", lines)
    expect run_command("table.csv --shelf shelf.txt", input: "BT-8\n").stdout
      .ends_with("TOTAL  1 job\nSHELF  1 x BT-8  (2 left)  # Bolt M8\n\n")
  })
}

const early_or_late_table =
  table_text(["W,EARLY,,,FJ40-49999", "W,LATE,,FJ40-50000", "EARLY,,,,,1", "LATE,,,,,1", "B,,,,,1"])

test "a page break after a description doesn't hide a job, a part or stock" with scenarios {
  stdout = """
    JOB    Ute, serial FJ40-100
    NEED   1 x B
             line 3: B # bolt

    JOB    Truck, serial unknown
    NEED   2 x LATE
             line 6: 2 x LATE
    FLAG   line 5: W # pump
             W is replaced for some serials, and this job's is missing or written another way:
               1 x W -> 1 x EARLY  (table line 2, serials up to FJ40-49999)
               1 x W -> 1 x LATE  (table line 3, serials from FJ40-50000)

    TOTAL  2 jobs, leaving out 1 flagged line
    SHELF  1 x B  (3 left)
    SHELF  2 x LATE  (4 left)


    """
  shelf_list = "4 x B # bin 1\u{c}6 x LATE\n"
  check_run(
    early_or_late_table,
    "job Ute\nserial FJ40-100\nB # bolt\u{c}job Truck\nW # pump\u{c}2 x LATE\n",
    CommandResult { exit_code: 1, stdout, stderr: "renumber: 1 line flagged\n" },
    shelf_list,
  )
}

test "an invisible mark doesn't hide a job line, flag a part or refuse a shelf list"
    with scenarios {
  stdout = """
    JOB    Ute, serial FJ40-100
    NEED   1 x B
             line 3: B

    JOB    Truck, serial FJ40-60000
    NEED   1 x LATE
             line 6: W
             1 x W -> 1 x LATE  (table line 3, serials from FJ40-50000)

    TOTAL  2 jobs
    SHELF  1 x B  (1 left)
    ORDER  1 x LATE


    """
  input = "job Ute\nserial FJ40-100\n\u{202a}B\u{202c}\n"
    + "\u{202a}job Truck\n\u{2066}serial FJ40-60000\u{2069}\n\u{61c}W\u{180e}\n"
  shelf_list = "2 x \u{202a}B\u{202c}\u{fe0f}\n"
  check_run(early_or_late_table, input, CommandResult { stdout }, shelf_list)
}

fn any_list(edit rng: Rng, kinds: [Str]) -> Text {
  List
    .filled_by(rng.below(12), _ => {
      kinds[rng.below(kinds.size)] + line_ends[rng.below(line_ends.size)]
    })
    .join("")
}

fn any_marks(edit rng: Rng) -> Text {
  var marks = ""
  while rng.below(3) == 0 {
    (first, last) = samples.invisible_marks[rng.below(samples.invisible_marks.size)]
    marks.push_char(Char(u32(first + rng.below(last - first + 1))))
  }

  marks
}

fn with_marks(edit rng: Rng, text: Str) -> Text {
  var marked = any_marks(edit rng)
  for letter in text.chars { marked.add("{letter}{any_marks(edit rng)}") }
  marked
}

test "invisible marks anywhere in either list never change an answer" (seed: u64) with scenarios {
  var rng = random.new(seed)
  input = any_list(edit rng, [
    "job Ute", "job\nserial FJ40-7", "WP-100", "2 x BT-8 # bolt", "ZZ", "# due", "",
  ])
  shelf_list = any_list(edit rng, ["3 x BT-8 # bin 4", "HA-7", "0 x ZZ", "# shed", ""])
  with_table(workshop_table, () => {
    write_file("shelf.txt", shelf_list)
    plain = run_command("table.csv --shelf shelf.txt --new-shelf plain.txt", input: input)
    write_file("shelf.txt", with_marks(edit rng, shelf_list))
    marked = with_marks(edit rng, input)
    expect run_command("table.csv --shelf shelf.txt --new-shelf marked.txt", input: marked) == plain
    expect plain.exit_code <= 1 and read_file("marked.txt") == read_file("plain.txt")
  })
}

test "next week's shelf has what wasn't used and the leftovers, and is never overwritten"
    with scenarios {
  input = "job Ute\nserial FJ40-41200\nWP-100\n\njob Truck\nWP-100\n3 x BT-8\n"
  stdout = """
    JOB    Ute, serial FJ40-41200
    NEED   4 x BT-8  # Bolt M8
             line 3: WP-100
             1 x WP-100 -> 1 x WP-200 with 1 x HA-7 + 4 x BT-8  (table line 2, serials up to FJ40-49999)
    NEED   1 x HA-7
             line 3: WP-100
             1 x WP-100 -> 1 x WP-200 with 1 x HA-7 + 4 x BT-8  (table line 2, serials up to FJ40-49999)
    NEED   1 x WP-200  # Water pump
             line 3: WP-100
             1 x WP-100 -> 1 x WP-200 with 1 x HA-7 + 4 x BT-8  (table line 2, serials up to FJ40-49999)

    JOB    Truck, serial unknown
    NEED   3 x BT-8  # Bolt M8
             line 7: 3 x BT-8
    FLAG   line 6: WP-100
             WP-100 is replaced for some serials, and this job's is missing or written another way:
               1 x WP-100 -> 1 x WP-200 with 1 x HA-7 + 4 x BT-8  (table line 2, serials up to FJ40-49999)
               1 x WP-100 -> 1 x WP-200  (table line 3, serials from FJ40-50000)

    TOTAL  2 jobs, leaving out 1 flagged line
    SHELF  3 x BT-8  (0 left)  # Bolt M8
    SHELF  1 x WP-200  (0 left)  # Water pump
    ORDER  1 pack of BT-8  (10 a pack: 4 needed, 6 left over)  # Bolt M8
    ORDER  1 x HA-7


    """
  next_week = """
    JOB    Trailer, serial unknown
    NEED   5 x BT-8  # Bolt M8
             line 2: 5 x BT-8
    NEED   1 x WP-200  # Water pump
             line 3: WP-200

    TOTAL  1 job
    SHELF  5 x BT-8  (1 left)  # Bolt M8
    ORDER  1 x WP-200  # Water pump


    """
  shelf_list = "# back shed\nwp-200\n2 x BT-8  # bin 4\n\n0 x HA-7\n3 x WP-100\n1x BT-8  # glovebox\n5 x ZZ-1\n"
  next_list = "6 x BT-8  # bin 4\n3 x WP-100\n5 x ZZ-1\n"
  with_table(workshop_table, () => {
    write_file("shelf.txt", shelf_list)
    expect run_command("table.csv --shelf shelf.txt --new-shelf next.txt", input: input)
      == CommandResult { exit_code: 1, stdout, stderr: "renumber: 1 line flagged\n" }
    expect run_command("table.csv --shelf next.txt", input: "job Trailer\n5 x BT-8\nWP-200\n")
      == CommandResult { stdout: next_week }
    expect run_command(
      "table.csv --shelf next.txt --new-shelf next.txt",
      input: "job Trailer\nBT-8\n",
    ) == CommandResult { exit_code: 2, stderr: "renumber: \"next.txt\": it already exists\n" }
    expect read_file("shelf.txt") == shelf_list and read_file("next.txt") == next_list
  })
}

test "a second shelf list, old or new, is refused and not left to replace the first"
    with scenarios {
  (options, name) = each(
    ("--shelf a.txt --shelf b.txt --new-shelf next.txt", "--shelf"),
    ("--shelf a.txt --new-shelf next.txt --shelf=a.txt", "--shelf"),
    ("--new-shelf other.txt --shelf a.txt --new-shelf next.txt", "--new-shelf"),
    ("--new-shelf=next.txt --new-shelf next.txt", "--new-shelf"),
  )
  with_table(workshop_table, () => {
    write_file("a.txt", "3 x BT-8\n")
    write_file("b.txt", "BT-8\n")
    expect run_command("table.csv {options}", input: "job Ute\n4 x BT-8\n")
      == CommandResult { exit_code: 2, stderr: "renumber: {name} was given twice (see --help)\n" }
    expect read_file("next.txt") is none and read_file("other.txt") is none
  })
}

test "a second --total loses nothing, and is accepted" with scenarios {
  with_table(workshop_table, () => {
    expect run_command("table.csv --total --total") == CommandResult { stdout: "TOTAL  0 jobs\n\n" }
  })
}

test "with no jobs and no shelf, the new shelf list is empty" with scenarios {
  with_table(workshop_table, () => {
    expect run_command("table.csv --new-shelf next.txt", input: "# nothing this week\n")
      == CommandResult { stdout: "TOTAL  0 jobs\n\n" }
    expect read_file("next.txt") == ""
  })
}

test "there's no new shelf list without a whole total" with scenarios {
  with_table(workshop_table, () => {
    too_many = "job\n{Int.max_value()} x BT-8\njob\nBT-8\n"
    expect run_command("table.csv --new-shelf next.txt", input: too_many).exit_code == 2
    expect run_command("table.csv x --new-shelf next.txt").exit_code == 2

    process = start_command("table.csv --new-shelf next.txt")
    process.close_output()
    process.close_input()
    expect process.wait_for_exit(1m) == 3
    expect read_file("next.txt") is none
  })
}

test "a new shelf list that can't be written leaves no file, and exits with 3" with scenarios {
  with_table(small_table, [("jobs.txt", early_job)], () => {
    set_disk_fault(each(:full, :error))
    result = run_command("table.csv --new-shelf next.txt", input: "B\n")
    expect result.exit_code == 3 and result.stdout.ends_with("9 left over)\n\n")
    expect main_host().edit_disk(disk => disk.files.keys()).sorted() == ["jobs.txt", "table.csv"]
  })
}

test "a kill or a power cut leaves all of the new shelf list or none" with scenarios {
  with_table(workshop_table, () => {
    check_all_or_nothing("table.csv --new-shelf next.txt", input: "BT-8\nCP-41\n")
  })
}

test "of two runs that want the same new shelf list, the later leaves the other's" with scenarios {
  with_table(workshop_table, () => {
    slower = start_command("table.csv --new-shelf next.txt")
    slower.type_text("BT-8\njob\n")
    expect becomes_true(1s, () => slower.stdout().contains("NEED"))
    expect run_command("table.csv --new-shelf next.txt", input: "CP-41\n").exit_code == 0
    slower.close_input()
    expect slower.wait_for_exit(1m) == 3 and read_file("next.txt") == "3 x CP-41\n"
  })
}

const changes_table = table_text([
  "BT-7,BT-8",
  "BT-8,BT-9",
  "BT-9,,,,,10,,Bolt M8",
  "BT-8,,,,,5",
  "TR-20,TR-21 + 2 x TE-22",
  "TR-21,,,,,1",
  "TE-22,,,,,1",
  "AL-1,AL-2,2 x BT-7",
  "AL-2,,,,,1,,Alternator",
  "SL-40 + 2 x CP-41,KIT-44",
  "SL-40,SL-42",
  "SL-42,,,,,1,,Seal",
  "KIT-44,,,,,1",
  "CP-41,,,,,4",
  "GK-1,GK-2",
  "SH-1,2 x SH-2",
  "SH-2,,,,,1",
])

test "stock counts under its new number" with scenarios {
  stdout = """
    JOB    Ute, serial unknown
    NEED   4 x BT-9  # Bolt M8
             line 2: 4 x BT-7
             4 x BT-7 -> 4 x BT-8  (table line 2)
             4 x BT-8 -> 4 x BT-9  (table line 3)

    TOTAL  1 job
    LABEL  6 x BT-7 as BT-9
    SHELF  4 x BT-9  (2 left)  # Bolt M8


    """
  shelf_list = "6 x BT-7\n"
  check_run(changes_table, "job Ute\n4 x BT-7\n", CommandResult { stdout }, shelf_list)
}

test "relabelled stock adds up, and is on next week's shelf under its new number" with scenarios {
  stdout = """
    JOB    Ute, serial unknown
    NEED   1 x AL-2  # Alternator
             line 2: AL-1
             1 x AL-1 -> 1 x AL-2 with 2 x BT-7  (table line 9)
    NEED   11 x BT-9  # Bolt M8
             line 2: AL-1
             line 3: 9 x BT-9
             1 x AL-1 -> 1 x AL-2 with 2 x BT-7  (table line 9)
             2 x BT-7 -> 2 x BT-8  (table line 2)
             2 x BT-8 -> 2 x BT-9  (table line 3)

    TOTAL  1 job
    LABEL  4 x BT-7 as BT-9
    LABEL  2 x BT-8 as BT-9
    LABEL  2 x SL-40 as SL-42
    SHELF  7 x BT-9  (0 left)  # Bolt M8
    ORDER  1 x AL-2  # Alternator
    ORDER  1 pack of BT-9  (10 a pack: 4 needed, 6 left over)  # Bolt M8


    """
  next_week = """
    JOB    Truck, serial unknown
    NEED   5 x BT-9  # Bolt M8
             line 2: 5 x BT-8
             5 x BT-8 -> 5 x BT-9  (table line 3)
    NEED   1 x SL-42  # Seal
             line 3: SL-40
             1 x SL-40 -> 1 x SL-42  (table line 12)

    TOTAL  1 job
    SHELF  5 x BT-9  (1 left)  # Bolt M8
    SHELF  1 x SL-42  (1 left)  # Seal


    """
  shelf_list = "2 x BT-8\n3 x bt-7  # bin 4\nBT-9  # glovebox\nBT-7\n2 x SL-40\n"
  with_table(changes_table, [("shelf.txt", shelf_list)], () => {
    expect run_command(
      "table.csv --shelf shelf.txt --new-shelf next.txt",
      input: "job Ute\nAL-1\n9 x BT-9\n",
    ) == CommandResult { stdout }
    expect read_file("next.txt") == "6 x BT-9  # bin 4\n2 x SL-42\n"
    expect run_command("table.csv --shelf next.txt", input: "job Truck\n5 x BT-8\nSL-40\n")
      == CommandResult { stdout: next_week }
  })
}

test "stock that hasn't simply changed isn't relabelled, split or flagged" with scenarios {
  stdout = """
    JOB    Ute, serial unknown
    NEED   1 x AL-2  # Alternator
             line 3: AL-2
    NEED   1 x SH-2
             line 4: SH-2
    NEED   1 x TR-21
             line 2: TR-21
    FLAG   line 5: GK-1
             1 x GK-1 -> 1 x GK-2  (table line 16)
             GK-2 isn't on sale, and the table has no replacement for it

    TOTAL  1 job, leaving out 1 flagged line
    ORDER  1 x AL-2  # Alternator
    ORDER  1 x SH-2
    ORDER  1 x TR-21


    """
  shelf_list = "TR-20\nAL-1\nSH-1\nGK-1\n3 x ZZ-1\n"
  check_run(
    changes_table,
    "job Ute\nTR-21\nAL-2\nSH-2\nGK-1\n",
    CommandResult { exit_code: 1, stdout, stderr: "renumber: 1 line flagged\n" },
    shelf_list,
  )
}

test "a kit's part is relabelled singly, and never made into the kit" with scenarios {
  stdout = """
    JOB    Ute, serial unknown
    NEED   1 x KIT-44
             line 2: SL-40
             line 3: 2 x CP-41
             1 x SL-40 + 2 x CP-41 -> 1 x KIT-44  (table line 11)

    JOB    Truck, serial unknown
    NEED   1 x SL-42  # Seal
             line 6: SL-40
             1 x SL-40 -> 1 x SL-42  (table line 12)

    TOTAL  2 jobs
    LABEL  3 x SL-40 as SL-42
    SHELF  1 x SL-42  (2 left)  # Seal
    ORDER  1 x KIT-44


    """
  shelf_list = "3 x SL-40\n2 x CP-41\n"
  check_run(
    changes_table,
    "job Ute\nSL-40\n2 x CP-41\n\njob Truck\nSL-40\n",
    CommandResult { stdout },
    shelf_list,
  )
}

test "there's a label even if no job needs the part, but not for a count of 0" with scenarios {
  stdout = """
    TOTAL  0 jobs
    LABEL  12 x BT-8 as BT-9
    LABEL  1 x SL-40 as SL-42


    """
  shelf_list = "SL-40\n0 x BT-7\n12 x BT-8\n"
  check_run(changes_table, "# nothing this week\n", CommandResult { stdout }, shelf_list)
}

test "a shelf list is refused if relabelling takes a count past 2^63 - 1" with scenarios {
  stderr = "renumber: shelf line 2: the lines for BT-9 add up to more than 2^63 - 1\n"
  shelf_list = "9223372036854775807 x BT-9\nBT-7\n"
  check_run(changes_table, "job Ute\nBT-9\n", CommandResult { exit_code: 2, stderr }, shelf_list)
}

test "a job gets no stock by way of a row that's unsure, or for other serials" with scenarios {
  row = each("A,B,,100", "A,B,,,,,yes")
  with_table(changes_table, [("shelf.txt", "3 x A\n")], () => {
    write_file("table.csv", table_text([row, "A,,,,,1", "B,,,,,1"]))
    result =
      run_command("table.csv --shelf shelf.txt --new-shelf next.txt", input: "serial 99\nB\n")
    expect result.exit_code == 0 and result.stdout.ends_with("TOTAL  1 job\nORDER  1 x B\n\n")
    expect read_file("next.txt") == "3 x A\n"
  })
}

// Turns an ORDER line into the NEED line for the same pieces, and leaves any other line alone.
fn as_need(line: Str) -> Text {
  match line.words().list() {
    ["ORDER", pieces, "x", part] => "NEED   {pieces} x {part}"
    ["ORDER", _, _, "of", part, _, "a", "pack:", pieces, ..] => "NEED   {pieces} x {part}"
    else => "{line}"
  }
}

// A plain model of a total's LABEL lines. `stock` ends as the relabelled shelf.
fn model_labels(world: World, edit stock: List<Int>) -> Text {
  var lines = ""
  for part, count in replace(edit stock, List.filled(part_count, 0)) {
    number = world.shelf_number(part)
    stock[number] += count
    if number != part and count > 0 { lines.add("LABEL  {count} x P{part} as P{number}\n") }
  }

  lines
}

// A plain model of the lines below a total's labels. It meets each need a piece at a time, and
// buys a pack only when there's no piece left. `stock` ends as next week's shelf.
fn model_total(world: World, need_lines: [Text], edit stock: List<Int>) -> Text {
  var shelf_lines = "", order_lines = ""
  for part, pack_size in world.pack_sizes {
    var taken = 0, bought = 0, packs = 0, spare = 0
    for line in need_lines.filter(line => part_named(line) == part) {
      pieces = line.words().get(1)?.to_int() else panic("a need has a quantity")
      for _ in 0..pieces {
        if stock[part] > 0 {
          stock[part] -= 1
          taken += 1
          continue
        }

        if spare == 0 {
          packs += 1
          spare = pack_size else panic("only a part that's on sale is needed")
        }

        spare -= 1
        bought += 1
      }
    }

    if taken > 0 {
      shelf_lines.add("SHELF  {taken} x P{part}  ({stock[part]} left)\n")
    }

    stock[part] += spare
    size = pack_size else continue
    if packs == 0 { continue }
    order_lines.add(
      if size == 1 {
        "ORDER  {packs} x P{part}\n"
      } else {
        "ORDER  {packs.with_noun("pack")} of P{part}".replace(",", "")
          + "  ({size} a pack: {bought} needed, {spare} left over)\n"
      }
    )
  }

  shelf_lines + order_lines
}

test "week after week, the jobs are as they were and the total matches a plain model" (seed: u64)
    with scenarios {
  var rng = random.new(seed)
  world = if each(false, true) {
    make_world_of_changes(edit rng, 3)
  } else {
    make_world(edit rng, 3)
  }

  rows = world.table_rows()
  text = table_text(rows.map(row => row[..]))

  // The shelf may have old numbers, kits, numbers that the table lacks, and several lines for one.
  var stock = List.filled(part_count, 0), first_list = ""
  for _ in 0..rng.below(12) {
    (part, count) = (rng.below(part_count), rng.below(8))
    stock[part] += count
    first_list.add("{count} x p{part}\n")
  }

  with_table(text, [("week0", first_list)], () => {
    for week in 0..3 {
      list = List.filled_by(rng.below(5), _ => make_job(edit rng, world, "Ute"))
      input = list.flat_map(job => job).join("\n")
      plain = run_command("table.csv", input: input)
      written = plain.stdout.lines().map(line => "{as_need(line)}\n").join("")
      flagged = lines_starting(written, "FLAG").size
      left_out = if flagged == 0 { "" } else { ", leaving out {flagged.with_noun("flagged line")}" }
      labels = model_labels(world, edit stock)
      total = model_total(world, lines_starting(written, "NEED"), edit stock)
      stdout = "{written}TOTAL  {list.size.with_noun("job")}{left_out}\n{labels}{total}\n"
      expect run_command("table.csv --shelf week{week} --new-shelf week{week + 1}", input: input)
        == CommandResult { ..plain, stdout }

      var next_list = ""
      for part, count in stock {
        if count > 0 { next_list.add("{count} x P{part}\n") }
      }

      expect read_file("week{week + 1}") == next_list
    }
  })
}
