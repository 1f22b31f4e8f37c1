// The line ends and invisible marks that come with job and shelf lists from other programs.
import random { Rng }
import server/scenarios {
  CommandResult, becomes_true, read_file, run_command, start_command, write_file,
}
import ../samples { line_ends, one_of, table_text }
import ./tool { check_run, early_job, early_order, small_table, with_table, workshop_table }

test "no part is lost from a list whose lines end with a CR alone" with scenarios {
  with_table(small_table, () => {
    expect run_command("table.csv", input: early_job.replace("\n", each("\r", "\r\r\n")))
      == CommandResult { stdout: early_order }
  })
}

test "a list whose lines end with a CR alone isn't held until it ends" with scenarios {
  with_table(small_table, () => {
    process = start_command("table.csv")
    process.type_text("{early_job}job Next\n".replace("\n", "\r"))
    expect becomes_true(1s, () => process.stdout() == early_order)
  })
}

test "no part is lost after a word processor's soft line break" with scenarios {
  with_table(small_table, () => {
    expect run_command("table.csv", input: early_job.replace("\n", "\u{b}"))
      == CommandResult { stdout: early_order }
  })
}

test "however lines end or arrive, each job is written when the next starts" (seed: u64)
    with scenarios {
  var rng = random.new(seed)
  end = one_of(edit rng, line_ends)
  kinds: List<Text> = ["serial 99", "A", "2 x B # bolts", "Z", ""]
  with_table(small_table, () => {
    process = start_command("table.csv")
    var so_far = ""
    for _ in 0..3 {
      lines = List.filled_by(rng.below(5), _ => "{one_of(edit rng, kinds)}\n").join("")
      typed = "{lines}job Next\n".replace("\n", end)
      first = typed.first_bytes(rng.below(typed.size))
      process.type_text(first)
      expected = run_command("table.csv", input: so_far + lines).stdout
      process.type_text(typed[first.size..])
      expect becomes_true(1s, () => process.stdout() == expected)
      so_far.add("{lines}job Next\n")
    }

    process.close_input()
    _ = process.wait_for_exit(1s)
  })
}

test "a shelf list's lines may end as a job list's do" with scenarios {
  lines = "2 x BT-8 # bin 4\n\nBT-8".replace("\n", line_ends[each(0..line_ends.size)])
  with_table(workshop_table, () => {
    write_file("shelf.txt", lines)
    expect run_command("table.csv --shelf shelf.txt", input: "BT-8\n").stdout
      .ends_with("TOTAL  1 job\nSHELF  1 x BT-8  (2 left)  # Bolt M8\n\n")
  })
}

const early_or_late_table =
  table_text(["W,EARLY,,,FJ40-49999", "W,LATE,,FJ40-50000", "EARLY,,,,,1", "LATE,,,,,1", "B,,,,,1"])

test "a page break after a description doesn't hide a job, a part or stock" with scenarios {
  stdout = """
    JOB    Ute, serial FJ40-100
    NEED   1 x B
             line 3: B # bolt

    JOB    Truck, serial unknown
    NEED   2 x LATE
             line 6: 2 x LATE
    FLAG   line 5: W # pump
             W is replaced for some serials, and this job's is missing or written another way:
               1 x W -> 1 x EARLY  (table line 2, serials up to FJ40-49999)
               1 x W -> 1 x LATE  (table line 3, serials from FJ40-50000)

    TOTAL  2 jobs, leaving out 1 flagged line
    SHELF  1 x B  (3 left)
    SHELF  2 x LATE  (4 left)


    """
  shelf_list = "4 x B # bin 1\u{c}6 x LATE\n"
  check_run(
    early_or_late_table,
    "job Ute\nserial FJ40-100\nB # bolt\u{c}job Truck\nW # pump\u{c}2 x LATE\n",
    CommandResult { exit_code: 1, stdout, stderr: "renumber: 1 line flagged\n" },
    shelf_list,
  )
}

test "an invisible mark doesn't hide a job line, flag a part or refuse a shelf list"
    with scenarios {
  stdout = """
    JOB    Ute, serial FJ40-100
    NEED   1 x B
             line 3: B

    JOB    Truck, serial FJ40-60000
    NEED   1 x LATE
             line 6: W
             1 x W -> 1 x LATE  (table line 3, serials from FJ40-50000)

    TOTAL  2 jobs
    SHELF  1 x B  (1 left)
    ORDER  1 x LATE


    """
  input = "job Ute\nserial FJ40-100\n\u{202a}B\u{202c}\n"
    + "\u{202a}job Truck\n\u{2066}serial FJ40-60000\u{2069}\n\u{61c}W\u{180e}\n"
  shelf_list = "2 x \u{202a}B\u{202c}\u{fe0f}\n"
  check_run(early_or_late_table, input, CommandResult { stdout }, shelf_list)
}

fn any_list(edit rng: Rng, kinds: [Text]) -> Text {
  List
    .filled_by(rng.below(12), _ => { one_of(edit rng, kinds) + one_of(edit rng, line_ends) })
    .join("")
}

fn any_marks(edit rng: Rng) -> Text {
  var marks = ""
  while rng.below(3) == 0 {
    (first, last) = one_of(edit rng, samples.invisible_marks)
    marks.push_char(Char(u32(first + rng.below(last - first + 1))))
  }

  marks
}

fn with_marks(edit rng: Rng, text: Str) -> Text {
  var marked = any_marks(edit rng)
  for letter in text.chars { marked.add("{letter}{any_marks(edit rng)}") }
  marked
}

test "invisible marks anywhere in either list never change an answer" (seed: u64) with scenarios {
  var rng = random.new(seed)
  input = any_list(edit rng, [
    "job Ute", "job\nserial FJ40-7", "WP-100", "2 x BT-8 # bolt", "ZZ", "# due", "",
  ])
  shelf_list = any_list(edit rng, ["3 x BT-8 # bin 4", "HA-7", "0 x ZZ", "# shed", ""])
  with_table(workshop_table, () => {
    write_file("shelf.txt", shelf_list)
    plain = run_command("table.csv --shelf shelf.txt --new-shelf plain.txt", input: input)
    write_file("shelf.txt", with_marks(edit rng, shelf_list))
    marked = with_marks(edit rng, input)
    expect run_command("table.csv --shelf shelf.txt --new-shelf marked.txt", input: marked) == plain
    expect plain.exit_code <= 1 and read_file("marked.txt") == read_file("plain.txt")
  })
}
