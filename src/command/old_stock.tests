// Stock whose number has changed, and its LABEL lines.
import server/scenarios { CommandResult, read_file, run_command, write_file }
import ../samples { table_text }
import ./tool { check_run, with_table }

const changes_table = table_text([
  "BT-7,BT-8",
  "BT-8,BT-9",
  "BT-9,,,,,10,,Bolt M8",
  "BT-8,,,,,5",
  "TR-20,TR-21 + 2 x TE-22",
  "TR-21,,,,,1",
  "TE-22,,,,,1",
  "AL-1,AL-2,2 x BT-7",
  "AL-2,,,,,1,,Alternator",
  "SL-40 + 2 x CP-41,KIT-44",
  "SL-40,SL-42",
  "SL-42,,,,,1,,Seal",
  "KIT-44,,,,,1",
  "CP-41,,,,,4",
  "GK-1,GK-2",
  "SH-1,2 x SH-2",
  "SH-2,,,,,1",
])

test "stock counts under its new number" with scenarios {
  stdout = """
    JOB    Ute, serial unknown
    NEED   4 x BT-9  # Bolt M8
             line 2: 4 x BT-7
             4 x BT-7 -> 4 x BT-8  (table line 2)
             4 x BT-8 -> 4 x BT-9  (table line 3)

    TOTAL  1 job
    LABEL  6 x BT-7 as BT-9
    SHELF  4 x BT-9  (2 left)  # Bolt M8


    """
  shelf_list = "6 x BT-7\n"
  check_run(changes_table, "job Ute\n4 x BT-7\n", CommandResult { stdout }, shelf_list)
}

test "relabelled stock adds up, and is on next week's shelf under its new number" with scenarios {
  stdout = """
    JOB    Ute, serial unknown
    NEED   1 x AL-2  # Alternator
             line 2: AL-1
             1 x AL-1 -> 1 x AL-2 with 2 x BT-7  (table line 9)
    NEED   11 x BT-9  # Bolt M8
             line 2: AL-1
             line 3: 9 x BT-9
             1 x AL-1 -> 1 x AL-2 with 2 x BT-7  (table line 9)
             2 x BT-7 -> 2 x BT-8  (table line 2)
             2 x BT-8 -> 2 x BT-9  (table line 3)

    TOTAL  1 job
    LABEL  4 x BT-7 as BT-9
    LABEL  2 x BT-8 as BT-9
    LABEL  2 x SL-40 as SL-42
    SHELF  7 x BT-9  (0 left)  # Bolt M8
    ORDER  1 x AL-2  # Alternator
    ORDER  1 pack of BT-9  (10 a pack: 4 needed, 6 left over)  # Bolt M8


    """
  next_week = """
    JOB    Truck, serial unknown
    NEED   5 x BT-9  # Bolt M8
             line 2: 5 x BT-8
             5 x BT-8 -> 5 x BT-9  (table line 3)
    NEED   1 x SL-42  # Seal
             line 3: SL-40
             1 x SL-40 -> 1 x SL-42  (table line 12)

    TOTAL  1 job
    SHELF  5 x BT-9  (1 left)  # Bolt M8
    SHELF  1 x SL-42  (1 left)  # Seal


    """
  shelf_list = "2 x BT-8\n3 x bt-7  # bin 4\nBT-9  # glovebox\nBT-7\n2 x SL-40\n"
  with_table(changes_table, [("shelf.txt", shelf_list)], () => {
    expect run_command(
      "table.csv --shelf shelf.txt --new-shelf next.txt",
      input: "job Ute\nAL-1\n9 x BT-9\n",
    ) == CommandResult { stdout }
    expect read_file("next.txt") == "6 x BT-9  # bin 4\n2 x SL-42\n"
    expect run_command("table.csv --shelf next.txt", input: "job Truck\n5 x BT-8\nSL-40\n")
      == CommandResult { stdout: next_week }
  })
}

test "stock that hasn't simply changed isn't relabelled, split or flagged" with scenarios {
  stdout = """
    JOB    Ute, serial unknown
    NEED   1 x AL-2  # Alternator
             line 3: AL-2
    NEED   1 x SH-2
             line 4: SH-2
    NEED   1 x TR-21
             line 2: TR-21
    FLAG   line 5: GK-1
             1 x GK-1 -> 1 x GK-2  (table line 16)
             GK-2 isn't on sale, and the table has no replacement for it

    TOTAL  1 job, leaving out 1 flagged line
    ORDER  1 x AL-2  # Alternator
    ORDER  1 x SH-2
    ORDER  1 x TR-21


    """
  shelf_list = "TR-20\nAL-1\nSH-1\nGK-1\n3 x ZZ-1\n"
  check_run(
    changes_table,
    "job Ute\nTR-21\nAL-2\nSH-2\nGK-1\n",
    CommandResult { exit_code: 1, stdout, stderr: "renumber: 1 line flagged\n" },
    shelf_list,
  )
}

test "a kit's part is relabelled singly, and never made into the kit" with scenarios {
  stdout = """
    JOB    Ute, serial unknown
    NEED   1 x KIT-44
             line 2: SL-40
             line 3: 2 x CP-41
             1 x SL-40 + 2 x CP-41 -> 1 x KIT-44  (table line 11)

    JOB    Truck, serial unknown
    NEED   1 x SL-42  # Seal
             line 6: SL-40
             1 x SL-40 -> 1 x SL-42  (table line 12)

    TOTAL  2 jobs
    LABEL  3 x SL-40 as SL-42
    SHELF  1 x SL-42  (2 left)  # Seal
    ORDER  1 x KIT-44


    """
  shelf_list = "3 x SL-40\n2 x CP-41\n"
  check_run(
    changes_table,
    "job Ute\nSL-40\n2 x CP-41\n\njob Truck\nSL-40\n",
    CommandResult { stdout },
    shelf_list,
  )
}

test "there's a label even if no job needs the part, but not for a count of 0" with scenarios {
  stdout = """
    TOTAL  0 jobs
    LABEL  12 x BT-8 as BT-9
    LABEL  1 x SL-40 as SL-42


    """
  shelf_list = "SL-40\n0 x BT-7\n12 x BT-8\n"
  check_run(changes_table, "# nothing this week\n", CommandResult { stdout }, shelf_list)
}

test "a shelf list is refused if relabelling takes a count past 2^63 - 1" with scenarios {
  stderr = "renumber: shelf line 2: the lines for BT-9 add up to more than 2^63 - 1\n"
  shelf_list = "9223372036854775807 x BT-9\nBT-7\n"
  check_run(changes_table, "job Ute\nBT-9\n", CommandResult { exit_code: 2, stderr }, shelf_list)
}

test "a job gets no stock by way of a row that's unsure, or for other serials" with scenarios {
  row = each("A,B,,100", "A,B,,,,,yes")
  with_table(changes_table, [("shelf.txt", "3 x A\n")], () => {
    write_file("table.csv", table_text([row, "A,,,,,1", "B,,,,,1"]))
    result =
      run_command("table.csv --shelf shelf.txt --new-shelf next.txt", input: "serial 99\nB\n")
    expect result.exit_code == 0 and result.stdout.ends_with("TOTAL  1 job\nORDER  1 x B\n\n")
    expect read_file("next.txt") == "3 x A\n"
  })
}

test "stock stops before a change that's only for some serials" with scenarios {
  text = table_text(["A,B", "B,C,,100", "B,,,,,1", "C,,,,,1"])
  input = "job Early\nserial 99\nA\njob Late\nserial 100\nA\n"
  stdout = """
    JOB    Early, serial 99
    NEED   1 x B
             line 3: A
             1 x A -> 1 x B  (table line 2)

    JOB    Late, serial 100
    NEED   1 x C
             line 6: A
             1 x A -> 1 x B  (table line 2)
             1 x B -> 1 x C  (table line 3, serials from 100)

    TOTAL  2 jobs
    LABEL  3 x A as B
    SHELF  1 x B  (2 left)
    ORDER  1 x C


    """
  check_run(text, input, CommandResult { stdout }, shelf_list: "3 x A\n")
}
