// Taking stock from the list that --shelf names.
import server/scenarios { CommandResult, read_file, run_command, write_file }
import ./tool { with_table, workshop_table }

test "stock that keeps its number counts only toward it, and never makes or breaks a kit"
    with scenarios {
  input = "job Ute\n2 x SL-40\n5 x CP-41\n20 x BT-8\nZZ-1\n2 x ZZ-2\n"
  stdout = """
    JOB    Ute, serial unknown
    NEED   20 x BT-8  # Bolt M8
             line 4: 20 x BT-8
    NEED   1 x CP-41
             line 3: 5 x CP-41
    NEED   2 x KIT-44
             line 2: 2 x SL-40
             line 3: 5 x CP-41
             2 x SL-40 + 4 x CP-41 -> 2 x KIT-44  (table line 7)
    FLAG   line 5: ZZ-1
             ZZ-1 isn't on sale, and the table has no replacement for it
    FLAG   line 6: 2 x ZZ-2
             ZZ-2 isn't on sale, and the table has no replacement for it

    TOTAL  1 job, leaving out 2 flagged lines
    SHELF  10 x BT-8  (0 left)  # Bolt M8
    SHELF  1 x CP-41  (3 left)
    SHELF  1 x KIT-44  (0 left)
    ORDER  1 pack of BT-8  (10 a pack: 10 needed, 0 left over)  # Bolt M8
    ORDER  1 x KIT-44


    """
  with_table(workshop_table, () => {
    write_file("shelf.txt", "KIT-44\n2 x SL-40\n4 x CP-41\n10 x BT-8\n")
    expect run_command("table.csv {each("--total ", "")}--shelf shelf.txt", input: input)
      == CommandResult { exit_code: 1, stdout, stderr: "renumber: 2 lines flagged\n" }
  })
}

test "a bad or missing shelf list writes nothing, and exits with 2" with scenarios {
  with_table(workshop_table, () => {
    expect run_command("table.csv --shelf shelf.txt", input: "job Ute\nBT-8\n")
      == CommandResult { exit_code: 2, stderr: "renumber: \"shelf.txt\": no such file or folder\n" }

    write_file("shelf.txt", "6 x BT-8\n\njob Ute\nHA-7\n")
    expect run_command("table.csv --shelf shelf.txt", input: "job Ute\nBT-8\n") == CommandResult {
      exit_code: 2,
      stderr: "renumber: shelf line 3: a shelf list can't have a job line\n",
    }
  })
}

test "a second shelf list, old or new, is refused and not left to replace the first"
    with scenarios {
  (options, name) = each(
    ("--shelf a.txt --shelf b.txt --new-shelf next.txt", "--shelf"),
    ("--shelf a.txt --new-shelf next.txt --shelf=a.txt", "--shelf"),
    ("--new-shelf other.txt --shelf a.txt --new-shelf next.txt", "--new-shelf"),
    ("--new-shelf=next.txt --new-shelf next.txt", "--new-shelf"),
  )
  with_table(workshop_table, () => {
    write_file("a.txt", "3 x BT-8\n")
    write_file("b.txt", "BT-8\n")
    expect run_command("table.csv {options}", input: "job Ute\n4 x BT-8\n")
      == CommandResult { exit_code: 2, stderr: "renumber: {name} was given twice (see --help)\n" }
    expect read_file("next.txt") is none and read_file("other.txt") is none
  })
}
