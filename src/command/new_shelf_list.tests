// Writing next week's list, with --new-shelf.
import server/scenarios {
  CommandResult, becomes_true, check_all_or_nothing, main_host, read_file, run_command,
  set_disk_fault, start_command, write_file,
}
import ./tool { early_job, small_table, with_table, workshop_table }

test "next week's shelf has what wasn't used and the leftovers, and is never overwritten"
    with scenarios {
  input = "job Ute\nserial FJ40-41200\nWP-100\n\njob Truck\nWP-100\n3 x BT-8\n"
  stdout = """
    JOB    Ute, serial FJ40-41200
    NEED   4 x BT-8  # Bolt M8
             line 3: WP-100
             1 x WP-100 -> 1 x WP-200 with 1 x HA-7 + 4 x BT-8  (table line 2, serials up to FJ40-49999)
    NEED   1 x HA-7
             line 3: WP-100
             1 x WP-100 -> 1 x WP-200 with 1 x HA-7 + 4 x BT-8  (table line 2, serials up to FJ40-49999)
    NEED   1 x WP-200  # Water pump
             line 3: WP-100
             1 x WP-100 -> 1 x WP-200 with 1 x HA-7 + 4 x BT-8  (table line 2, serials up to FJ40-49999)

    JOB    Truck, serial unknown
    NEED   3 x BT-8  # Bolt M8
             line 7: 3 x BT-8
    FLAG   line 6: WP-100
             WP-100 is replaced for some serials, and this job's is missing or written another way:
               1 x WP-100 -> 1 x WP-200 with 1 x HA-7 + 4 x BT-8  (table line 2, serials up to FJ40-49999)
               1 x WP-100 -> 1 x WP-200  (table line 3, serials from FJ40-50000)

    TOTAL  2 jobs, leaving out 1 flagged line
    SHELF  3 x BT-8  (0 left)  # Bolt M8
    SHELF  1 x WP-200  (0 left)  # Water pump
    ORDER  1 pack of BT-8  (10 a pack: 4 needed, 6 left over)  # Bolt M8
    ORDER  1 x HA-7


    """
  next_week = """
    JOB    Trailer, serial unknown
    NEED   5 x BT-8  # Bolt M8
             line 2: 5 x BT-8
    NEED   1 x WP-200  # Water pump
             line 3: WP-200

    TOTAL  1 job
    SHELF  5 x BT-8  (1 left)  # Bolt M8
    ORDER  1 x WP-200  # Water pump


    """
  shelf_list = "# back shed\nwp-200\n2 x BT-8  # bin 4\n\n0 x HA-7\n3 x WP-100\n1x BT-8  # glovebox\n5 x ZZ-1\n"
  next_list = "6 x BT-8  # bin 4\n3 x WP-100\n5 x ZZ-1\n"
  with_table(workshop_table, () => {
    write_file("shelf.txt", shelf_list)
    expect run_command("table.csv --shelf shelf.txt --new-shelf next.txt", input: input)
      == CommandResult { exit_code: 1, stdout, stderr: "renumber: 1 line flagged\n" }
    expect run_command("table.csv --shelf next.txt", input: "job Trailer\n5 x BT-8\nWP-200\n")
      == CommandResult { stdout: next_week }
    expect run_command(
      "table.csv --shelf next.txt --new-shelf next.txt",
      input: "job Trailer\nBT-8\n",
    ) == CommandResult { exit_code: 2, stderr: "renumber: \"next.txt\": it already exists\n" }
    expect read_file("shelf.txt") == shelf_list and read_file("next.txt") == next_list
  })
}

test "with no jobs and no shelf, the new shelf list is empty" with scenarios {
  with_table(workshop_table, () => {
    expect run_command("table.csv --new-shelf next.txt", input: "# nothing this week\n")
      == CommandResult { stdout: "TOTAL  0 jobs\n\n" }
    expect read_file("next.txt") == ""
  })
}

test "there's no new shelf list without a whole total" with scenarios {
  with_table(workshop_table, () => {
    too_many = "job\n{Int.max_value()} x BT-8\njob\nBT-8\n"
    expect run_command("table.csv --new-shelf next.txt", input: too_many).exit_code == 2
    expect run_command("table.csv x --new-shelf next.txt").exit_code == 2

    process = start_command("table.csv --new-shelf next.txt")
    process.close_output()
    process.close_input()
    expect process.wait_for_exit(1m) == 3
    expect read_file("next.txt") is none
  })
}

test "a new shelf list that can't be written leaves no file, and exits with 3" with scenarios {
  with_table(small_table, [("jobs.txt", early_job)], () => {
    set_disk_fault(each(:full, :error))
    result = run_command("table.csv --new-shelf next.txt", input: "B\n")
    expect result.exit_code == 3 and result.stdout.ends_with("9 left over)\n\n")
    expect main_host().edit_disk(disk => disk.files.keys()).sorted() == ["jobs.txt", "table.csv"]
  })
}

test "a kill or a power cut leaves all of the new shelf list or none" with scenarios {
  with_table(workshop_table, () => {
    check_all_or_nothing("table.csv --new-shelf next.txt", input: "BT-8\nCP-41\n")
  })
}

test "of two runs that want the same new shelf list, the later leaves the other's" with scenarios {
  with_table(workshop_table, () => {
    slower = start_command("table.csv --new-shelf next.txt")
    slower.type_text("BT-8\njob\n")
    expect becomes_true(1s, () => slower.stdout().contains("NEED"))
    expect run_command("table.csv --new-shelf next.txt", input: "CP-41\n").exit_code == 0
    slower.close_input()
    expect slower.wait_for_exit(1m) == 3 and read_file("next.txt") == "3 x CP-41\n"
  })
}
