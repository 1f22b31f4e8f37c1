// One order for all the jobs, with --total.
import server/scenarios { CommandResult, becomes_true, run_command, start_command }
import ../worlds { lines_starting }
import ./tool { early_job, early_order, small_table, with_table, workshop_table }

test "a total rounds up to packs once, and makes no kit from different jobs" with scenarios {
  input = "job Ute\nserial FJ40-41200\nWP-100\n\n"
    + "job Truck\nserial FJ40-60000\nWP-100\n3 x BT-8\nSL-40\n\n"
    + "job Wagon\n2 x BT-8\n2 x CP-41\n"
  stdout = """
    JOB    Ute, serial FJ40-41200
    NEED   4 x BT-8  # Bolt M8
             line 3: WP-100
             1 x WP-100 -> 1 x WP-200 with 1 x HA-7 + 4 x BT-8  (table line 2, serials up to FJ40-49999)
    NEED   1 x HA-7
             line 3: WP-100
             1 x WP-100 -> 1 x WP-200 with 1 x HA-7 + 4 x BT-8  (table line 2, serials up to FJ40-49999)
    NEED   1 x WP-200  # Water pump
             line 3: WP-100
             1 x WP-100 -> 1 x WP-200 with 1 x HA-7 + 4 x BT-8  (table line 2, serials up to FJ40-49999)

    JOB    Truck, serial FJ40-60000
    NEED   3 x BT-8  # Bolt M8
             line 8: 3 x BT-8
    NEED   1 x SL-40
             line 9: SL-40
    NEED   1 x WP-200  # Water pump
             line 7: WP-100
             1 x WP-100 -> 1 x WP-200  (table line 3, serials from FJ40-50000)

    JOB    Wagon, serial unknown
    NEED   2 x BT-8  # Bolt M8
             line 12: 2 x BT-8
    NEED   2 x CP-41
             line 13: 2 x CP-41

    TOTAL  3 jobs
    ORDER  1 pack of BT-8  (10 a pack: 9 needed, 1 left over)  # Bolt M8
    ORDER  1 pack of CP-41  (4 a pack: 2 needed, 2 left over)
    ORDER  1 x HA-7
    ORDER  1 x SL-40
    ORDER  2 x WP-200  # Water pump


    """
  with_table(workshop_table, () => {
    expect run_command("table.csv --total", input: input) == CommandResult { stdout }
  })
}

test "the total's heading counts every job and every flag" with scenarios {
  (input, heading, exit_code) = each(
    ("", "TOTAL  0 jobs", 0),
    ("job\n", "TOTAL  1 job", 0),
    ("ZZ-1\n", "TOTAL  1 job, leaving out 1 flagged line", 1),
    ("0 x HA-7\njob\nserial ?\n", "TOTAL  2 jobs, leaving out 2 flagged lines", 1),
  )
  with_table(workshop_table, () => {
    result = run_command("table.csv --total", input: input)
    expect result.stdout.ends_with("{heading}\n\n") and result.exit_code == exit_code
  })
}

test "with a total, a job is still written as soon as the next one starts" with scenarios {
  with_table(small_table, () => {
    process = start_command("table.csv --total")
    process.type_text("{early_job}job Next\n")
    expect becomes_true(1s, () => process.stdout() == early_order.replace("ORDER", "NEED "))
  })
}

test "a total may reach 2^63 - 1, and past that only the jobs are written" with scenarios {
  most = Int.max_value()
  input = "job\n{most - 1} x BT-8\njob\nBT-8\n"
  with_table(workshop_table, () => {
    expect run_command("table.csv --total", input: input).stdout
      .ends_with("(10 a pack: {most} needed, 3 left over)  # Bolt M8\n\n")

    result = run_command("table.csv --total", input: "{input}job\nBT-8\njob\nHA-7\n")
    expect result.exit_code == 2 and not result.stdout.contains("TOTAL")
    expect lines_starting(result.stdout, "NEED").size == 4
    expect result.stderr
      == "renumber: there's no total, since the jobs need more than 2^63 - 1 of BT-8\n"
  })
}

test "there's no total if the job list can't be read" with scenarios {
  with_table(workshop_table, () => {
    expect run_command("table.csv x --total")
      == CommandResult { exit_code: 2, stderr: "renumber: \"x\": no such file or folder\n" }
  })
}

test "a second --total loses nothing, and is accepted" with scenarios {
  with_table(workshop_table, () => {
    expect run_command("table.csv --total --total") == CommandResult { stdout: "TOTAL  0 jobs\n\n" }
  })
}
