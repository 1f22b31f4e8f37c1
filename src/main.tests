// Where the command reads from, and how it exits. The tests of its other rules are in command/.
import server/scenarios { CommandResult, run_command, start_command }
import ./command/tool { early_job, early_order, small_table, with_table }
import ./samples { table_text }

test "jobs come from a file or from standard input" with scenarios {
  with_table(small_table, [("jobs.txt", early_job)], () => {
    expect run_command("table.csv jobs.txt") == CommandResult { stdout: early_order }
    expect run_command("table.csv", input: early_job) == CommandResult { stdout: early_order }
    expect run_command("table.csv -", input: "\u{feff}job Early\r\nserial 99\r\nA")
      == CommandResult { stdout: early_order }
    expect run_command("table.csv") == CommandResult {}
  })
}

test "flags are counted, and make it exit with 1" with scenarios {
  with_table(small_table, () => {
    result = run_command("table.csv", input: "job\nZ\njob\n0 x A\n{early_job}")
    expect result.exit_code == 1 and result.stderr == "renumber: 2 lines flagged\n"
  })
}

test "a bad table or a missing file orders nothing, and exits with 2" with scenarios {
  bad_table = table_text(["A,B,,9,8", "A,,,,,1", "C"])
  with_table(small_table, [("bad.csv", bad_table), ("jobs.txt", early_job)], () => {
    expect run_command("bad.csv jobs.txt") == CommandResult {
      exit_code: 2,
      stderr: "renumber: table line 2: first_serial is after last_serial\n"
        + "renumber: table line 4: a row needs either replaced_by or pack\n",
    }

    missing = CommandResult { exit_code: 2, stderr: "renumber: \"x\": no such file or folder\n" }
    expect run_command("x jobs.txt") == missing and run_command("table.csv x") == missing
    expect run_command("").exit_code == 2
  })
}

test "lost output makes it exit with 3" with scenarios {
  with_table(small_table, [("jobs.txt", early_job)], () => {
    process = start_command("table.csv jobs.txt")
    process.close_output()
    expect process.wait_for_exit(1m) == 3
  })
}

const example_table: Str = embed "../examples/table.csv"
const example_jobs: Str = embed "../examples/jobs.txt"
const example_orders: Str = embed "../examples/orders.txt"

// A thorough run also damages these files, and looks for a panic.
test "README.md's example gives its orders" with scenarios {
  with_table(example_table, [("jobs.txt", example_jobs)], () => {
    expect run_command("table.csv jobs.txt").stdout == example_orders
  })
}

test "a spreadsheet's export and a word processor's job list are read as they are" with scenarios {
  text = "\u{feff}Note,Price, Part ,Pack,Replaced_By,Needs,First_Serial,Last_Serial,Unsure\r\n"
    + "\"Bolt, M8\",1.50,bt-8,10,,,,,No\r\n,,,,,,,,\r\n"
  stdout = """
    JOB    Ute, serial unknown
    NEED   12 x BT-8  # Bolt, M8
             line 2: 12x bt-8

    TOTAL  1 job
    ORDER  2 packs of BT-8  (10 a pack: 12 needed, 8 left over)  # Bolt, M8


    """
  with_table(text, [("jobs.txt", "Job: Ute\r\u{200e}\n12x bt-8\r\n")], () => {
    expect run_command("table.csv jobs.txt --total --total") == CommandResult { stdout }
  })
}
