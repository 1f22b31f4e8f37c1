// When a job's serial is used, and when a suspect line or its series rules that out.
import server/scenarios { CommandResult }
import ../samples { table_text }
import ./tool { check_run }

const pump_table = table_text([
  "WP-1,WP-2,,,FJ40-49999",
  "WP-1,WP-3,,FJ40-50000",
  "WP-2,,,,,1",
  "WP-3,,,,,1",
  "HA-7,,,,,1",
  "OF-1,OF-2,,FJ40-60000",
  "OF-2,,,,,1",
])

test "the parts below a mistyped job line don't get the serial above it" with scenarios {
  input = "job Ute\nserial FJ40-41200\nHA-7\n\njbo Truck\nWP-1\n"
  stdout = """
    JOB    Ute, serial unknown
    ORDER  1 x HA-7
             line 3: HA-7
    FLAG   line 5: jbo Truck
             JBO TRUCK isn't on sale, and the table has no replacement for it
             this may be a mistyped job line, so this job's serial isn't used
    FLAG   line 6: WP-1
             WP-1 is replaced for some serials, and this job's is missing or written another way:
               1 x WP-1 -> 1 x WP-2  (table line 2, serials up to FJ40-49999)
               1 x WP-1 -> 1 x WP-3  (table line 3, serials from FJ40-50000)


    """
  stderr = "renumber: 2 lines flagged\n"
  check_run(pump_table, input, CommandResult { exit_code: 1, stdout, stderr })
}

test "an unreadable line can be suspect, and the next job keeps its serial" with scenarios {
  input = "job Ute\nserial FJ40-41200\nWP-1\n\n# due Friday\nTruck, white\nHA-7\n\n"
    + "job Wagon\nserial FJ40-100\nWP-1\n"
  stdout = """
    JOB    Ute, serial unknown
    ORDER  1 x HA-7
             line 7: HA-7
    FLAG   line 3: WP-1
             WP-1 is replaced for some serials, and this job's is missing or written another way:
               1 x WP-1 -> 1 x WP-2  (table line 2, serials up to FJ40-49999)
               1 x WP-1 -> 1 x WP-3  (table line 3, serials from FJ40-50000)
    FLAG   line 6: Truck, white
             a part number should be plain ASCII, with no plus, comma or semicolon
             this may be a mistyped job line, so this job's serial isn't used

    JOB    Wagon, serial FJ40-100
    ORDER  1 x WP-2
             line 11: WP-1
             1 x WP-1 -> 1 x WP-2  (table line 2, serials up to FJ40-49999)


    """
  stderr = "renumber: 2 lines flagged\n"
  check_run(pump_table, input, CommandResult { exit_code: 1, stdout, stderr })
}

test "an unknown number isn't suspect if it's first, last or after no blank line" with scenarios {
  input = "job Ute\nserial FJ40-41200\n\nZZ-1\nHA-7\nZZ-2\n\nWP-1\n\nZZ-3\n\n"
    + "job Truck\nHA-7\n\nZZ-4\nZZ-5\n"
  stdout = """
    JOB    Ute, serial FJ40-41200
    ORDER  1 x HA-7
             line 5: HA-7
    ORDER  1 x WP-2
             line 8: WP-1
             1 x WP-1 -> 1 x WP-2  (table line 2, serials up to FJ40-49999)
    FLAG   line 4: ZZ-1
             ZZ-1 isn't on sale, and the table has no replacement for it
    FLAG   line 6: ZZ-2
             ZZ-2 isn't on sale, and the table has no replacement for it
    FLAG   line 10: ZZ-3
             ZZ-3 isn't on sale, and the table has no replacement for it

    JOB    Truck, serial unknown
    ORDER  1 x HA-7
             line 13: HA-7
    FLAG   line 15: ZZ-4
             ZZ-4 isn't on sale, and the table has no replacement for it
    FLAG   line 16: ZZ-5
             ZZ-5 isn't on sale, and the table has no replacement for it


    """
  stderr = "renumber: 5 lines flagged\n"
  check_run(pump_table, input, CommandResult { exit_code: 1, stdout, stderr })
}

test "a serial with no hyphen may be in a series that's three digits longer" with scenarios {
  rows: List<Text> = ["FP-1,FP-2,,HZJ-100", "OF-1,OF-2,,HZJ105-100", "FP-2,,,,,1", "OF-2,,,,,1"]
  input = "job Wagon\nserial HZJ10512345\nFP-1\n"
  stdout = """
    JOB    Wagon, serial HZJ10512345 (its series may be HZJ or HZJ105, so put a hyphen after it)
    FLAG   line 3: FP-1
             FP-1 is replaced for some serials, and this job's is missing or written another way:
               1 x FP-1 -> 1 x FP-2  (table line 2, serials from HZJ-100)


    """
  stderr = "renumber: 1 line flagged\n"
  check_run(table_text(rows), input, CommandResult { exit_code: 1, stdout, stderr })
}

test "a serial has to be in the range, in a known series and first in its job" with scenarios {
  text = table_text(["W-1,W-2,,FJ40-100,FJ40-199", "W-2,,,,,1"])
  input = "job Last\nserial fj40 000199\nW-1\njob Past\nserial FJ40-200\nW-1\n"
    + "job Other\nserial HJ47-150\nW-1\njob Late\nW-1\nserial FJ40-150\n"
  stdout = """
    JOB    Last, serial FJ40-199
    ORDER  1 x W-2
             line 3: W-1
             1 x W-1 -> 1 x W-2  (table line 2, serials FJ40-100 to FJ40-199)

    JOB    Past, serial FJ40-200
    FLAG   line 6: W-1
             W-1 isn't on sale, and is only replaced for other serials:
               1 x W-1 -> 1 x W-2  (table line 2, serials FJ40-100 to FJ40-199)

    JOB    Other, serial HJ47-150 (the table has no ranges in its series)
    FLAG   line 9: W-1
             W-1 is replaced for some serials, and this job's is missing or written another way:
               1 x W-1 -> 1 x W-2  (table line 2, serials FJ40-100 to FJ40-199)

    JOB    Late, serial unknown
    FLAG   line 11: W-1
             W-1 is replaced for some serials, and this job's is missing or written another way:
               1 x W-1 -> 1 x W-2  (table line 2, serials FJ40-100 to FJ40-199)
    FLAG   line 12: serial FJ40-150
             a serial has to come straight after its job line, so this job's isn't used


    """
  stderr = "renumber: 4 lines flagged\n"
  check_run(text, input, CommandResult { exit_code: 1, stdout, stderr })
}

// README.md gives this among its limits.
test "a range's end of HZJ105 is read as number 105 of the series HZJ" with scenarios {
  text = table_text(["OF-1,OF-2,,HZJ105-100", "W-1,W-2,,HZJ105", "W-2,,,,,1"])
  input = "job Ute\nserial HZJ-500\nW-1\njob Wagon\nserial HZJ105-500\nW-1\n"
  stdout = """
    JOB    Ute, serial HZJ-500
    ORDER  1 x W-2
             line 3: W-1
             1 x W-1 -> 1 x W-2  (table line 3, serials from HZJ-105)

    JOB    Wagon, serial HZJ105-500
    FLAG   line 6: W-1
             W-1 is replaced for some serials, and this job's is missing or written another way:
               1 x W-1 -> 1 x W-2  (table line 3, serials from HZJ-105)


    """
  stderr = "renumber: 1 line flagged\n"
  check_run(text, input, CommandResult { exit_code: 1, stdout, stderr })
}
