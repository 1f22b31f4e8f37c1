// Kits, and the trails that can't be followed.
import server/scenarios { CommandResult }
import ../samples { table_text }
import ./tool { check_run }

test "a circle, an unsure row and rows that disagree flag only their own lines" with scenarios {
  text = table_text(["A,B", "B,C", "C,B", "D,E,,,,,yes", "F,E", "F,G", "E,,,,,1", "G,,,,,1"])
  input = "job Ute\nA\nD\nF\n2 x E\n"
  stdout = """
    JOB    Ute, serial unknown
    ORDER  2 x E
             line 5: 2 x E
    FLAG   line 2: A
             1 x A -> 1 x B  (table line 2)
             B has replacements that go round in a circle:
               1 x B -> 1 x C  (table line 3)
               1 x C -> 1 x B  (table line 4)
    FLAG   line 3: D
             D has a replacement that the table is unsure of:
               1 x D -> 1 x E  (table line 5, unsure)
    FLAG   line 4: F
             F is taken by rows that disagree:
               1 x F -> 1 x E  (table line 6)
               1 x F -> 1 x G  (table line 7)


    """
  stderr = "renumber: 3 lines flagged\n"
  check_run(text, input, CommandResult { exit_code: 1, stdout, stderr })
}

test "the larger kit comes first, and a part that completes no kit is flagged" with scenarios {
  text = table_text(["A + B,MINOR", "A + B + C,MAJOR", "MINOR,,,,,1", "MAJOR,,,,,1"])
  input = "job Ute\n2 x A\n2 x B\nC\n\njob Truck\nC\n"
  stdout = """
    JOB    Ute, serial unknown
    ORDER  1 x MAJOR
             line 2: 2 x A
             line 3: 2 x B
             line 4: C
             1 x A + 1 x B + 1 x C -> 1 x MAJOR  (table line 3)
    ORDER  1 x MINOR
             line 2: 2 x A
             line 3: 2 x B
             1 x A + 1 x B -> 1 x MINOR  (table line 2)

    JOB    Truck, serial unknown
    FLAG   line 7: C
             C is only replaced in a kit, which the rest of the order doesn't complete:
               1 x A + 1 x B + 1 x C -> 1 x MAJOR  (table line 3)


    """
  stderr = "renumber: 1 line flagged\n"
  check_run(text, input, CommandResult { exit_code: 1, stdout, stderr })
}
