// The setup that the tests in this folder share. They run the real main on a simulated machine.
import server/scenarios { CommandResult, run_command }
import ../main
import ../samples { table_text }

pub const small_table = table_text(["A,B,,100", "A,,,,,1", "B,,,,,10"])

// A job for `small_table`, and what it gets.
pub const early_job = "job Early\nserial 99\nA\n"
pub const early_order = "JOB    Early, serial 99\nORDER  1 x A\n         line 3: A\n\n"

pub const workshop_table = table_text([
  "WP-100,WP-200,HA-7 + 4 x BT-8,,FJ40-49999",
  "WP-100,WP-200,,FJ40-50000",
  "WP-200,,,,,1,,Water pump",
  "HA-7,,,,,1",
  "BT-8,,,,,10,,Bolt M8",
  "SL-40 + 2 x CP-41,KIT-44",
  "KIT-44,,,,,1",
  "SL-40,,,,,1",
  "CP-41,,,,,4",
])

// Plays `scene` on a machine that has table.csv and any other files, given by name and contents.
pub fn with_table(table_csv: Str, others: [(Str, Str)] = [], scene: fn()) {
  var files: List<(Str, [u8])> = [("table.csv", table_csv)]
  for (name, contents) in others { files.push((name, contents)) }
  scenarios.run(main.main, autostart: false, files: files, scene)
}

// Checks one run on the job list `input`, which has --shelf if there's a shelf list.
pub fn check_run(table_csv: Str, input: Str, expected: CommandResult, shelf_list: Str? = none) {
  var command = "table.csv", others = List<(Str, Str)>()
  if shelf_list is some(list) {
    command.add(" --shelf shelf.txt")
    others.push(("shelf.txt", list))
  }

  with_table(table_csv, others, () => { expect run_command(command, input: input) == expected })
}
