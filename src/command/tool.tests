// The setup that the tests in this folder share. They run the real main on a simulated machine.
import server/scenarios { CommandResult, run_command }
import ../main

// Plays `scene` on a machine that has table.csv and any other files, given by name and contents.
pub fn with_table(table_csv: Str, others: [(Str, Str)] = [], scene: fn()) {
  var files: List<(Str, [u8])> = [("table.csv", table_csv)]
  for (name, contents) in others { files.push((name, contents)) }
  scenarios.run(main.main, autostart: false, files: files, scene)
}

// Checks one run on the job list `input`, which has --shelf if there's a shelf list.
pub fn check_run(table_csv: Str, input: Str, expected: CommandResult, shelf_list: Str? = none) {
  var command = "table.csv", others = List<(Str, Str)>()
  if shelf_list is some(list) {
    command.add(" --shelf shelf.txt")
    others.push(("shelf.txt", list))
  }

  with_table(table_csv, others, () => { expect run_command(command, input: input) == expected })
}
