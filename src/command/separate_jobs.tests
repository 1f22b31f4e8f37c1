// No job changes what another gets, and each is written as soon as it has been read.
import random
import server/scenarios { CommandResult, becomes_true, run_command, start_command }
import ../samples { table_text }
import ../worlds { lines_starting, make_job, make_world }
import ./tool { early_job, early_order, small_table, with_table }

test "each job has its own serial and its own packs" with scenarios {
  with_table(small_table, () => {
    result = run_command("table.csv", input: "{early_job}job\nserial 100\nA\njob\nB\njob\nA\n")
    expect result.stdout.lines()
        .filter(line => line.starts_with("ORDER") or line.starts_with("FLAG"))
      == [
        "ORDER  1 x A",
        "ORDER  1 pack of B  (10 a pack: 1 needed, 9 left over)",
        "ORDER  1 pack of B  (10 a pack: 1 needed, 9 left over)",
        "FLAG   line 10: A",
      ]
  })
}

test "each job in a list gets just what it would get alone" (seed: u64) with scenarios {
  var rng = random.new(seed)
  world = make_world(edit rng, 3)

  // Some jobs have the same name, and the first may have no job line.
  var list = List.filled_by(2 + rng.below(4), index => make_job(edit rng, world, "Ute {index / 2}"))
  if rng.below(4) == 0 { list[0].remove(0) }

  with_table(table_text(world.table_rows()), () => {
    var stdout = "", lines_before = 0
    for job in list {
      // The blank lines keep the job's line numbers as they are in the list.
      stdout.add(run_command("table.csv", input: "\n".repeat(lines_before) + job.join("\n")).stdout)
      lines_before += job.size
    }

    flagged = lines_starting(stdout, "FLAG").size
    together = run_command("table.csv", input: list.flat_map(job => job).join("\n"))
    expect together
      == if flagged == 0 {
        CommandResult { stdout }
      } else {
        CommandResult {
          exit_code: 1,
          stdout,
          stderr: "renumber: {flagged.with_noun("line")} flagged\n",
        }
      }
  })
}

test "a job is written as soon as the next one starts" with scenarios {
  with_table(small_table, () => {
    process = start_command("table.csv")
    process.type_text("{early_job}job Next\n")
    expect becomes_true(1s, () => process.stdout() == early_order)
    process.close_input()
    expect process.wait_for_exit(1s) == 0
  })
}
