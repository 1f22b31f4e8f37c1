import random
import ./samples { catalog_of, job_of }
import ./worlds { World, entries_starting, lines_starting, make_world, part_count, part_named }

// The indexes of the job's lines, and of the plan's steps, that a part has come from so far.
data Origins { lines: Set<Int> = Set(), steps: Set<Int> = Set() }

fn Origins.add_all(edit self, other: Origins) {
  @lines.add_all(other.lines)
  @steps.add_all(other.steps)
}

// The program traces backward from each order. This works forward from the job's lines.
fn origins_by_part(world: World, steps: [Step], text: Str) -> List<Origins> {
  var origins = List.filled(part_count, Origins {})
  for index, line in world.lines {
    if not world.is_flagged(index, text) { origins[line.part].lines.add(index) }
  }

  for index, step in steps {
    rule = world.rules[step.row.line - 2]
    var passed_on = Origins { steps: Set.of([Int(index)]) }
    for part in rule.takes { passed_on.add_all(origins[part]) }
    for part in rule.gives + rule.needs { origins[part].add_all(passed_on) }
  }

  origins
}

test "under each order are just the lines and steps that led to it, as the table has them" (
  seed: u64,
) {
  var rng = random.new(seed)
  for round in 0..10 {
    world = make_world(edit rng, 1 + round % 3)
    (plan, text) = world.run()
    origins = origins_by_part(world, plan.steps, text)
    for entry in entries_starting(text, "ORDER") {
      part = part_named(entry.heading)
      lines = origins[part].lines.keys().sorted().map(index => world.line_text(index))
      steps = origins[part].steps.keys().sorted().map(index => {
        world.rule_text(plan.steps[index].row.line - 2, plan.steps[index].times)
      })

      expect not lines.is_empty()
      expect entry.details == lines + steps
    }
  }
}

test "a job's heading has its serial, and says if the table doesn't know its series" (seed: u64) {
  var rng = random.new(seed)
  world = make_world(edit rng, 1)
  serial = world.serial.map(vehicle => vehicle.text()) else "unknown"
  is_strange = world.serial is some(vehicle) and not world.knows_series(vehicle.series)
  remark = if is_strange { " (the table has no ranges in its series)" } else { "" }
  expect lines_starting(world.run().1, "JOB") == ["JOB    (no name), serial {serial}{remark}"]
}

test "a step that gives a part only after a kit took that part isn't in the kit's trail" {
  supplier = catalog_of(["P,P2,G", "P + G,KIT", "P2,,,,,1", "G,,,,,1", "KIT,,,,,1"])
  plan = planner.plan(supplier, job_of(["2 x P", "G"]))
  expect plan.steps.map(step => step.row.line) == [3, 2]
  expect Tracer.new(plan).trail_to("KIT").steps.map(step => step.row.line) == [3]
}
