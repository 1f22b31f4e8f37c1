import random
import ./samples { catalog_of }
import ./worlds { Line, World, lines_starting, make_world_of_changes, part_count, part_named }

// A, B, C and D are on sale, and no other number is.
fn changes_in(rows: [Text]) -> List<Text> {
  on_sale: List<Text> = ["A,,,,,1", "B,,,,,5", "C,,,,,10", "D,,,,,1"]
  new_numbers(catalog_of(on_sale + rows)).map((part, end) => "{part} as {end}").sorted()
}

test "simple changes are followed as far as they go, even past a number that's on sale" {
  expect changes_in(["B,C", "X,B", "Y,X", "A,1 x c"]) == ["A as C", "B as C", "X as C", "Y as C"]
}

test "changes that end at a number that isn't on sale count for nothing" {
  expect changes_in(["A,B", each("B,X", "B,X,,100", "B,X,,,,,yes")]).is_empty()
}

test "every single row has to give one piece of the same other number, and nothing else" {
  row = each("A,2 x B", "A,B + C", "A,B,C", "A,B,B", "A,A", "A,B,C,100", "A,C,,100")
  expect changes_in([row]).is_empty()
  expect changes_in(["A,B", row]).is_empty() and changes_in([row, "A,B"]).is_empty()
  expect changes_in(["X,A", "A,B", row]) == ["X as A"]
}

test "rows may repeat one another, but not disagree" {
  expect changes_in([each("A,B", "A,B,,100"), "A,B"]) == ["A as B"]
  expect changes_in(["A,B", "A,C", "B,C"]) == ["B as C"]
}

test "kits don't count either way" {
  kit = each("2 x A,C", "A + D,C", "A + D,C,,100,,,yes", "B + D,A")
  expect changes_in([kit]).is_empty()
  expect changes_in([kit, "A,B"]) == ["A as B"]
  expect changes_in([kit, "A,B,,100"]).is_empty()
}

test "changes that go round in a circle have no end" {
  expect changes_in(["X,A", "A,B", each("B,A", "B,A,,100", "B,A,,,,,yes"), "C,D"]) == ["C as D"]
}

test "stock doesn't follow a change that's only for some serials" {
  expect changes_in([each("A,B,,100", "A,B,,,FJ40-99", "A,B,,0")]).is_empty()
  expect changes_in(["A,B,,,99", "A,B,,100"]).is_empty()
}

test "stock doesn't follow a change that any row is unsure of" {
  expect changes_in(["A,B,,,,,yes"]).is_empty()
  expect changes_in(["A,B", each("A,B,,,,,yes", "A,B,,100,,,yes")]).is_empty()
}

test "stock stops before a change that it can't follow, if that number is on sale" {
  doubt = each(",,100", ",,,,,yes")
  expect changes_in(["A,B", "B,C{doubt}", "C,D"]) == ["A as B", "C as D"]
  expect changes_in(["A,B", "B,X", "X,C{doubt}"]).is_empty()
}

fn new_numbers_in(world: World) -> NewNumbers { new_numbers(catalog_of(world.table_rows())) }

test "the new numbers match a plain model" (seed: u64) {
  var rng = random.new(seed)
  world = make_world_of_changes(edit rng, 3)
  found = new_numbers_in(world)
  for part in 0..part_count {
    end = world.shelf_number(part)
    expect found.get("P{part}") == if end == part { none } else { some("P{end}") }
  }
}

fn orders_for(world: World, part: Str) -> List<Text> {
  (_, text) = World { ..world, lines: [Line { part: part_named(part), quantity: 1 }] }.run()
  lines_starting(text, "ORDER")
}

test "no vehicle gets one thing for an old number and another for its new one" (seed: u64) {
  var rng = random.new(seed)
  world = make_world_of_changes(edit rng, 1)
  for part, end in new_numbers_in(world) {
    for _ in 0..5 {
      job = world.with_new_job(edit rng)
      orders = orders_for(job, part)

      // A row with a range flags a job whose serial it can't use, even if another row repeats it.
      lacks_serial = job.rules.any(rule => job.may_cover(rule) and not job.surely_covers(rule))
      expect orders == orders_for(job, end) or (lacks_serial and orders.is_empty())
    }
  }
}
