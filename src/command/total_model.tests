// Compares several weeks' totals and shelf lists with a plain model.
import random
import server/scenarios { CommandResult, read_file, run_command }
import ../samples { table_text }
import ../worlds {
  World, lines_starting, make_job, make_world, make_world_of_changes, part_count, part_named,
}
import ./tool { with_table }

// Turns an ORDER line into the NEED line for the same pieces, and leaves any other line alone.
fn as_need(line: Str) -> Text {
  match line.words().list() {
    ["ORDER", pieces, "x", part] => "NEED   {pieces} x {part}"
    ["ORDER", _, _, "of", part, _, "a", "pack:", pieces, ..] => "NEED   {pieces} x {part}"
    else => "{line}"
  }
}

// A plain model of a total's LABEL lines. `stock` ends as the relabelled shelf.
fn model_labels(world: World, edit stock: List<Int>) -> Text {
  var lines = ""
  for part, count in replace(edit stock, List.filled(part_count, 0)) {
    number = world.shelf_number(part)
    stock[number] += count
    if number != part and count > 0 { lines.add("LABEL  {count} x P{part} as P{number}\n") }
  }

  lines
}

// A plain model of the lines below a total's labels. It meets each need a piece at a time, and
// buys a pack only when there's no piece left. `stock` ends as next week's shelf.
fn model_total(world: World, need_lines: [Text], edit stock: List<Int>) -> Text {
  var shelf_lines = "", order_lines = ""
  for part, pack_size in world.pack_sizes {
    var taken = 0, bought = 0, packs = 0, spare = 0
    for line in need_lines.filter(line => part_named(line) == part) {
      pieces = line.words().get(1)?.to_int() else panic("a need has a quantity")
      for _ in 0..pieces {
        if stock[part] > 0 {
          stock[part] -= 1
          taken += 1
          continue
        }

        if spare == 0 {
          packs += 1
          spare = pack_size else panic("only a part that's on sale is needed")
        }

        spare -= 1
        bought += 1
      }
    }

    if taken > 0 {
      shelf_lines.add("SHELF  {taken} x P{part}  ({stock[part]} left)\n")
    }

    stock[part] += spare
    size = pack_size else continue
    if packs == 0 { continue }
    order_lines.add(
      if size == 1 {
        "ORDER  {packs} x P{part}\n"
      } else {
        "ORDER  {packs.with_noun("pack")} of P{part}".replace(",", "")
          + "  ({size} a pack: {bought} needed, {spare} left over)\n"
      }
    )
  }

  shelf_lines + order_lines
}

test "week after week, the jobs are as they were and the total matches a plain model" (seed: u64)
    with scenarios {
  var rng = random.new(seed)
  world = if each(false, true) {
    make_world_of_changes(edit rng, 3)
  } else {
    make_world(edit rng, 3)
  }

  // The shelf may have old numbers, kits, numbers that the table lacks, and several lines for one.
  var stock = List.filled(part_count, 0), first_list = ""
  for _ in 0..rng.below(12) {
    (part, count) = (rng.below(part_count), rng.below(8))
    stock[part] += count
    first_list.add("{count} x p{part}\n")
  }

  with_table(table_text(world.table_rows()), [("week0", first_list)], () => {
    for week in 0..3 {
      list = List.filled_by(rng.below(5), _ => make_job(edit rng, world, "Ute"))
      input = list.flat_map(job => job).join("\n")
      plain = run_command("table.csv", input: input)
      written = plain.stdout.lines().map(line => "{as_need(line)}\n").join("")
      flagged = lines_starting(written, "FLAG").size
      left_out = if flagged == 0 { "" } else { ", leaving out {flagged.with_noun("flagged line")}" }
      labels = model_labels(world, edit stock)
      total = model_total(world, lines_starting(written, "NEED"), edit stock)
      stdout = "{written}TOTAL  {list.size.with_noun("job")}{left_out}\n{labels}{total}\n"
      expect run_command("table.csv --shelf week{week} --new-shelf week{week + 1}", input: input)
        == CommandResult { ..plain, stdout }

      var next_list = ""
      for part, count in stock {
        if count > 0 { next_list.add("{count} x P{part}\n") }
      }

      expect read_file("week{week + 1}") == next_list
    }
  })
}
