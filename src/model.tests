// Tries made-up tables and jobs against a slow, plain reading of the spec, which shares no code
// with the program.
import random
import ./samples { one_of, run_text }
import ./worlds { Rule, Vehicle, World, lines_starting, make_world, part_count }

// With no kits, each piece can be followed alone. This is none if its trail is in doubt.
fn World.follow(self, part: Int, passed: [Int]) -> List<Int>? {
  if passed.has(part) { return none }

  rules = @rules.filter(rule => rule.takes == [part] and @may_cover(rule))
  rule = rules.first() else return @pack_sizes[part].map(_ => List.filled(1, part))
  for other in rules {
    agrees =
      other.gives.sorted() == rule.gives.sorted() and other.needs.sorted() == rule.needs.sorted()
    if not agrees or other.is_unsure or not @surely_covers(other) { return none }
  }

  var pieces = List<Int>()
  for next in rule.gives + rule.needs { pieces.append(try @follow(next, passed + [part])) }
  pieces
}

// The ORDER lines for these needs, which are indexed by part.
fn World.order_lines(self, needs: [Int]) -> List<Text> {
  var lines = List<Text>()
  for part, need in needs {
    expect need >= 0
    if need == 0 { continue }

    size = @pack_sizes[part] else panic("P{part} is needed, but isn't on sale")
    var packs = 0
    while packs * size < need { packs += 1 }
    lines.push(match (size, packs) {
      (1, _) => "ORDER  {need} x P{part}"
      (_, 1) => "ORDER  1 pack of P{part}  ({size} a pack: {need} needed, {size - need} left over)"
      else => "ORDER  {packs} packs of P{part}  ({size} a pack: {need} needed, {packs * size - need} left over)"
    })
  }

  lines
}

test "without kits, the orders and flags are those of following each piece alone" (seed: u64) {
  var rng = random.new(seed)
  for _ in 0..10 {
    world = make_world(edit rng, 1)
    var needs = List.filled(part_count, 0), flags = List<Text>()
    for index, line in world.lines {
      if world.follow(line.part, []) is some(pieces) {
        for piece in pieces { needs[piece] += line.quantity }
      } else {
        flags.push("FLAG   line {index + 2}: {line.quantity} x P{line.part}")
      }
    }

    (_, text) = world.run()
    expect lines_starting(text, "ORDER") == world.order_lines(needs)
    expect lines_starting(text, "FLAG") == flags
  }
}

test "with kits, the steps can be replayed from the table, and leave nothing to replace" (
  seed: u64,
) {
  var rng = random.new(seed)
  for _ in 0..10 {
    world = make_world(edit rng, 3)
    (plan, text) = world.run()
    var needs = List.filled(part_count, 0)
    for index, line in world.lines {
      if not text.contains("FLAG   line {index + 2}:") { needs[line.part] += line.quantity }
    }

    for step in plan.steps {
      rule = world.rules[step.row.line - 2]
      expect world.surely_covers(rule) and not rule.is_unsure
      expect text.contains("(table line {step.row.line}")
      for piece in rule.takes { needs[piece] -= step.times }
      expect needs.all(need => need >= 0)
      for piece in rule.gives + rule.needs { needs[piece] += step.times }
    }

    expect lines_starting(text, "ORDER") == world.order_lines(needs)
    for rule in world.rules.filter(rule => world.may_cover(rule)) {
      expect rule.takes.any(part => needs[part] < rule.takes.count(piece => piece == part))
    }
  }
}

test "neither the order of a job's lines nor its flagged lines change what's ordered" (seed: u64) {
  var rng = random.new(seed)
  for _ in 0..5 {
    world = make_world(edit rng, 3)
    (plan, text) = world.run()
    (_, backward) = World { ..world, lines: world.lines.reversed() }.run()
    expect lines_starting(backward, "ORDER") == lines_starting(text, "ORDER")

    filled = plan.filled.map(request => world.lines[request.source.line - 2])
    (_, alone) = World { ..world, lines: filled }.run()
    expect lines_starting(alone, "ORDER") == lines_starting(text, "ORDER")
    expect lines_starting(alone, "FLAG").is_empty()
  }
}

test "with kits, a table that leaves no room for doubt flags nothing" (seed: u64) {
  var rng = random.new(seed)
  for _ in 0..10 {
    world = make_world(edit rng, 3)
    var rules = List<Rule>()
    for rule in world.rules {
      // A range in a series and a plain one can't both be compared with the vehicle's serial.
      can_compare = rules.all(other => other.series.is_empty() == rule.series.is_empty())
      leads_on = (rule.gives + rule.needs).all(part => rule.takes.all(taken => taken < part))
      has_rival = rules.any(other => {
        other.takes.size == rule.takes.size and other.takes.any(part => rule.takes.has(part))
      })

      if can_compare and leads_on and not has_rival and not rule.is_unsure { rules.push(rule) }
    }

    pack_sizes = world.pack_sizes.map(size => some(size else 1))
    series = rules.first_where(rule => rule.has_range())?.series else ""
    serial = Vehicle { series, number: world.serial?.number else 0 }
    (plan, _) = World { ..world, rules, pack_sizes, serial }.run()
    expect plan.flags.is_empty()
  }
}

test "the made-up jobs use kits, and reach every doubt but an overflow" {
  var rng = random.new(1), reasons = Set<Text>(), kits = 0
  for _ in 0..500 {
    (plan, _) = make_world(edit rng, 3).run()
    for flag in plan.flags { reasons.add(flag.doubt.reason.name) }
    kits += plan.steps.count(step => step.row.old_parts.size > 1)
  }

  expect reasons.size == 7 and kits >= 50
}

test "the made-up vehicles meet ranges in their own series, in another, and of another form" {
  var rng = random.new(1), seen = Set<Text>()
  for _ in 0..200 {
    world = make_world(edit rng, 1)
    vehicle = world.serial else continue
    if vehicle.series.is_empty() { continue }
    for rule in world.rules {
      if not rule.has_range() or not world.lines.any(line => rule.takes == [line.part]) { continue }
      seen.add(
        if not world.knows_series(vehicle.series) {
          "unknown series"
        } else if rule.series == vehicle.series {
          if world.surely_covers(rule) { "inside" } else { "outside" }
        } else {
          if rule.series.is_empty() { "plain range" } else { "another series" }
        }
      )
    }
  }

  expect seen.size == 5
}

// However this world was written down, the lines that aren't flagged get just what they should.
fn World.check_what_is_ordered(self, rows: [Text], lines: [Text]) {
  (plan, text) = run_text(rows, lines)
  filled = plan.filled.map(request => @lines[request.source.line - 2])
  (_, right) = World { ..self, lines: filled }.run()
  expect lines_starting(text, "ORDER") == lines_starting(right, "ORDER")
  expect lines_starting(right, "FLAG").is_empty()
}

// Ways that a serial comes out of an old manual, with its series still there for a person to see.
fn garbled(series: Str, number: Int) -> List<Text> {
  [
    "{series}",
    "{series}{number.zero_pad(6)}",
    "{series}-O{number}",
    "{series} 1-00{number}",
    "{series}-1  00{number}",
    "{series}-{number}-{number + 2}",
    "{series}-{number} to {series}-{number + 2}",
    "{series} no {number}",
    "from {series}-{number}",
    "BJ42/{series}-{number}",
  ]
}

test "a garbled serial in the table may flag a line, but never changes what it gets" (seed: u64) {
  var rng = random.new(seed)
  for _ in 0..10 {
    world = make_world(edit rng, 1)
    at = world.rules.find_where(rule => rule.has_range() and rule.series != "") else continue
    spellings = garbled(world.rules[at].series, rng.below(6))
    var rows = world.table_rows()
    cells = rows[at].split(',').map(cell => "{cell}")
    written = one_of(edit rng, spellings)
    rows[at] = "{cells[..3].join(",")},{written},,,{cells[6]}"
    world.check_what_is_ordered(rows, world.job_lines()) catch e {
      others = (world.rules[..at] + world.rules[at + 1..]).filter(rule => rule.has_range())
      if others.any(rule => written.strip_prefix(rule.series)?.to_u64() is not none) {
        expect e.mistakes is [mistake]
          and mistake.line == at + 2
          and mistake.message.starts_with("{written} needs a separator")
        continue
      }

      // FJ4-0-2 is in the series FJ4-0, which is refused as a second spelling of FJ40.
      expect rows[at].contains(",FJ4-0-2,") and world.knows_series("FJ40")
      expect e.mistakes.all(mistake => mistake.message.starts_with("an earlier row spells"))
    }
  }
}

test "a job's serial with no separator may flag a line, but never changes what it gets" (
  seed: u64,
) {
  var rng = random.new(seed)
  series: List<Text> = [
    "FJ", "FJ0", "FJ4", "FJ40", "FJ400", "FJ400123", "2F", "FJ 5500", "F-J/6000",
  ]
  for _ in 0..10 {
    var world = make_world(edit rng, 1)
    for edit rule in world.rules { rule.series = one_of(edit rng, series) }
    known = world.rules.first_where(rule => rule.has_range()) else continue
    vehicle = Vehicle { series: known.series, number: rng.below(6) }
    world.serial = vehicle

    var lines = world.job_lines()
    joined = vehicle.series.replace(" ", "").replace("-", "").replace("/", "")
    lines[0] = "serial {joined}{vehicle.number.zero_pad(1 + rng.below(3))}"
    world.check_what_is_ordered(world.table_rows(), lines)
  }
}
