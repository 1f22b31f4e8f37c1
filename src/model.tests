// Tries made-up tables and jobs against a slow, plain reading of the spec. The model shares no code
// with the program, which gets each table and job as text.
import random { Rng }
import ./planner { Plan }
import ./report
import ./samples { catalog_of, job_of }

const part_count = 9

// Parts are numbered from 0, and a part that's wanted twice is listed twice.
data Rule {
  takes: List<Int>,
  gives: List<Int>,
  needs: List<Int>,
  first: Int?,
  last: Int?,
  is_unsure: Bool,
}

data Line { part: Int, quantity: Int }
data World { rules: List<Rule>, pack_sizes: List<Int?>, serial: Int?, lines: List<Line> }

// Most rules lead to higher numbers, or nearly every trail would be a circle.
fn parts_after(edit rng: Rng, after: Int, count: Int) -> List<Int> {
  low = if rng.below(15) == 0 { 0 } else { after + 1 }
  List.filled_by(count, _ => low + rng.below(part_count - low))
}

fn sometimes(edit rng: Rng, one_in: Int, value: Int) -> Int? {
  if rng.below(one_in) == 0 { value } else { none }
}

fn make_rule(edit rng: Rng, most_pieces: Int) -> Rule {
  takes = List.filled_by(1 + rng.below(most_pieces), _ => Int(rng.below(part_count - 3)))
  highest = takes.max() else panic("a rule takes something")
  first = rng.below(4)
  last = first + rng.below(3)
  gives = 1 + rng.below(3)
  needs = rng.below(2)
  Rule {
    takes,
    gives: parts_after(edit rng, highest, gives),
    needs: parts_after(edit rng, highest, needs),
    first: sometimes(edit rng, 3, first),
    last: sometimes(edit rng, 3, last),
    is_unsure: rng.below(15) == 0,
  }
}

fn make_world(edit rng: Rng, most_pieces: Int) -> World {
  World {
    rules: List.filled_by(rng.below(9), _ => make_rule(edit rng, most_pieces)),
    pack_sizes: List.filled_by(part_count, _ => if rng.below(8) == 0 {
      none
    } else {
      some(1 + rng.below(4))
    }),
    serial: if rng.below(8) == 0 { none } else { some(Int(rng.below(6))) },
    lines: List.filled_by(rng.below(12), _ => Line {
      part: rng.below(6),
      quantity: 1 + rng.below(4),
    }),
  }
}

fn cell(pieces: [Int]) -> Text {
  Set.of(pieces).map(part => "{pieces.count(piece => piece == part)} x P{part}").join(" + ")
}

fn optional(number: Int?) -> Text { number.map(value => "{value}") else "" }

// A rule's line in the table is its index plus 2, and so is a job line's.
fn World.run(self) -> (Plan, Text) {
  var rows = @rules.map(rule => {
    "{cell(rule.takes)},{cell(rule.gives)},{cell(rule.needs)},{optional(rule.first)},"
      + "{optional(rule.last)},,{if rule.is_unsure { "yes" } else { "" }}"
  })

  for part, size in @pack_sizes {
    if size is some(pieces) { rows.push("P{part},,,,,{pieces}") }
  }

  var lines: List<Text> = [@serial.map(serial => "serial {serial}") else "job"]
  for line in @lines { lines.push("{line.quantity} x P{line.part}") }

  supplier = catalog_of(rows.map(row => row[..]))
  job = job_of(lines.map(line => line[..]))
  plan = planner.plan(supplier, job)
  text = report.job_text(supplier, job, plan)
  (plan, text)
}

fn World.surely_covers(self, rule: Rule) -> Bool {
  serial = @serial else return rule.first is none and rule.last is none
  (rule.first else serial) <= serial <= (rule.last else serial)
}

fn World.may_cover(self, rule: Rule) -> Bool { @serial is none or @surely_covers(rule) }

// With no kits, each piece can be followed alone. This is none if its trail is in doubt.
fn World.follow(self, part: Int, passed: [Int]) -> List<Int>? {
  if passed.has(part) { return none }

  rules = @rules.filter(rule => rule.takes == [part] and @may_cover(rule))
  rule = rules.first() else return @pack_sizes[part].map(_ => List.filled(1, part))
  for other in rules {
    agrees =
      other.gives.sorted() == rule.gives.sorted() and other.needs.sorted() == rule.needs.sorted()
    if not agrees or other.is_unsure or not @surely_covers(other) { return none }
  }

  var pieces = List<Int>()
  for next in rule.gives + rule.needs { pieces.append(try @follow(next, passed + [part])) }
  pieces
}

// The ORDER lines for these needs, which are indexed by part.
fn World.order_lines(self, needs: [Int]) -> List<Text> {
  var lines = List<Text>()
  for part, need in needs {
    expect need >= 0
    if need == 0 { continue }

    size = @pack_sizes[part] else panic("P{part} is needed, but isn't on sale")
    var packs = 0
    while packs * size < need { packs += 1 }
    lines.push(match (size, packs) {
      (1, _) => "ORDER  {need} x P{part}"
      (_, 1) => "ORDER  1 pack of P{part}  ({size} a pack: {need} needed, {size - need} left over)"
      else => "ORDER  {packs} packs of P{part}  ({size} a pack: {need} needed, {packs * size - need} left over)"
    })
  }

  lines
}

fn lines_starting(text: Str, word: Str) -> List<Text> {
  text.lines().filter(line => line.starts_with(word)).map(line => "{line}")
}

test "without kits, the orders and flags are those of following each piece alone" (seed: u64) {
  var rng = random.new(seed)
  for _ in 0..10 {
    world = make_world(edit rng, 1)
    var needs = List.filled(part_count, 0), flags = List<Text>()
    for index, line in world.lines {
      if world.follow(line.part, []) is some(pieces) {
        for piece in pieces { needs[piece] += line.quantity }
      } else {
        flags.push("FLAG   line {index + 2}: {line.quantity} x P{line.part}")
      }
    }

    (_, text) = world.run()
    expect lines_starting(text, "ORDER") == world.order_lines(needs)
    expect lines_starting(text, "FLAG") == flags
  }
}

test "with kits, the steps can be replayed from the table, and leave nothing to replace" (
  seed: u64,
) {
  var rng = random.new(seed)
  for _ in 0..10 {
    world = make_world(edit rng, 3)
    (plan, text) = world.run()
    var needs = List.filled(part_count, 0)
    for index, line in world.lines {
      if not text.contains("FLAG   line {index + 2}:") { needs[line.part] += line.quantity }
    }

    for step in plan.steps {
      rule = world.rules[step.row.line - 2]
      expect world.surely_covers(rule) and not rule.is_unsure
      expect text.contains("(table line {step.row.line}")
      for piece in rule.takes { needs[piece] -= step.times }
      expect needs.all(need => need >= 0)
      for piece in rule.gives + rule.needs { needs[piece] += step.times }
    }

    expect lines_starting(text, "ORDER") == world.order_lines(needs)
    for rule in world.rules.filter(rule => world.may_cover(rule)) {
      expect rule.takes.any(part => needs[part] < rule.takes.count(piece => piece == part))
    }
  }
}

test "neither the order of a job's lines nor its flagged lines change what's ordered" (seed: u64) {
  var rng = random.new(seed)
  for _ in 0..5 {
    world = make_world(edit rng, 3)
    (plan, text) = world.run()
    (_, backward) = World { ..world, lines: world.lines.reversed() }.run()
    expect lines_starting(backward, "ORDER") == lines_starting(text, "ORDER")

    filled = plan.filled.map(request => world.lines[request.source.line - 2])
    (_, alone) = World { ..world, lines: filled }.run()
    expect lines_starting(alone, "ORDER") == lines_starting(text, "ORDER")
    expect lines_starting(alone, "FLAG").is_empty()
  }
}

test "with kits, a table that leaves no room for doubt flags nothing" (seed: u64) {
  var rng = random.new(seed)
  for _ in 0..10 {
    world = make_world(edit rng, 3)
    var rules = List<Rule>()
    for rule in world.rules {
      leads_on = (rule.gives + rule.needs).all(part => rule.takes.all(taken => taken < part))
      has_rival = rules.any(other => {
        other.takes.size == rule.takes.size and other.takes.any(part => rule.takes.has(part))
      })

      if leads_on and not has_rival and not rule.is_unsure { rules.push(rule) }
    }

    pack_sizes = world.pack_sizes.map(size => some(size else 1))
    (plan, _) = World { ..world, rules, pack_sizes, serial: world.serial else 0 }.run()
    expect plan.flags.is_empty()
  }
}

test "the made-up jobs use kits, and reach every doubt but an overflow" {
  var rng = random.new(1), reasons = Set<Text>(), kits = 0
  for _ in 0..500 {
    (plan, _) = make_world(edit rng, 3).run()
    for flag in plan.flags { reasons.add(flag.doubt.reason.name) }
    kits += plan.steps.count(step => step.row.old_parts.size > 1)
  }

  expect reasons.size == 7 and kits >= 50
}
