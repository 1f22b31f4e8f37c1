// Tries made-up jobs that have blank lines and mistyped job lines in them.
import random { Rng }
import ./samples { one_of, run_text }
import ./worlds { World, make_world, part_count }

const warning = "this may be a mistyped job line, so this job's serial isn't used"

// The first three are read as part numbers, and the rest can't be read.
const typos: List<Text> = ["jbo Truck", "Job#3", "Truck # white", "Truck, white", "jöb"]

type Typed = blank | comment | number(Int) | typo(Text)

fn make_typed(edit rng: Rng) -> Typed {
  match rng.below(8) {
    0..=2 => :blank
    3 => :comment
    4 => :typo(one_of(edit rng, typos))
    else => :number(rng.below(part_count))
  }
}

fn Typed.written(self, blank: Str) -> Text {
  match self {
    :blank => blank
    :comment => " # due Friday"
    :number(part) => "2 x p{part}"
    :typo(text) => text
  }
}

fn World.is_suspect(self, typed: [Typed], at: Int) -> Bool {
  is_strange = match typed[at] {
    :blank | :comment => false
    :number(part) => @pack_sizes[part] is none and not @rules.any(rule => rule.takes.has(part))
    :typo(_) => true
  }

  (above, below) = (typed[..at], typed[at + 1..])
  is_strange
    and @serial is some(vehicle)
    and @knows_series(vehicle.series)
    and above.last_where(line => line != :comment) == :blank
    and above.any(line => line is :number(_) | :typo(_))
    and below.any(line => line is :number(_) | :typo(_))
}

test "a suspect line is marked and makes the serial unknown, and no other line does" (seed: u64) {
  var rng = random.new(seed)
  for _ in 0..10 {
    var world = make_world(edit rng, 3)
    for _ in 0..3 { world.pack_sizes[rng.below(part_count)] = none }
    typed = List.filled_by(rng.below(12), _ => make_typed(edit rng))
    suspect = List.filled_by(typed.size, at => world.is_suspect(typed, at))

    // With comments in place of its blank lines, the job has no suspect line.
    serial_line = world.job_lines()[0]
    var plain = typed.map(line => line.written("#"))
    plain.insert(0, if suspect.has(true) { "job" } else { serial_line })
    (_, unmarked) = run_text(world.table_rows(), plain)
    var expected = unmarked.lines().map(line => "{line}")
    for at in 0..typed.size {
      if not suspect[at] { continue }
      flag = expected.find_where(line => line.starts_with("FLAG   line {at + 2}:"))
        else panic("a suspect line is flagged")
      expected.insert(flag + 2, "         {warning}")
    }

    var lines = typed.map(line => line.written(one_of(edit rng, ["", " \t", "\u{a0}"])))
    lines.insert(0, serial_line)
    (_, text) = run_text(world.table_rows(), lines)
    expect text.lines().map(line => "{line}") == expected
  }
}

test "when a typo joins two vehicles' jobs, what's ordered is right for either" (seed: u64) {
  var rng = random.new(seed)
  for _ in 0..10 {
    ute = make_world(edit rng, 3)
    truck = ute.with_new_job(edit rng)
    if ute.lines.is_empty() or truck.lines.is_empty() { continue }

    var lines = ute.job_lines()
    lines.push("")
    lines.push(one_of(edit rng, typos))
    lines.extend(truck.job_lines()[1..])
    (plan, _) = run_text(ute.table_rows(), lines)
    for step in plan.steps { expect not ute.rules[step.row.line - 2].has_range() }
    for order in plan.orders {
      expect not ute.rules.any(rule => rule.takes == [worlds.part_named(order.part)])
    }
  }
}

test "a job whose serial wouldn't be used anyway has no suspect line" {
  rows: List<Text> = ["A,B,,HJ-1", "A,C,,HJ47-1"]
  (first, last) = each(
    ("job", "A"),
    ("serial ?", "A"),
    ("serial FJ40-5", "A"),
    ("serial HJ475", "A"),
    ("serial HJ47-5", "serial HJ47-6"),
  )
  (_, text) = run_text(rows, [first, "A", "", "jbo Truck", "A", last])
  (_, unbroken) = run_text(rows, [first, "A", "#", "jbo Truck", "A", last])
  expect text == unbroken and not text.contains(warning)
}
