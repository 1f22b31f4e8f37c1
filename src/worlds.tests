// Makes up tables and jobs, and says what their rows mean. The program gets each of them as text,
// and shares no code with what's here.
import random { Rng }
import ./planner { Plan }
import ./samples { one_of, run_text }

pub const part_count = 9

// Parts are numbered from 0, and a part that's wanted twice is listed twice.
pub data Rule {
  takes: List<Int>,
  gives: List<Int>,
  needs: List<Int>,
  series: Text,
  first: Int?,
  last: Int?,
  is_unsure: Bool,
}

pub data Vehicle { series: Text, number: Int }
pub data Line { part: Int, quantity: Int }
pub data World { rules: List<Rule>, pack_sizes: List<Int?>, serial: Vehicle?, lines: List<Line> }

// The series that one table may use. A plain serial's is "".
const table_series: List<List<Text>> = [[""], [""], ["FJ40"], ["FJ40", "FJ45"], ["", "FJ4", "FJ40"]]

// No table knows the last of these.
const all_series: List<Text> = ["", "FJ4", "FJ40", "FJ45", "HJ47"]

// Most rules lead to higher numbers, or nearly every trail would be a circle.
fn parts_after(edit rng: Rng, after: Int, count: Int) -> List<Int> {
  low = if rng.below(15) == 0 { 0 } else { after + 1 }
  List.filled_by(count, _ => low + rng.below(part_count - low))
}

fn sometimes(edit rng: Rng, one_in: Int, value: Int) -> Int? {
  if rng.below(one_in) == 0 { value } else { none }
}

fn make_rule(edit rng: Rng, most_pieces: Int, series: [Text]) -> Rule {
  takes = List.filled_by(1 + rng.below(most_pieces), _ => Int(rng.below(part_count - 3)))
  highest = takes.max() else panic("a rule takes something")
  first = rng.below(4)
  last = first + rng.below(3)
  gives = 1 + rng.below(3)
  needs = rng.below(2)
  Rule {
    takes,
    gives: parts_after(edit rng, highest, gives),
    needs: parts_after(edit rng, highest, needs),
    series: one_of(edit rng, series),
    first: sometimes(edit rng, 3, first),
    last: sometimes(edit rng, 3, last),
    is_unsure: rng.below(15) == 0,
  }
}

fn make_vehicle(edit rng: Rng, usual_series: [Text]) -> Vehicle? {
  if rng.below(8) == 0 { return none }

  series = if rng.below(5) == 0 { all_series[..] } else { usual_series }
  Vehicle { series: one_of(edit rng, series), number: rng.below(6) }
}

fn make_lines(edit rng: Rng) -> List<Line> {
  List.filled_by(rng.below(12), _ => Line { part: rng.below(6), quantity: 1 + rng.below(4) })
}

pub fn make_world(edit rng: Rng, most_pieces: Int) -> World {
  series = one_of(edit rng, table_series)
  World {
    rules: List.filled_by(rng.below(9), _ => make_rule(edit rng, most_pieces, series)),
    pack_sizes: List.filled_by(part_count, _ => if rng.below(8) == 0 {
      none
    } else {
      some(1 + rng.below(4))
    }),
    serial: make_vehicle(edit rng, series),
    lines: make_lines(edit rng),
  }
}

// Most of its rules give one piece for one, so that simple changes form chains and circles.
pub fn make_world_of_changes(edit rng: Rng, most_pieces: Int) -> World {
  var world = make_world(edit rng, most_pieces), rules = List<Rule>()
  for rule in world.rules {
    if rng.below(5) == 0 {
      rules.push(rule)
      continue
    }

    change = Rule { ..rule, takes: [rule.takes[0]], gives: [rng.below(part_count - 2)], needs: [] }
    has_twin = rng.below(3) == 0
    if has_twin {
      rules.push(Rule { ..change, first: none, last: none, is_unsure: false })
    }

    rules.insert(rng.below(rules.size + 1), change)
  }

  World { ..world, rules }
}

// Another vehicle's job, for the same table.
pub fn World.with_new_job(self, edit rng: Rng) -> World {
  series = if @rules.is_empty() { all_series } else { @rules.map(rule => rule.series) }
  World { ..self, serial: make_vehicle(edit rng, series), lines: make_lines(edit rng) }
}

pub fn Rule.has_range(self) -> Bool { @first is not none or @last is not none }

pub fn World.surely_covers(self, rule: Rule) -> Bool {
  if not rule.has_range() { return true }

  Vehicle { series, number } = @serial else return false
  series == rule.series and (rule.first else number) <= number <= (rule.last else number)
}

pub fn World.knows_series(self, series: Str) -> Bool {
  @rules.any(rule => rule.has_range() and rule.series == series)
}

pub fn World.may_cover(self, rule: Rule) -> Bool {
  vehicle = @serial else return true
  can_compare = @knows_series(vehicle.series) and (vehicle.series == "") == (rule.series == "")
  @surely_covers(rule) or not can_compare
}

fn World.single_rules(self, part: Int) -> List<Rule> { @rules.filter(rule => rule.takes == [part]) }

// A plain model of the number that a part's stock counts under, which may be its own.
pub fn World.shelf_number(self, part: Int) -> Int {
  var at = part, first_doubt: Int? = none
  for _ in 0..part_count {
    rules = @single_rules(at)
    next = rules.first()?.gives else [at]
    if next.size > 1
        or next == [at]
        or rules.any(rule => rule.gives != next or rule.needs.size > 0) {
      stop = first_doubt else at
      return if @pack_sizes[at] is none or @pack_sizes[stop] is none { part } else { stop }
    }

    is_in_doubt = rules.all(rule => rule.has_range()) or rules.any(rule => rule.is_unsure)
    if is_in_doubt and first_doubt is none { first_doubt = at }
    at = next[0]
  }

  part  // There were as many changes as parts, so they go round in a circle.
}

fn cell(pieces: [Int], times: Int = 1) -> Text {
  Set.of(pieces).map(part => "{times * pieces.count(it => it == part)} x P{part}").join(" + ")
}

// Writes a serial in one of the ways that people do, which `style` chooses.
fn spell(series: Str, number: Int?, style: Int) -> Text {
  digits = (number else return "").zero_pad(1 + style % 4)
  if series.is_empty() { return digits }

  match style % 3 {
    0 => "{series}-{digits}"
    1 => "{series.lower_ascii()} {digits}"
    else => "{series}/{digits}"
  }
}

// A rule's line in the table is its index plus 2.
pub fn World.table_rows(self) -> List<Text> {
  var rows = List<Text>()
  for index, rule in @rules {
    range = "{spell(rule.series, rule.first, index)},{spell(rule.series, rule.last, index + 1)}"
    unsure = if rule.is_unsure { "yes" } else { "" }
    rows.push("{cell(rule.takes)},{cell(rule.gives)},{cell(rule.needs)},{range},,{unsure}")
  }

  for part, size in @pack_sizes {
    if size is some(pieces) { rows.push("P{part},,,,,{pieces}") }
  }

  rows
}

// A line's number in the job is its index plus 2.
pub fn World.job_lines(self) -> List<Text> {
  first = @serial.map(it => "serial {spell(it.series, it.number, @lines.size)}") else "job"
  var lines: List<Text> = [first]
  for line in @lines { lines.push("{line.quantity} x P{line.part}") }
  lines
}

// Lines that a job may have by mistake, or that mean nothing.
const odd_lines: List<Text> = ["serial 3", "serial ?", "0 x P1", "jbo Truck", "# P1", ""]

// The lines of another vehicle's job, from its job line on, which may have an odd one among them.
pub fn make_job(edit rng: Rng, world: World, name: Str) -> List<Text> {
  var lines = world.with_new_job(edit rng).job_lines()
  if lines[0] == "job" { lines.remove(0) }
  if rng.below(3) == 0 {
    lines.insert(rng.below(lines.size + 1), one_of(edit rng, odd_lines))
  }

  lines.insert(0, "job {name}")
  lines
}

pub fn World.run(self) -> (Plan, Text) { run_text(@table_rows(), @job_lines()) }

pub fn lines_starting(text: Str, word: Str) -> List<Text> {
  text.lines().filter(line => line.starts_with(word)).map(line => "{line}")
}

// A line of the output that begins at the margin, and the indented lines below it.
pub data Entry { heading: Text, details: List<Text> }

pub fn entries_starting(text: Str, word: Str) -> List<Entry> {
  var entries = List<Entry>()
  for line in text.lines() {
    if line.starts_with(" ") {
      entries[entries.size - 1].details.push(line.trim())
    } else {
      entries.push(Entry { heading: line, details: [] })
    }
  }

  entries.filter(entry => entry.heading.starts_with(word))
}

fn serial_text(series: Str, number: Int) -> Text {
  if series.is_empty() { "{number}" } else { "{series}-{number}" }
}

pub Vehicle is Shown {
  fn text(self) -> Text { serial_text(@series, @number) }
}

// How a trail should show this rule, used this many times.
pub fn World.rule_text(self, index: Int, times: Int = 1) -> Text {
  rule = @rules[index]
  companions = if rule.needs.is_empty() { "" } else { " with {cell(rule.needs, times)}" }
  first = rule.first.map(number => serial_text(rule.series, number))
  last = rule.last.map(number => serial_text(rule.series, number))
  range = match (first, last) {
    (some(low), some(high)) => ", serials {low} to {high}"
    (some(low), none) => ", serials from {low}"
    (none, some(high)) => ", serials up to {high}"
    (none, none) => ""
  }

  "{cell(rule.takes, times)} -> {cell(rule.gives, times)}{companions}"
    + "  (table line {index + 2}{range}{if rule.is_unsure { ", unsure" } else { "" }})"
}

pub fn World.line_text(self, index: Int) -> Text {
  "line {index + 2}: {@lines[index].quantity} x P{@lines[index].part}"
}

pub fn World.is_flagged(self, index: Int, text: Str) -> Bool {
  text.lines().has("FLAG   {@line_text(index)}")
}

// The first part that a line of the output names.
pub fn part_named(line: Str) -> Int {
  word = line.words().first_where(word => word.starts_with("P")) else panic("it names a part")
  word[1..].to_int() else panic("a part has a number")
}
