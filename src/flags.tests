// Checks the flags on made-up jobs with kits, from what's printed and the table alone.
import random
import ./attempt { Reason }
import ./worlds {
  Entry, Line, Rule, World, entries_starting, lines_starting, make_world, part_count, part_named,
}

// A printed flag. Its rows are given by their rules' indexes.
data PrintedFlag { part: Int, trail: List<Int>, stopped_at: Int, reason: Reason, rows: List<Int> }

fn World.rule_shown_as(self, line: Str) -> Int {
  @rule_indexes().first_where(index => @rule_text(index) == line)
    else panic("{line} isn't a row of the table")
}

fn World.read_flag(self, entry: Entry) -> PrintedFlag {
  at = entry.details.find_where(line => line.starts_with("P")) else panic("a flag has a reason")
  explanation = entry.details[at]
  PrintedFlag {
    part: part_named(entry.heading),
    trail: entry.details[..at].map(line => @rule_shown_as(line)),
    stopped_at: part_named(explanation),
    reason: Reason.all.first_where(reason => explanation.contains(reason.message))
      else panic("{explanation} isn't a reason"),
    rows: entry.details[at + 1..].map(line => @rule_shown_as(line)),
  }
}

fn World.rule_indexes(self) -> List<Int> { List.filled_by(@rules.size, index => Int(index)) }

fn Rule.outputs(self) -> List<Int> { @gives + @needs }

fn Rule.whole_sets(self, pieces: [Int]) -> Int {
  sets = @takes.map(part => pieces[part] / @takes.count(piece => piece == part))
  sets.min() else panic("a rule takes something")
}

fn Rule.says_the_same_as(self, other: Rule) -> Bool {
  @takes.sorted() == other.takes.sorted()
    and @gives.sorted() == other.gives.sorted()
    and @needs.sorted() == other.needs.sorted()
    and @is_unsure == other.is_unsure
}

fn Rule.is_rival_of(self, other: Rule) -> Bool {
  @takes.size == other.takes.size
    and @takes.any(part => other.takes.has(part))
    and not @says_the_same_as(other)
}

// The parts that these rules lead to from `starts`, which are among them.
fn parts_reached(starts: [Int], rules: [Rule]) -> Set<Int> {
  var reached = Set.of(starts)
  for _ in 0..part_count {
    for rule in rules {
      if rule.takes.any(part => reached.has(part)) { reached.extend(rule.outputs()) }
    }
  }

  reached
}

fn Rule.leads_to(self, other: Rule, rules: [Rule]) -> Bool {
  reached = parts_reached(@outputs(), rules)
  other.takes.any(part => reached.has(part))
}

// The rules that the job could have enough pieces for, if no rule used any up.
fn World.usable_rules(self) -> List<Rule> {
  rules = @rules.filter(rule => @may_cover(rule))
  var most = List.filled(part_count, 0)
  loop {
    var next = List.filled(part_count, 0)
    for line in @lines { next[line.part] += line.quantity }
    for rule in rules {
      // A circle would go on adding pieces, and no kit needs anything like this many.
      for part in rule.outputs() { next[part] += min(rule.whole_sets(most), 100) }
    }

    if next == most { return rules.filter(rule => rule.whole_sets(most) > 0) }
    most = next
  }
}

fn World.check_trail(self, flag: PrintedFlag) {
  usable = @usable_rules()
  var parts: List<Int> = [flag.part]
  for rule in flag.trail.map(index => @rules[index]) {
    expect @surely_covers(rule) and not rule.is_unsure and usable.has(rule)
    expect rule.takes.any(part => parts.has(part))
    parts = rule.outputs()
  }

  expect parts.has(flag.stopped_at)
}

fn World.check_reason(self, flag: PrintedFlag) {
  part = flag.stopped_at
  rules = flag.rows.map(index => @rules[index])
  takers = @rule_indexes().filter(index => @rules[index].takes.has(part))
  is_on_sale = @pack_sizes[part] is not none
  usable = @usable_rules()
  could_all_be_used = rules.all(rule => usable.has(rule))
  would_be_used = rules.any(rule => usable.has(rule) and rule.takes.has(part))
  match flag.reason {
    :dead_end => expect not is_on_sale and takers.is_empty() and rules.is_empty()
    :out_of_range => {
      expect not is_on_sale and flag.rows == takers
      expect not rules.is_empty() and not rules.any(rule => @may_cover(rule))
    }
    :partial_kit => {
      expect not is_on_sale and flag.rows == takers.filter(index => @may_cover(@rules[index]))
      expect not rules.is_empty() and rules.all(rule => rule.takes.size > 1)
    }
    :needs_serial => {
      expect would_be_used and could_all_be_used
      expect rules.any(rule => not @surely_covers(rule))
    }
    :unsure => expect would_be_used and rules.size == 1 and rules[0].is_unsure
    :disagreement => {
      expect would_be_used and could_all_be_used
      expect rules.all(rule => @surely_covers(rule) and rules.any(it => it.is_rival_of(rule)))
    }
    :circular => {
      expect would_be_used
      expect rules.all(rule => @may_cover(rule) and rules.all(it => rule.leads_to(it, rules)))
    }
    :too_many => panic("the made-up quantities are small")
  }
}

// Whether nothing that this part might lead to could give a person pause.
fn World.is_beyond_doubt(self, start: Int) -> Bool {
  covering = @rules.filter(rule => @may_cover(rule))
  usable = @usable_rules()
  parts_reached([start], usable).all(part => {
    takers = usable.filter(rule => rule.takes.has(part))
    has_way_out = @pack_sizes[part] is not none or takers.any(rule => rule.takes.size == 1)
    has_way_out and takers.all(rule => {
      @surely_covers(rule)
        and not rule.is_unsure
        and not rule.leads_to(rule, covering)
        and usable.filter(other => other.takes.size == rule.takes.size).all(other => {
          not other.takes.any(taken => rule.takes.has(taken))
            or (@surely_covers(other) and other.says_the_same_as(rule))
        })
    })
  })
}

test "each flag's trail is the table's, and its reason is true" (seed: u64) {
  var rng = random.new(seed)
  for round in 0..10 {
    world = make_world(edit rng, 1 + round % 3)
    for entry in entries_starting(world.run().1, "FLAG") {
      flag = world.read_flag(entry)
      world.check_trail(flag)
      world.check_reason(flag)
    }
  }
}

test "a line that can't come to a doubt is ordered, whatever else is flagged" (seed: u64) {
  var rng = random.new(seed)
  for _ in 0..10 {
    world = make_world(edit rng, 3)
    (_, text) = world.run()
    for index, line in world.lines {
      if world.is_beyond_doubt(line.part) { expect not world.is_flagged(index, text) }
    }
  }
}

test "the made-up jobs have lines beyond doubt that go into kits, beside lines that are flagged" {
  var rng = random.new(1), jobs = 0
  for _ in 0..500 {
    world = make_world(edit rng, 3)
    (plan, _) = world.run()
    kits = plan.steps.map(step => world.rules[step.row.line - 2]).filter(it => it.takes.size > 1)
    has_clear_kit = world.lines.any(line => {
      kits.any(kit => kit.takes.has(line.part)) and world.is_beyond_doubt(line.part)
    })

    if has_clear_kit and not plan.flags.is_empty() { jobs += 1 }
  }

  expect jobs >= 10
}

// Returns what's ordered with its trails, and which lines are flagged.
fn World.outcome(self) -> (List<Entry>, List<Text>) {
  (_, text) = @run()
  (entries_starting(text, "ORDER"), lines_starting(text, "FLAG"))
}

test "a line with a dead end of its own changes nothing for the other lines" (seed: u64) {
  var rng = random.new(seed)
  for _ in 0..10 {
    world = make_world(edit rng, 3)

    // The table has neither of the two parts after its last, so the first leads to a dead end.
    gives = List.filled_by(1 + rng.below(4), _ => Int(rng.below(6))) + [part_count + 1]
    rule = Rule {
      takes: [part_count],
      gives,
      needs: [],
      series: "",
      first: none,
      last: none,
      is_unsure: false,
    }

    lines = world.lines + [Line { part: part_count, quantity: 1 }]
    longer = World { ..world, rules: world.rules + [rule], lines }
    (orders, flags) = world.outcome()
    expect longer.outcome() == (orders, flags + ["FLAG   {longer.line_text(lines.size - 1)}"])
  }
}
