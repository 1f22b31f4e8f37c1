// Checks which kits are made up, on tables whose rows can each take one turn.
import random { Rng }
import ./worlds { Line, Rule, World, part_count }

// A rule waits for those that give it a part, and for larger kits that want one of its parts.
fn Rule.waits_for(self, other: Rule) -> Bool {
  @takes.any(
    part => other.gives.has(part) or (other.takes.has(part) and other.takes.size > @takes.size)
  )
}

fn Rule.competes_with(self, other: Rule) -> Bool {
  @takes.size == other.takes.size and @takes.any(part => other.takes.has(part))
}

// No rule waits for itself or for a later one, and none competes with another.
fn rules_in_turn(edit rng: Rng) -> List<Rule> {
  var rules = List<Rule>()
  for _ in 0..60 {
    rule = Rule {
      takes: List.filled_by(1 + rng.below(4), _ => Int(rng.below(part_count - 1))),
      gives: [rng.below(part_count)],
      needs: [],
      series: "",
      first: none,
      last: none,
      is_unsure: false,
    }

    can_follow = rules.all(other => not other.waits_for(rule) and not other.competes_with(rule))
    if can_follow and not rule.waits_for(rule) { rules.push(rule) }
  }

  rules
}

test "every kit that can be made up is, largest first, in whatever order the table has them" (
  seed: u64,
) {
  var rng = random.new(seed)
  for _ in 0..10 {
    var rules = rules_in_turn(edit rng)
    lines =
      List.filled_by(10, _ => Line { part: rng.below(part_count), quantity: 1 + rng.below(3) })
    var needs = List.filled(part_count, 0)
    for line in lines { needs[line.part] += line.quantity }
    for rule in rules {
      while rule.takes.all(part => needs[part] >= rule.takes.count(piece => piece == part)) {
        for part in rule.takes { needs[part] -= 1 }
        for part in rule.gives { needs[part] += 1 }
      }
    }

    rng.shuffle(edit rules)
    pack_sizes = List.filled(part_count, some(1))
    (plan, _) = World { rules, pack_sizes, serial: none, lines }.run()
    for part, need in needs {
      expect plan.orders.filter(order => order.part == "P{part}").sum(order => order.packing.packs)
        == need
    }
  }
}
