// Traces each order back to the job's lines.
import ./jobs { Request }
import ./ledger { Step }
import ./parts { PartNumber }
import ./planner { Plan }

// The lines and the replacements that led to a part, each in the order that they came.
pub data Trail { requests: List<Request>, steps: List<Step> }

// Indexes a plan's lines and steps by the parts that they give.
pub type Tracer {
  plan: read Plan,
  asked_by: Map<PartNumber, List<Int>>,
  given_by: Map<PartNumber, List<Int>>,
}

pub fn Tracer.new(plan: Plan) -> Tracer {
  var asked_by = Map<PartNumber, List<Int>>(), given_by = Map<PartNumber, List<Int>>()
  for index, request in plan.filled { asked_by.get_or_insert(request.item.part, []).push(index) }
  for index, step in plan.steps {
    for part in step.row.outputs() { given_by.get_or_insert(part, []).push(index) }
  }

  Tracer { plan, asked_by, given_by }
}

pub fn Tracer.trail_to(self, ordered: Str) -> Trail {
  var requests = Set<Int>(), steps = Set<Int>()

  // Each entry is a part and the step that took it. Only earlier steps can have given it.
  var pending: List<(PartNumber, Int)> = [(ordered, @plan.steps.size)]
  while pending.pop() is some((part, taken_at)) {
    if @asked_by.get(part) is some(indexes) { requests.extend(indexes) }
    givers = @given_by.get(part) else continue
    for index in givers {
      if index >= taken_at or not steps.add(index) { continue }
      for earlier, _ in @plan.steps[index].row.old_parts { pending.push((earlier, index)) }
    }
  }

  Trail {
    requests: requests.keys().sorted().map(index => @plan.filled[index]),
    steps: steps.keys().sorted().map(index => @plan.steps[index]),
  }
}
