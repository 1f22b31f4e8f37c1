// Turns a job into orders and flags.
import ./attempt { Attempt, Doubt }
import ./catalog { Catalog, Row, confirms, includes, is_placed, may_cover }
import ./jobs { Job, Request }
import ./ledger { Order, Step, gained, go_round, requested, supplied }
import ./parts { PartNumber, amount }
import ./serial_use { SerialUse, trusted_serial }
import ./serials { is_within }
import ./suspects { may_be_two_jobs }

// A line that nothing is ordered for. `trail` leads from its number to the part that's in doubt.
pub data Flag { request: Request, trail: List<Row>, stopped_at: PartNumber, doubt: Doubt }

pub data Plan {
  filled: List<Request>,
  steps: List<Step>,
  orders: List<Order>,
  flags: List<Flag>,
  serial_use: SerialUse,
}

// The next step on the way from a part to one that's in doubt, which may be the part itself.
type Link = in_doubt | replaced(row: Row, next: PartNumber)

spec fn is_doubted_or_taken(tried: Attempt, part: Str) -> Bool {
  tried.doubts.has(part) or any step in tried.books.steps { step.row.old_parts.has(part) }
}

// Has an entry for each part that leads to a doubt, by way of parts that all pass `can_pass`.
fn links_to_doubts(tried: Attempt, can_pass: fn(Str) -> Bool) -> Map<PartNumber, Link> {
  claim every part, _ in result { is_doubted_or_taken(tried, part) }

  var links = Map<PartNumber, Link>()
  for part, _ in tried.doubts {
    if can_pass(part) { links[part] = :in_doubt }
  }

  for step in reverse tried.books.steps {
    outputs = step.row.outputs()
    next = outputs.first_where(part => links.has(part)) else continue
    for part, _ in step.row.old_parts {
      if not links.has(part) and can_pass(part) { links[part] = :replaced(step.row, next) }
    }
  }

  links
}

// A line that comes to a doubt with no kit on the way is flagged whatever else the job has. Such
// lines go first, since what they gave to kits may be all that puts the other lines in doubt.
fn links_to_flag(tried: Attempt, open: [Request]) -> Map<PartNumber, Link> {
  claim every part, _ in result { is_doubted_or_taken(tried, part) }

  links = links_to_doubts(tried, part => not tried.depends_on_kit(part))
  if open.any(request => links.has(request.item.part)) { return links }

  links_to_doubts(tried, _ => true)
}

fn flag_for(request: Request, tried: Attempt, links: Map<PartNumber, Link>) -> Flag? {
  claim if result is some(flag) { flag.request == request and links.has(request.item.part) }

  var part = copy request.item.part, trail = List<Row>()
  loop {
    link = try links.get(part)
    :replaced(row, next) = link
      else return Flag { request, trail, stopped_at: part, doubt: tried.doubts[part] }

    trail.push(row)
    part = next
  }
}

spec fn copies(line: Request, requests: [Request], flags: [Flag]) -> Int {
  requests.count(request => request == line) + flags.count(flag => flag.request == line)
}

spec fn is_open_to_doubt(supplier: Catalog, job: Job, part: Str) -> Bool {
  not supplier.on_sale.has(part)
    or requested(job.requests, part) > Int.max_value()
    or any row in supplier.rows {
      row.old_parts.has(part) and may_cover(supplier, row, trusted_serial(supplier, job))
    }
}

// Half of a replacement is no use, so a line whose trail reaches any doubt is flagged whole, and
// the job is worked out again without it.
pub fn plan(supplier: Catalog, job: Job) -> Plan {
  // Every replacement is a row of the supplier's, just as it was read.
  claim every step in result.steps { includes(supplier.rows, step.row) }

  // No replacement is for other serials, or is one that the table is unsure of.
  claim every step in result.steps {
    is_within(job.serial, step.row.serials) and not step.row.is_unsure
  }

  // A job with a suspect line never gets a replacement that depends on a serial.
  claim if may_be_two_jobs(supplier, job) {
    every step in result.steps { step.row.serials is :every_vehicle }
  }

  // Nor does one whose serial is in no series of the table's, or may be in two.
  claim if job.serial is some(given) and not is_placed(supplier, given) {
    every step in result.steps { step.row.serials is :every_vehicle }
  }

  // The plan says truly which serial it went by, if any.
  claim every step in result.steps { is_within(result.serial_use.serial(), step.row.serials) }

  // Every row for the same old parts that might be for this vehicle surely is, and says the same.
  claim every step in result.steps {
    every other in supplier.rows {
      if other.old_parts == step.row.old_parts
          and may_cover(supplier, other, trusted_serial(supplier, job)) {
        confirms(other, step.row, trusted_serial(supplier, job))
      }
    }
  }

  // No trail behind an order goes round in a circle, however long, even by way of kits or
  // companions.
  claim not go_round(result.steps)

  // Less their leftovers, the orders are just what the filled lines come to, with every companion.
  claim every part: PartNumber {
    supplied(result.orders, part) == requested(result.filled, part) + gained(result.steps, part)
  }

  // Every order is for a part that's on sale, in its listed packs, and none of those is spare.
  claim every order in result.orders {
    supplier.on_sale.get(order.part) == order.listing
      and 0 <= order.packing.leftover < order.listing.pack_size
  }

  // The need that's printed is the true one, and no part has a second order with its own leftovers.
  claim every order in result.orders { order.need == supplied(result.orders, order.part) }
  claim every i in 0..result.orders.size {
    every j in 0..i { result.orders[j].part != result.orders[i].part }
  }

  // No row that might be for this vehicle has a whole set of its old parts left in the orders.
  claim every row in supplier.rows {
    if may_cover(supplier, row, trusted_serial(supplier, job)) {
      any part, quantity in row.old_parts { supplied(result.orders, part) < quantity }
    }
  }

  // So I'm never told to order a number that has been replaced, or may have been, by itself.
  claim every order in result.orders {
    every row in supplier.rows {
      if row.old_parts.size == 1 and amount(row.old_parts, order.part) == 1 {
        not may_cover(supplier, row, trusted_serial(supplier, job))
      }
    }
  }

  // A number that's on sale, and that no row might replace, is flagged only if it's past counting.
  claim every flag in result.flags { is_open_to_doubt(supplier, job, flag.request.item.part) }

  // Each line is filled or flagged, and never both.
  claim every line: Request {
    copies(line, result.filled, result.flags) == copies(line, job.requests, [])
  }

  decision = serial_use.decide(supplier, job)
  serial = decision.serial()
  var open = copy job.requests, flags = List<Flag>()
  loop {
    invariant every line: Request { copies(line, open, flags) == copies(line, job.requests, []) }

    invariant every part: PartNumber { requested(open, part) <= requested(job.requests, part) }
    invariant every flag in flags { is_open_to_doubt(supplier, job, flag.request.item.part) }

    tried = attempt.run(supplier, serial, open)
    if tried.doubts.is_empty() {
      return Plan {
        filled: open,
        steps: tried.books.steps,
        orders: tried.books.orders(supplier),
        flags,
        serial_use: decision,
      }
    }

    links = links_to_flag(tried, open)
    prove every part, _ in links { is_open_to_doubt(supplier, job, part) }
    var rest = List<Request>()
    for at, request in open {
      invariant every line: Request {
        copies(line, rest, flags) + copies(line, open[at..], []) == copies(line, job.requests, [])
      }

      invariant every part: PartNumber { requested(rest, part) <= requested(open[..at], part) }
      invariant every flag in flags { is_open_to_doubt(supplier, job, flag.request.item.part) }

      if flag_for(request, tried, links) is some(flag) {
        flags.push(flag)
      } else {
        rest.push(request)
      }
    }

    if rest.size == open.size { panic("every doubt is on some line's trail") }
    open = rest
  }
}
