// One pass along a job's route, which makes every replacement that's certain and notes the rest.
part proofs/attempt

import ./catalog { Catalog, Row, confirms, feeds, gives, includes, is_circle }
import ./jobs { Request }
import ./ledger { Ledger, Step, go_round, requested }
import ./parts { PartNumber, Quantity }
import ./reach { is_complete }
import ./route { Route }
import ./serials { Serial, is_within }

// Each message follows a part number.
pub table Reason | message: Str {
  dead_end       | "isn't on sale, and the table has no replacement for it"
  out_of_range   | "isn't on sale, and is only replaced for other serials"
  partial_kit    | "is only replaced in a kit, which the rest of the order doesn't complete"
  needs_serial   | "is replaced for some serials, and this job's is missing or written another way"
  unsure         | "has a replacement that the table is unsure of"
  disagreement   | "is taken by rows that disagree"
  circular       | "has replacements that go round in a circle"
  too_many       | "leads to a quantity that's too large to count"
}

// Why a trail stops at a part, with the rows that a person would want to check.
pub data Doubt { reason: Reason, rows: List<Row> = [] }

pub data Attempt {
  books: Ledger,
  doubts: Map<PartNumber, Doubt> = Map(),

  // The parts that kits on the route take. They're only gathered if there are doubts.
  kit_parts: Set<PartNumber> = Set(),
}

// Whether another line, by adding to a kit, could have changed what became of this part.
pub fn Attempt.depends_on_kit(self, part: Str) -> Bool {
  if @kit_parts.has(part) { return true }

  doubt = @doubts.get(part) else return false
  doubt.reason == :circular and doubt.rows.any(row => row.is_kit())
}

pub spec fn has_set(books: Ledger, row: Row) -> Bool {
  every part, quantity in row.old_parts { books.need(part) >= quantity }
}

// How many times over the job has this row's old parts. A part that's in doubt goes no further.
fn Attempt.whole_sets(self, row: Row) -> Int {
  claim if @doubts.is_empty() { (result > 0) == has_set(@books, row) }

  if row.old_parts.any((part, _) => @doubts.has(part)) { return 0 }

  sets = row.old_parts.map((part, quantity) => @books.need(part) / quantity)
  sets.min() else panic("a row has old parts")
}

// Returns this row, and any others of its size that want one of its parts when there's too little
// for them all. Larger kits have had their turn, and smaller rows get what's left.
fn Attempt.contenders(self, path: Route, index: Size) -> List<Row> {
  claim result.has(path.rows[index])
  claim every row in result { includes(path.rows, row) }
  claim if result.size <= 1 { path.is_only_way(path.rows[index]) }

  size = path.rows[index].pieces_taken()
  var indexes = Set.of(path.alternatives(index))
  for part, _ in path.rows[index].old_parts {
    invariant every other in path.alternatives(index) { indexes.has(other) }

    var takers = List<Int>(), wanted = i128(0)
    for other in path.rows_taking(part) {
      row = path.rows[other]
      sets = @whole_sets(row)
      if sets == 0 or row.pieces_taken() != size { continue }
      takers.push(other)
      wanted += sets * row.old_parts[part]
    }

    if wanted > @books.need(part) { indexes.extend(takers) }
  }

  indexes.keys().sorted().map(other => path.rows[other])
}

// Decides whether a row may be used, given the rows that contend with it and the circle it's on.
fn objection(serial: Serial?, contenders: [Row], circle: List<Row>?) -> Doubt? {
  claim (result is none)
    == (contenders.size <= 1
      and circle is none
      and every row in contenders { row.serials.fit(serial) != :unknown and not row.is_unsure })

  if contenders.any(row => row.serials.fit(serial) == :unknown) {
    return Doubt { reason: :needs_serial, rows: contenders }
  }

  if contenders.size > 1 { return Doubt { reason: :disagreement, rows: contenders } }
  if contenders.any(row => row.is_unsure) { return Doubt { reason: :unsure, rows: contenders } }
  if circle is some(rows) { return Doubt { reason: :circular, rows } }

  none
}

fn Attempt.hold_back(edit self, rows: [Row], doubt: Doubt) {
  claim identical(@books, old @books)
  claim every part, _ in @doubts {
    (old @doubts).has(part) or any row in rows { row.old_parts.has(part) }
  }

  claim @doubts.size >= old @doubts.size

  for row in rows {
    for part, _ in row.old_parts { @doubts[part] = doubt }
  }
}

// Whether the route has reached every part that the job needs.
spec fn is_on_route(books: Ledger, path: Route) -> Bool {
  every part: PartNumber {
    if books.need(part) > 0 { path.reached.has(part) }
  }
}

// Whether the row has no alternative, and is on no circle.
spec fn is_clear(path: Route, row: Row) -> Bool { path.is_only_way(row) and path.leads_down(row) }

// Uses the row as often as it can, or holds back its parts. Either way, it has no whole sets left.
fn Attempt.try_row(edit self, path: Route, index: Size) {
  proved require path.serial == @books.serial

  claim @books.serial == old @books.serial and @books.requests == old @books.requests
  claim @doubts.size >= old @doubts.size
  claim every part, _ in @doubts { (old @doubts).has(part) or path.takes(part) }
  claim if is_on_route(old @books, path) { is_on_route(@books, path) }
  claim every step in @books.steps {
    is_clear(path, step.row) or any earlier in old @books.steps { identical(earlier, step) }
  }

  row = path.rows[index]
  times = Quantity.of(@whole_sets(row)) else panic("only a row with a whole set is tried")
  contenders = @contenders(path, index)
  if objection(@books.serial, contenders, path.circle_through(index)) is some(doubt) {
    return @hold_back(contenders, doubt)
  }

  @books.replace(Step { row, times }) catch _ {
    @hold_back([row], Doubt { reason: :too_many, rows: [row] })
  }
}

// Explains a part that isn't on sale, and that no row took.
fn why_unavailable(supplier: Catalog, serial: Serial?, part: Str) -> Doubt {
  rows = supplier.rows_replacing(part)
  kits = rows.filter(row => row.serials.fit(serial) != :outside)
  if not kits.is_empty() { return Doubt { reason: :partial_kit, rows: kits } }

  Doubt { reason: if rows.is_empty() { :dead_end } else { :out_of_range }, rows }
}

// Tries rows until none has a whole set left.
fn Attempt.follow(edit self, path: Route) {
  proved require path.serial == @books.serial and is_on_route(@books, path)

  claim @books.serial == old @books.serial and @books.requests == old @books.requests
  claim @doubts.size >= old @doubts.size
  claim every part, _ in @doubts { (old @doubts).has(part) or path.takes(part) }
  claim is_on_route(@books, path)
  claim every step in @books.steps {
    is_clear(path, step.row) or any earlier in old @books.steps { identical(earlier, step) }
  }

  claim if @doubts.is_empty() {
    every row in path.rows { not has_set(@books, row) }
  }

  for group in path.groups {
    // One row may complete a larger kit in its group, so the search starts again after each.
    while group.find_where(index => @whole_sets(path.rows[index]) > 0) is some(at) {
      @try_row(path, group[at])
    }
  }

  // The groups' order rests on a library that's only tested. It should leave nothing for this loop,
  // which makes sure that no replaced number is ordered whatever the order was.
  while path.rows.find_where(row => @whole_sets(row) > 0) is some(index) { @try_row(path, index) }
}

// Whether every row that might be used in this one's place bears it out.
pub spec fn is_undisputed(supplier: Catalog, row: Row, serial: Serial?) -> Bool {
  every other in supplier.rows {
    if other.old_parts == row.old_parts and other.serials.fit(serial) != :outside {
      confirms(other, row, serial)
    }
  }
}

pub spec fn could_be_doubted(
  supplier: Catalog,
  serial: Serial?,
  requests: [Request],
  part: Str,
) -> Bool {
  not supplier.on_sale.has(part)
    or requested(requests, part) > Int.max_value()
    or any row in supplier.rows {
      row.old_parts.has(part) and row.serials.fit(serial) != :outside
    }
}

pub fn run(supplier: Catalog, serial: Serial?, requests: [Request]) -> Attempt {
  claim result.books.serial == serial
  claim every step in result.books.steps {
    includes(supplier.rows, step.row) and is_undisputed(supplier, step.row, serial)
  }

  claim not go_round(result.books.steps)
  claim every part, _ in result.doubts { could_be_doubted(supplier, serial, requests, part) }
  claim if result.doubts.is_empty() { result.books.requests == requests }
  claim if result.doubts.is_empty() {
    every part, need in result.books.needs { need == 0 or supplier.on_sale.has(part) }
  }

  claim if result.doubts.is_empty() {
    every row in supplier.rows {
      if row.serials.fit(serial) != :outside { not has_set(result.books, row) }
    }
  }

  path = route.find(supplier, serial, requests.map(request => request.item.part))
  var attempt = Attempt { books: Ledger.new(serial) }
  for at, request in requests {
    invariant is_on_route(attempt.books, path)
    invariant attempt.books.steps.is_empty()
    invariant every part: PartNumber { attempt.books.need(part) <= requested(requests[..at], part) }
    invariant every part, _ in attempt.doubts { requested(requests[..at], part) > Int.max_value() }

    attempt.books.request(request) catch e { attempt.doubts[e.part] = Doubt { reason: :too_many } }
  }

  attempt.follow(path)
  proof clear_steps_form_no_circle(path, attempt.books.steps)
  prove every step in attempt.books.steps { is_undisputed(supplier, step.row, serial) } by {
    only_way_is_undisputed(supplier, path, step.row)
  }

  proof if attempt.doubts.is_empty() { no_other_row_has_a_set(supplier, path, attempt.books) }

  for part, need in attempt.books.needs {
    if need > 0 and not supplier.on_sale.has(part) and not attempt.doubts.has(part) {
      attempt.doubts[part] = why_unavailable(supplier, serial, part)
    }
  }

  if not attempt.doubts.is_empty() { attempt.kit_parts = path.kit_parts() }
  attempt
}
