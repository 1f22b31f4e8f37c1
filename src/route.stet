// Finds the rows that a job might use, the order to try them in, and those that form circles.
import graph { Components, Graph }
import ./catalog { Catalog, Row, gives, includes }
import ./parts { PartNumber }
import ./serials { Serial }

// A row is known by its index in `rows`, which is also its node in the graph. The parts' nodes
// come after the rows'.
pub type Route {
  pub readonly serial: Serial?,
  pub readonly rows: List<Row>,

  // A row comes after those that could give it a part, and after larger kits that want its parts,
  // so a kit isn't missed for a part that comes late. Rows that compete, or that would wait for one
  // another, are in one group, with the largest kits first.
  pub readonly groups: List<List<Int>>,

  // For each part that the job might come to, the rows that take it.
  pub readonly takers: Map<PartNumber, List<Int>>,

  components: Components,
}
  claim every row in @rows { row.serials.fit(@serial) != :outside }
  claim is_closed(@rows, @takers)
  claim every index, row in @rows { is_indexed(@takers, row, index) }

pub spec fn is_indexed(takers: Map<PartNumber, List<Int>>, row: Row, index: Int) -> Bool {
  every part, _ in row.old_parts { takers.has(part) and takers[part].has(index) }
}

// Whether every part that these rows give is among those reached.
pub spec fn is_closed(rows: [Row], reached: Map<PartNumber, List<Int>>) -> Bool {
  every row in rows {
    every part: PartNumber {
      if gives(row.value, part) { reached.has(part) }
    }
  }
}

// Whether this row is among them, or one that it only repeats.
pub spec fn stands_for(rows: [Row], row: Row, serial: Serial?) -> Bool {
  any kept in rows { identical(kept, row) or repeats(row, kept, serial) }
}

// Whether no row is missing that might cover the vehicle, and whose old parts were all reached.
pub spec fn is_complete(
  rows: [Row],
  supplier: Catalog,
  serial: Serial?,
  reached: Map<PartNumber, List<Int>>,
) -> Bool {
  every row in supplier.rows {
    if row.serials.fit(serial) != :outside
        and every part, _ in row.old_parts { reached.has(part) } {
      stands_for(rows, row, serial)
    }
  }
}

// Suppliers often list one replacement for several ranges, which may overlap.
fn repeats(row: Row, earlier: Row, serial: Serial?) -> Bool {
  row.old_parts == earlier.old_parts
    and row.new_parts == earlier.new_parts
    and row.companions == earlier.companions
    and row.is_unsure == earlier.is_unsure
    and row.serials.fit(serial) == :inside
    and earlier.serials.fit(serial) == :inside
}

// Returns the rows whose last old part is the one at position `last`, so that a kit is found once.
fn rows_completed_at(
  supplier: Catalog,
  serial: Serial?,
  reached: Map<PartNumber, List<Int>>,
  last: Size,
) -> List<Row> {
  proved require last < reached.size

  claim every row in result {
    includes(supplier.rows, row) and row.serials.fit(serial) != :outside
  }

  claim every row in supplier.rows {
    if row.old_parts.has(reached.key_at(last))
        and is_among_first(row, reached, last + 1)
        and row.serials.fit(serial) != :outside {
      stands_for(result, row, serial)
    }
  }

  var found = List<Row>()
  rows = supplier.rows_replacing(reached.key_at(last))
  for done, row in rows {
    invariant every earlier in rows[..done] {
      if is_among_first(earlier, reached, last + 1) and earlier.serials.fit(serial) != :outside {
        stands_for(found, earlier, serial)
      }
    }

    has_parts = row.old_parts.all((part, _) => reached.position(part) is some(at) and at <= last)
    if not has_parts or row.serials.fit(serial) == :outside { continue }
    if not found.any(earlier => repeats(row, earlier, serial)) { found.push(row) }
  }

  found
}

spec fn is_among_first(row: Row, reached: Map<PartNumber, List<Int>>, count: Int) -> Bool {
  every part, _ in row.old_parts { reached.position(part) is some(at) and at < count }
}

// Adds the parts that these rows give to the end of `reached`.
fn reach_outputs(rows: [Row], edit reached: Map<PartNumber, List<Int>>) {
  claim is_closed(rows, reached)
  claim reached.size >= old reached.size
  claim every part: PartNumber {
    if (old reached).has(part) {
      reached.position(part) == (old reached).position(part)
    } else if reached.position(part) is some(at) {
      at >= old reached.size
    } else {
      true
    }
  }

  for part in rows.flat_map(row => row.outputs()) { _ = reached.position_or_insert(part, []) }
}

// Returns the rows that might cover the vehicle, and whose old parts the job might all come to.
// It adds the parts that they lead to to `reached`, which is also the queue of parts to visit.
fn reachable_rows(
  supplier: Catalog,
  serial: Serial?,
  edit reached: Map<PartNumber, List<Int>>,
) -> List<Row> {
  claim every row in result {
    includes(supplier.rows, row) and row.serials.fit(serial) != :outside
  }

  claim every part, _ in old reached { reached.has(part) }
  claim is_closed(result, reached)
  claim is_complete(result, supplier, serial, reached)

  var rows = List<Row>(), visited = 0
  while visited < reached.size {
    invariant every row in supplier.rows {
      if is_among_first(row, reached, visited) and row.serials.fit(serial) != :outside {
        stands_for(rows, row, serial)
      }
    }

    found = rows_completed_at(supplier, serial, reached, visited)
    reach_outputs(found, edit reached)
    rows.append(found)
    visited += 1
  }

  rows
}

fn index_rows(rows: [Row], edit takers: Map<PartNumber, List<Int>>) {
  claim every part: PartNumber { takers.has(part) == (old takers).has(part) }
  claim every index, row in rows { is_indexed(takers, row, index) }

  for index, row in rows {
    invariant every done in 0..index { is_indexed(takers, rows[done], done) }

    for part, _ in row.old_parts {
      invariant every done in 0..index { is_indexed(takers, rows[done], done) }
      invariant every taken, _ in row.old_parts {
        _rest.has(taken) or (takers.has(taken) and takers[taken].has(index))
      }

      takers[part].push(index)
    }
  }
}

pub fn find(supplier: Catalog, serial: Serial?, starts: [PartNumber]) -> Route {
  claim result.serial == serial
  claim every row in result.rows { includes(supplier.rows, row) }
  claim every part in starts { result.takers.has(part) }
  claim is_complete(result.rows, supplier, serial, result.takers)

  var takers = Map.of(starts, part => (part, List<Int>()))

  // In the table's order, so that the order of a job's lines doesn't change what it gets.
  rows = reachable_rows(supplier, serial, edit takers).sorted_by(row => row.line)
  index_rows(rows, edit takers)

  // Parts flow from a row to its outputs, and on to the rows that take those.
  flows = rows.map(row => nodes_of(row.outputs(), takers, rows.size)) + takers.values()
  components = Graph.of_lists(flows).strongly_connected_components()
  tied = Graph.of_lists(with_turns(flows, rows, takers)).strongly_connected_components()

  // A component's label is higher than those of the components that it leads to.
  var groups = List<List<Int>>()
  for nodes in reverse tied.to_lists() {
    group = nodes
      .filter(node => node < rows.size)
      .sorted_by(index => (-rows[index].pieces_taken(), -Int(components.labels[index])))
    if not group.is_empty() { groups.push(group) }
  }

  Route { serial, rows, groups, takers, components }
}

// Adds edges among the rows that take a part, from the largest to the smallest, and both ways
// between those of one size.
fn with_turns(
  take edges: List<List<Int>>,
  rows: [Row],
  takers: Map<PartNumber, List<Int>>,
) -> List<List<Int>> {
  // They're sorted so that the order of a job's lines doesn't change the order of the edges.
  for indexes in takers.values().filter(indexes => indexes.size > 1).sorted() {
    queue = indexes.sorted_by(index => -rows[index].pieces_taken())
    for at in 1..queue.size {
      (ahead, behind) = (queue[at - 1], queue[at])
      edges[ahead].push(behind)
      if rows[ahead].pieces_taken() == rows[behind].pieces_taken() { edges[behind].push(ahead) }
    }
  }

  edges
}

fn nodes_of(numbers: [PartNumber], takers: Map<PartNumber, List<Int>>, first: Int) -> List<Int> {
  numbers.map(part => first + (takers.position(part) else panic("a row's parts were reached")))
}

pub fn Route.rows_taking(self, part: Str) -> [Int] {
  from self

  @takers[part]
}

// Returns the rows that take just the same parts as this one, which is among them.
pub fn Route.alternatives(self, index: Size) -> List<Int> {
  claim result.has(index)
  claim every other, row in @rows {
    if row.old_parts == @rows[index].old_parts { result.has(other) }
  }

  wanted = @rows[index].old_parts
  @rows_taking(wanted.key_at(0)).filter(other => @rows[other].old_parts == wanted)
}

pub spec fn Route.takes(self, part: Str) -> Bool {
  any row in @rows { row.old_parts.has(part) }
}

// Whether the row is on the route, and no other there takes just the same parts.
pub spec fn Route.is_only_way(self, row: Row) -> Bool {
  includes(@rows, row) and every other in @rows {
    if other.old_parts == row.old_parts { identical(other, row) }
  }
}

// The parts whose fate may depend on what else the job has.
pub fn Route.kit_parts(self) -> Set<PartNumber> {
  Set.of(@rows.filter(row => row.is_kit()).flat_map(row => row.old_parts.keys()))
}

// A row that's on no circle gives only parts of a lower rank than those it takes.
pub spec fn Route.rank(self, part: Str) -> Int {
  claim result >= 0

  at = @takers.position(part) else return 0
  Int(@components.labels.get(@rows.size + at) else 0)
}

pub spec fn Route.leads_down(self, row: Row) -> Bool {
  every taken, _ in row.old_parts {
    every given: PartNumber {
      if gives(row.value, given) { @rank(given) < @rank(taken) }
    }
  }
}

fn Route.rank_of(self, part: Str) -> Int {
  claim result == @rank(part)

  at = @takers.position(part) else panic("a row's parts were reached")
  @components.labels[@rows.size + at]
}

// Returns the rows that lead from this one back to itself, or none if it's on no circle. A row is
// cleared by its parts' ranks, so no circle could slip through even if the components were wrong.
pub fn Route.circle_through(self, index: Size) -> List<Row>? {
  claim if result is none { @leads_down(@rows[index]) }

  row = @rows[index]
  lowest = row.old_parts.map((part, _) => @rank_of(part)).min() else panic("a row has old parts")
  if row.new_parts.all((part, _) => @rank_of(part) < lowest)
      and row.companions.all((part, _) => @rank_of(part) < lowest) {
    return none
  }

  nodes = @components.members(@components.labels[index])
  nodes.filter(node => node < @rows.size).sorted().map(node => @rows[node])
}
