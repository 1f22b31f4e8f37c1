// Puts the rows that a job might use in the order to try them, and finds those that form circles.
import graph { Components, Graph }
import ./catalog { Catalog, Row, gives, includes }
import ./nodes { Nodes }
import ./parts { PartNumber }
import ./reach { is_closed, is_complete, position_of, reachable_rows }
import ./serials { Serial }

// A row is known by its index in `rows`.
pub type Route {
  pub readonly serial: Serial?,
  pub readonly rows: List<Row>,

  // A row comes after those that could give it a part, and after larger kits that want its parts,
  // so a kit isn't missed for a part that comes late. Rows that compete, or that would wait for one
  // another, are in one group, with the largest kits first.
  pub readonly groups: List<List<Int>>,

  // The parts that the job might come to.
  pub readonly reached: Set<PartNumber>,

  // For each of those parts, in the same order, the rows that take it.
  takers: List<List<Int>>,

  components: Components,
}
  claim every row in @rows { row.serials.fit(@serial) != :outside }
  claim is_closed(@rows, @reached)
  claim every index, row in @rows { is_indexed(@takers, @reached, row, index) }

spec fn is_indexed(takers: [List<Int>], reached: Set<PartNumber>, row: Row, index: Int) -> Bool {
  every part, _ in row.old_parts { is_taker(takers, reached, part, index) }
}

spec fn is_taker(takers: [List<Int>], reached: Set<PartNumber>, part: Str, index: Int) -> Bool {
  reached.position(part) is some(at) and at < takers.size and takers[at].has(index)
}

fn index_rows(rows: [Row], reached: Set<PartNumber>) -> List<List<Int>> {
  claim every index, row in rows { is_indexed(result, reached, row, index) }

  var takers = List.filled(reached.size, List<Int>())
  for index, row in rows {
    for part, _ in row.old_parts {
      invariant every taken, _ in row.old_parts {
        _rest.has(taken) or is_taker(takers, reached, taken, index)
      }

      takers[position_of(part, reached)].push(index)
    }
  }

  takers
}

pub fn find(supplier: Catalog, serial: Serial?, starts: [PartNumber]) -> Route {
  claim result.serial == serial
  claim every row in result.rows { includes(supplier.rows, row) }
  claim every part in starts { result.reached.has(part) }
  claim is_complete(result.rows, supplier, serial, result.reached)

  var reached = Set.of(starts)

  // In the table's order, so that the order of a job's lines doesn't change what it gets.
  rows = reachable_rows(supplier, serial, edit reached).sorted_by(row => row.line)
  takers = index_rows(rows, reached)
  nodes = Nodes { rows, reached }
  flows = nodes.flows(takers)
  components = Graph.of_lists(flows).strongly_connected_components()
  tied = Graph.of_lists(with_turns(flows, rows, takers)).strongly_connected_components()

  // A component's label is higher than those of the components that it leads to.
  var groups = List<List<Int>>()
  for members in reverse tied.to_lists() {
    group = members
      .filter(node => nodes.is_row(node))
      .sorted_by(index => (-rows[index].pieces_taken(), -Int(components.labels[index])))
    if not group.is_empty() { groups.push(group) }
  }

  Route { serial, rows, groups, reached, takers, components }
}

// Adds edges among the rows that take a part, from the largest to the smallest, and both ways
// between those of one size.
fn with_turns(take edges: List<List<Int>>, rows: [Row], takers: [List<Int>]) -> List<List<Int>> {
  // They're sorted so that the order of a job's lines doesn't change the order of the edges.
  for indexes in takers.filter(indexes => indexes.size > 1).sorted() {
    queue = indexes.sorted_by(index => -rows[index].pieces_taken())
    for at in 1..queue.size {
      (ahead, behind) = (queue[at - 1], queue[at])
      edges[ahead].push(behind)
      if rows[ahead].pieces_taken() == rows[behind].pieces_taken() { edges[behind].push(ahead) }
    }
  }

  edges
}

fn Route.nodes(self) -> Nodes { Nodes { rows: @rows, reached: @reached } }

pub fn Route.rows_taking(self, part: Str) -> [Int] {
  from self

  @takers[position_of(part, @reached)]
}

// Returns the rows that take just the same parts as this one, which is among them.
pub fn Route.alternatives(self, index: Size) -> List<Int> {
  claim result.has(index)
  claim every other, row in @rows {
    if row.old_parts == @rows[index].old_parts { result.has(other) }
  }

  wanted = @rows[index].old_parts
  @rows_taking(wanted.key_at(0)).filter(other => @rows[other].old_parts == wanted)
}

pub spec fn Route.takes(self, part: Str) -> Bool {
  any row in @rows { row.old_parts.has(part) }
}

// Whether the row is on the route, and no other there takes just the same parts.
pub spec fn Route.is_only_way(self, row: Row) -> Bool {
  includes(@rows, row) and every other in @rows {
    if other.old_parts == row.old_parts { identical(other, row) }
  }
}

// The parts whose fate may depend on what else the job has.
pub fn Route.kit_parts(self) -> Set<PartNumber> {
  Set.of(@rows.filter(row => row.is_kit()).flat_map(row => row.old_parts.keys()))
}

// A row that's on no circle gives only parts of a lower rank than those it takes.
pub spec fn Route.rank(self, part: Str) -> Int {
  claim result >= 0

  at = @reached.position(part) else return 0
  Int(@components.labels.get(@rows.size + at) else 0)
}

pub spec fn Route.leads_down(self, row: Row) -> Bool {
  every taken, _ in row.old_parts {
    every given: PartNumber {
      if gives(row.value, given) { @rank(given) < @rank(taken) }
    }
  }
}

fn Route.rank_of(self, part: Str) -> Int {
  claim result == @rank(part)

  @components.labels[@nodes().of_part(part)]
}

// Returns the rows that lead from this one back to itself, or none if it's on no circle. A row is
// cleared by its parts' ranks, so no circle could slip through even if the components were wrong.
pub fn Route.circle_through(self, index: Size) -> List<Row>? {
  claim if result is none { @leads_down(@rows[index]) }

  row = @rows[index]
  lowest = row.old_parts.map((part, _) => @rank_of(part)).min() else panic("a row has old parts")
  if row.new_parts.all((part, _) => @rank_of(part) < lowest)
      and row.companions.all((part, _) => @rank_of(part) < lowest) {
    return none
  }

  members = @components.members(@components.labels[index])
  members.filter(node => @nodes().is_row(node)).sorted().map(node => @rows[node])
}
