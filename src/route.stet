// Finds the rows that a job might use, the order to try them in, and those that form circles.
import graph { Components, Graph }
import ./catalog { Catalog, Row, includes }
import ./parts { PartNumber }
import ./serials { Serial }

// A row is known by its index in `rows`, which is also its node in the graph. The parts' nodes
// come after the rows'.
pub type Route {
  pub readonly serial: Serial?,
  pub readonly rows: List<Row>,

  // Rows that take the same parts are in one group, with the largest kits first. A group comes
  // after every row outside it that could give it a part, so a kit isn't missed for a part that
  // comes late.
  pub readonly groups: List<List<Int>>,

  // For each part that the job might come to, the rows that take it.
  takers: Map<PartNumber, List<Int>>,

  components: Components,
}
  claim every row in @rows { row.serials.fit(@serial) != :outside }

// Suppliers often list one replacement for several ranges, which may overlap.
fn repeats(row: Row, earlier: Row, serial: Serial?) -> Bool {
  row.old_parts == earlier.old_parts
    and row.new_parts == earlier.new_parts
    and row.companions == earlier.companions
    and row.is_unsure == earlier.is_unsure
    and row.serials.fit(serial) == :inside
    and earlier.serials.fit(serial) == :inside
}

// Returns the rows that might cover the vehicle, and whose old parts the job might all come to.
// It adds the parts that they lead to to `reached`, which is also the queue of parts to visit.
fn reachable_rows(
  supplier: Catalog,
  serial: Serial?,
  edit reached: Map<PartNumber, List<Int>>,
) -> List<Row> {
  claim every row in result {
    includes(supplier.rows, row) and row.serials.fit(serial) != :outside
  }

  var rows = List<Row>(), visited = 0
  while visited < reached.size {
    var found = List<Row>()
    for row in supplier.rows_replacing(reached.key_at(visited)) {
      // So a kit is found just once, at the last of its parts.
      has_parts =
        row.old_parts.all((part, _) => reached.position(part) is some(at) and at <= visited)
      if not has_parts or row.serials.fit(serial) == :outside { continue }
      if not found.any(earlier => repeats(row, earlier, serial)) { found.push(row) }
    }

    for row in found {
      for part in row.outputs() { _ = reached.position_or_insert(part, []) }
    }

    rows.append(found)
    visited += 1
  }

  rows
}

pub fn find(supplier: Catalog, serial: Serial?, starts: [PartNumber]) -> Route {
  claim result.serial == serial
  claim every row in result.rows { includes(supplier.rows, row) }

  var takers = Map.of(starts, part => (part, List<Int>()))

  // In the table's order, so that the order of a job's lines doesn't change what it gets.
  rows = reachable_rows(supplier, serial, edit takers).sorted_by(row => row.line)
  for index, row in rows {
    for part, _ in row.old_parts { takers[part].push(index) }
  }

  // Parts flow from a row to its outputs, and on to the rows that take those.
  flows = rows.map(row => nodes_of(row.outputs(), takers, rows.size)) + takers.values()
  components = Graph.of_lists(flows).strongly_connected_components()

  // An edge back from each row to its old parts joins the rows that share one.
  ties = rows.map(row => nodes_of(row.outputs() + row.old_parts.keys(), takers, rows.size))
  tied = Graph.of_lists(ties + takers.values()).strongly_connected_components()

  // A component's label is higher than those of the components that it leads to.
  var groups = List<List<Int>>()
  for nodes in reverse tied.to_lists() {
    group = nodes
      .filter(node => node < rows.size)
      .sorted_by(index => (-rows[index].pieces_taken(), -Int(components.labels[index])))
    if not group.is_empty() { groups.push(group) }
  }

  Route { serial, rows, groups, takers, components }
}

fn nodes_of(numbers: [PartNumber], takers: Map<PartNumber, List<Int>>, first: Int) -> List<Int> {
  numbers.map(part => first + (takers.position(part) else panic("a row's parts were reached")))
}

pub fn Route.rows_taking(self, part: Str) -> [Int] {
  from self

  @takers[part]
}

// The parts whose fate may depend on what else the job has.
pub fn Route.kit_parts(self) -> Set<PartNumber> {
  Set.of(@rows.filter(row => row.is_kit()).flat_map(row => row.old_parts.keys()))
}

// Returns the rows that lead from this one back to itself, or nothing if it's on no circle.
pub fn Route.circle_through(self, index: Size) -> List<Row> {
  nodes = @components.members(@components.labels[index])
  if nodes.size == 1 { return [] }  // A circle has at least a row and a part.

  nodes.filter(node => node < @rows.size).sorted().map(node => @rows[node])
}
