// Numbers the nodes of a route's graph. A row's node is its index, and the parts' come after those.
import ./catalog { Row }
import ./parts { PartNumber }
import ./reach { position_of }

pub data Nodes { rows: [Row], reached: read Set<PartNumber> }

pub fn Nodes.of_part(self, part: Str) -> Int { @rows.size + position_of(part, @reached) }

pub fn Nodes.is_row(self, node: Int) -> Bool { node < @rows.size }

// Returns where each node leads. Parts flow from a row to its outputs, and on to the rows that take
// those, which `takers` lists for each reached part in turn.
pub fn Nodes.flows(self, takers: [List<Int>]) -> List<List<Int>> {
  @rows.map(row => row.outputs().map(part => @of_part(part))) + takers
}
