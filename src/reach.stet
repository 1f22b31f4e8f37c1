// Searches the table for the parts that a job might come to, and the rows that it might use.
import ./catalog { Catalog, Row, gives, includes }
import ./parts { PartNumber }
import ./serials { Serial }

// Whether every part that these rows give is among those reached.
pub spec fn is_closed(rows: [Row], reached: Set<PartNumber>) -> Bool {
  every row in rows {
    every part: PartNumber {
      if gives(row.value, part) { reached.has(part) }
    }
  }
}

// Whether this row is among them, or one that it only repeats.
pub spec fn stands_for(rows: [Row], row: Row, serial: Serial?) -> Bool {
  any kept in rows { identical(kept, row) or repeats(row, kept, serial) }
}

// Whether no row is missing that might cover the vehicle, and whose old parts were all reached.
pub spec fn is_complete(
  rows: [Row],
  supplier: Catalog,
  serial: Serial?,
  reached: Set<PartNumber>,
) -> Bool {
  every row in supplier.rows {
    if row.serials.fit(serial) != :outside
        and every part, _ in row.old_parts { reached.has(part) } {
      stands_for(rows, row, serial)
    }
  }
}

// Suppliers often list one replacement for several ranges, which may overlap.
fn repeats(row: Row, earlier: Row, serial: Serial?) -> Bool {
  row.old_parts == earlier.old_parts
    and row.new_parts == earlier.new_parts
    and row.companions == earlier.companions
    and row.is_unsure == earlier.is_unsure
    and row.serials.fit(serial) == :inside
    and earlier.serials.fit(serial) == :inside
}

// Returns the rows whose last old part is the one at position `last`, so that a kit is found once.
fn rows_completed_at(
  supplier: Catalog,
  serial: Serial?,
  reached: Set<PartNumber>,
  last: Size,
) -> List<Row> {
  proved require last < reached.size

  claim every row in result {
    includes(supplier.rows, row) and row.serials.fit(serial) != :outside
  }

  claim every row in supplier.rows {
    if row.old_parts.has(reached.key_at(last))
        and is_among_first(row, reached, last + 1)
        and row.serials.fit(serial) != :outside {
      stands_for(result, row, serial)
    }
  }

  var found = List<Row>()
  rows = supplier.rows_replacing(reached.key_at(last))
  for done, row in rows {
    invariant every earlier in rows[..done] {
      if is_among_first(earlier, reached, last + 1) and earlier.serials.fit(serial) != :outside {
        stands_for(found, earlier, serial)
      }
    }

    has_parts = row.old_parts.all((part, _) => reached.position(part) is some(at) and at <= last)
    if not has_parts or row.serials.fit(serial) == :outside { continue }
    if not found.any(earlier => repeats(row, earlier, serial)) { found.push(row) }
  }

  found
}

spec fn is_among_first(row: Row, reached: Set<PartNumber>, count: Int) -> Bool {
  every part, _ in row.old_parts { reached.position(part) is some(at) and at < count }
}

// Adds the parts that these rows give to the end of `reached`.
fn reach_outputs(rows: [Row], edit reached: Set<PartNumber>) {
  claim is_closed(rows, reached)
  claim reached.size >= old reached.size
  claim every part: PartNumber {
    if (old reached).has(part) {
      reached.position(part) == (old reached).position(part)
    } else if reached.position(part) is some(at) {
      at >= old reached.size
    } else {
      true
    }
  }

  for part in rows.flat_map(row => row.outputs()) { reached.add(part) }
}

// Returns the rows that might cover the vehicle, and whose old parts the job might all come to.
// It visits the parts in `reached` in turn, and adds those that their rows lead to.
pub fn reachable_rows(
  supplier: Catalog,
  serial: Serial?,
  edit reached: Set<PartNumber>,
) -> List<Row> {
  claim every row in result {
    includes(supplier.rows, row) and row.serials.fit(serial) != :outside
  }

  claim every part in old reached { reached.has(part) }
  claim is_closed(result, reached)
  claim is_complete(result, supplier, serial, reached)

  var rows = List<Row>(), visited = 0
  while visited < reached.size {
    invariant every row in supplier.rows {
      if is_among_first(row, reached, visited) and row.serials.fit(serial) != :outside {
        stands_for(rows, row, serial)
      }
    }

    found = rows_completed_at(supplier, serial, reached, visited)
    reach_outputs(found, edit reached)
    rows.append(found)
    visited += 1
  }

  rows
}

pub fn position_of(part: Str, reached: Set<PartNumber>) -> Int {
  reached.position(part) else panic("a row's parts were reached")
}
