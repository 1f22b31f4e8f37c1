// The supplier's table: which numbers are on sale, and what replaces the old ones.
import ./parts { Bundle, PartNumber, Quantity }
import ./serials { Range, Serial, is_outside, is_within, without_separators }

// A row that replaces parts. It's a kit if it takes more than one piece.
pub data Replacement {
  line: Int,
  old_parts: Bundle,
  new_parts: Bundle,
  companions: Bundle,
  serials: Range,
  is_unsure: Bool,
  note: Text,
} where not old_parts.is_empty(), not new_parts.is_empty()

pub type Row = Frozen<Replacement>

pub spec fn gives(row: Replacement, part: Str) -> Bool {
  row.new_parts.has(part) or row.companions.has(part)
}

pub spec fn feeds(row: Row, next: Row) -> Bool {
  any part, _ in next.old_parts { gives(row.value, part) }
}

// Whether a trail could go round these rows for ever. One row that gives its own old part will do.
pub spec fn is_circle(rows: [Row]) -> Bool {
  rows.size > 0 and every row in rows {
    any next in rows { feeds(row, next) }
  }
}

// The parts that come out of a replacement. One that's also a companion is listed twice.
pub fn Replacement.outputs(self) -> List<PartNumber> {
  claim every part: PartNumber { result.has(part) == gives(self, part) }

  @new_parts.keys() + @companions.keys()
}

pub fn Replacement.pieces_taken(self) -> i128 {
  @old_parts.values().sum(quantity => i128(quantity))
}

pub fn Replacement.is_kit(self) -> Bool { @pieces_taken() > 1 }

// A row that puts a part on sale.
pub data Listing { line: Int, pack_size: Quantity, note: Text }

// Whether this very row is among them, with its line, its range and all of its companions.
pub spec fn includes(rows: [Row], row: Row) -> Bool {
  any listed in rows { identical(listed, row) }
}

pub spec fn mentions(rows: [Row], series: Str) -> Bool {
  any row in rows { row.serials is :within(stated, _, _) and stated == series }
}

pub type Catalog {
  // Every replacement that was read. Claims speak of these, and code finds them in `by_old_part`.
  pub readonly rows: ProofOnly<List<Row>> = proof_only([]),

  pub readonly on_sale: Map<PartNumber, Listing> = Map(),
  by_old_part: Map<PartNumber, List<Row>> = Map(),

  // Each series that a range is in, and how it would look in a serial with no separators.
  known_series: Map<Text, Text> = Map(),
}
  // The index has only the table's rows, and has each of them under every part that it takes.
  claim every part, found in @by_old_part {
    every row in found { includes(@rows, row) and row.old_parts.has(part) }
  }

  claim every row in @rows {
    every part, _ in row.old_parts { @by_old_part.has(part) and includes(@by_old_part[part], row) }
  }

  claim every series: Text { @known_series.has(series) == mentions(@rows, series) }
  claim every series, joined in @known_series { joined == without_separators(series) }

// Whether the number is in the table's `part` column, alone or in a kit.
pub spec fn is_listed(supplier: Catalog, part: Str) -> Bool {
  supplier.on_sale.has(part) or any row in supplier.rows { row.old_parts.has(part) }
}

// Whether the serial is in one of the table's series, and can't be read as in another of them.
pub spec fn is_placed(supplier: Catalog, serial: Serial) -> Bool {
  mentions(supplier.rows, serial.series) and every series: Text {
    if mentions(supplier.rows, series) {
      not serial.may_be_in_longer(series)
        and not serial.may_be_in_longer(without_separators(series))
    }
  }
}

// Whether a row is for this vehicle, or might be. Only a serial that the table knows rules one out.
pub spec fn may_cover(supplier: Catalog, row: Row, serial: Serial?) -> Bool {
  vehicle = serial else return true
  not (is_placed(supplier, vehicle) and is_outside(vehicle, row.serials))
}

// Whether another row for the same old parts bears this one out.
pub spec fn confirms(other: Row, row: Row, serial: Serial?) -> Bool {
  other.new_parts == row.new_parts
    and other.companions == row.companions
    and is_within(serial, other.serials)
    and not other.is_unsure
}

pub fn Catalog.new() -> Catalog { Catalog {} }

// The rows that replace this part, alone or in a kit, for any vehicle and in the table's order.
pub fn Catalog.rows_replacing(self, part: Str) -> [Row] {
  from self
  claim every row in result { includes(@rows, row) and row.old_parts.has(part) }
  claim every row in @rows {
    if row.old_parts.has(part) { includes(result, row) }
  }

  if @by_old_part.get(part) is some(rows) { rows } else { [] }
}

// The numbers that some row replaces, alone or in a kit.
pub fn Catalog.old_numbers(self) -> List<PartNumber> { @by_old_part.keys() }

pub fn Catalog.has_part(self, part: Str) -> Bool {
  claim result == is_listed(self, part)

  @on_sale.has(part) or not @rows_replacing(part).is_empty()
}

// Returns another of the table's series that the serial can be read as being in.
pub fn Catalog.other_reading(self, serial: Serial) -> Text? {
  claim (result is none) == every series, joined in @known_series {
    not serial.may_be_in_longer(series) and not serial.may_be_in_longer(joined)
  }

  if serial.unbroken is none { return none }

  for series, _ in @known_series {
    if serial.may_be_in_longer(series) { return series }
  }

  // HZJ10512345 may also be an HZJ 105.
  for series, joined in @known_series {
    if serial.may_be_in_longer(joined) { return series }
  }

  none
}

// A serial from a series that the table never mentions may be mistyped, or be written another way.
// It would fall outside every range, and so leave parts unreplaced without a warning.
pub fn Catalog.can_place(self, serial: Serial) -> Bool {
  claim result == is_placed(self, serial)

  @known_series.has(serial.series) and @other_reading(serial) is none
}

pub fn Catalog.add_replacement(edit self, take replacement: Replacement) {
  claim identical(@rows, old @rows + [Frozen.of(old replacement)])

  if replacement.serials is :within(series, _, _) and not @known_series.has(series) {
    @known_series[series] = without_separators(series)
  }

  row = Frozen.of(replacement)
  @rows = proof_only(@rows + [row])
  spec before = @by_old_part
  for part, _ in row.old_parts {
    invariant every other: PartNumber {
      if row.old_parts.has(other) and not _rest.has(other) {
        @by_old_part.has(other)
          and identical(@by_old_part[other], (before.get(other) else []) + [row])
      } else {
        identical(@by_old_part.get(other), before.get(other))
      }
    }

    @by_old_part.get_or_insert(part, []).push(row)
  }
}

// A part keeps its first listing. Returns that one's line if it has another pack size.
pub fn Catalog.add_listing(edit self, part: Str, listing: Listing) -> Int? {
  first = @on_sale.get_or_insert(part, listing)
  if first.pack_size == listing.pack_size { none } else { first.line }
}
