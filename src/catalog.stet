// The supplier's table: which numbers are on sale, and what replaces the old ones.
import csv
import ./mistakes { BadFile, Mistake }
import ./parts { Bundle, PartNumber, Quantity }
import ./separators
import ./serials { Range, Serial, is_outside, is_within }
import ./stray_quotes

// A row that replaces parts. It's a kit if it takes more than one piece.
pub data Replacement {
  line: Int,
  old_parts: Bundle,
  new_parts: Bundle,
  companions: Bundle,
  serials: Range,
  is_unsure: Bool,
  note: Text,
} where not old_parts.is_empty(), not new_parts.is_empty()

pub type Row = Frozen<Replacement>

pub spec fn gives(row: Replacement, part: Str) -> Bool {
  row.new_parts.has(part) or row.companions.has(part)
}

pub spec fn feeds(row: Row, next: Row) -> Bool {
  any part, _ in next.old_parts { gives(row.value, part) }
}

// Whether a trail could go round these rows for ever. One row that gives its own old part will do.
pub spec fn is_circle(rows: [Row]) -> Bool {
  rows.size > 0 and every row in rows {
    any next in rows { feeds(row, next) }
  }
}

// The parts that come out of a replacement. One that's also a companion is listed twice.
pub fn Replacement.outputs(self) -> List<PartNumber> {
  claim every part: PartNumber { result.has(part) == gives(self, part) }

  @new_parts.keys() + @companions.keys()
}

pub fn Replacement.pieces_taken(self) -> i128 {
  @old_parts.values().sum(quantity => i128(quantity))
}

pub fn Replacement.is_kit(self) -> Bool { @pieces_taken() > 1 }

// A row that puts a part on sale.
pub data Listing { line: Int, pack_size: Quantity, note: Text }

// Whether this very row is among them, with its line, its range and all of its companions.
pub spec fn includes(rows: [Row], row: Row) -> Bool {
  any listed in rows { identical(listed, row) }
}

pub spec fn mentions(rows: [Row], series: Str) -> Bool {
  any row in rows { row.serials is :within(stated, _, _) and stated == series }
}

pub type Catalog {
  // Every replacement that was read. Claims speak of these, and code finds them in `by_old_part`.
  pub readonly rows: ProofOnly<List<Row>> = proof_only([]),

  pub readonly on_sale: Map<PartNumber, Listing> = Map(),
  by_old_part: Map<PartNumber, List<Row>> = Map(),
  known_series: Set<Text> = Set(),

  // How each series is spelled, by its letters and digits alone.
  spellings: Map<Text, Text> = Map(),
}
  // The index has only the table's rows, and has each of them under every part that it takes.
  claim every part, found in @by_old_part {
    every row in found { includes(@rows, row) and row.old_parts.has(part) }
  }

  claim every row in @rows {
    every part, _ in row.old_parts { @by_old_part.has(part) and includes(@by_old_part[part], row) }
  }

  claim every series: Text { @known_series.has(series) == mentions(@rows, series) }

// Whether the number is in the table's `part` column, alone or in a kit.
pub spec fn is_listed(supplier: Catalog, part: Str) -> Bool {
  supplier.on_sale.has(part) or any row in supplier.rows { row.old_parts.has(part) }
}

// Whether the serial is in one of the table's series, and can't be read as in another of them.
pub spec fn is_placed(supplier: Catalog, serial: Serial) -> Bool {
  mentions(supplier.rows, serial.series)
    and every joined, _ in supplier.spellings { not serial.may_be_in_longer(joined) }
    and every series: Text {
      if mentions(supplier.rows, series) { not serial.may_be_in_longer(series) }
    }
}

// Whether a row is for this vehicle, or might be. Only a serial that the table knows rules one out.
pub spec fn may_cover(supplier: Catalog, row: Row, serial: Serial?) -> Bool {
  vehicle = serial else return true
  not (is_placed(supplier, vehicle) and is_outside(vehicle, row.serials))
}

// Whether another row for the same old parts bears this one out.
pub spec fn confirms(other: Row, row: Row, serial: Serial?) -> Bool {
  other.new_parts == row.new_parts
    and other.companions == row.companions
    and is_within(serial, other.serials)
    and not other.is_unsure
}

// All of them have to be there, or a misspelled heading would drop every adapter or serial range.
const columns: List<Text> = [
  "part", "replaced_by", "needs", "first_serial", "last_serial", "pack", "unsure", "note",
]

// The rows that replace this part, alone or in a kit, for any vehicle and in the table's order.
pub fn Catalog.rows_replacing(self, part: Str) -> [Row] {
  from self
  claim every row in result { includes(@rows, row) and row.old_parts.has(part) }
  claim every row in @rows {
    if row.old_parts.has(part) { includes(result, row) }
  }

  if @by_old_part.get(part) is some(rows) { rows } else { [] }
}

// The numbers that some row replaces, alone or in a kit.
pub fn Catalog.old_numbers(self) -> List<PartNumber> { @by_old_part.keys() }

pub fn Catalog.has_part(self, part: Str) -> Bool {
  claim result == is_listed(self, part)

  @on_sale.has(part) or not @rows_replacing(part).is_empty()
}

// Returns another of the table's series that the serial can be read as being in.
pub fn Catalog.other_reading(self, serial: Serial) -> Text? {
  claim (result is none)
    == (every series in @known_series { not serial.may_be_in_longer(series) }
      and every joined, _ in @spellings { not serial.may_be_in_longer(joined) })

  if serial.unbroken is none { return none }

  for series in @known_series {
    if serial.may_be_in_longer(series) { return series }
  }

  // HZJ10512345 may also be an HZJ 105.
  for joined, series in @spellings {
    if serial.may_be_in_longer(joined) { return series }
  }

  none
}

// A serial from a series that the table never mentions may be mistyped, or be written another way.
// It would fall outside every range, and so leave parts unreplaced without a warning.
pub fn Catalog.can_place(self, serial: Serial) -> Bool {
  claim result == is_placed(self, serial)

  @known_series.has(serial.series) and @other_reading(serial) is none
}

fn cell(row: csv.Reader, column: Str) -> Str {
  from row

  (row.get(column) else panic("the headings were checked")).trim()
}

fn mistake(row: csv.Reader, message: Str) -> Mistake { Mistake { line: row.line, message } }

fn bundle_in(row: csv.Reader, column: Str) -> Bundle {
  parts.parse_bundle(cell(row, column)) catch e { fail mistake(row, "{column}: {e.message}") }
}

// A cell that has only a no-break space isn't empty, but names no part.
fn required_bundle_in(row: csv.Reader, column: Str) -> Bundle {
  claim if succeeds { not result.is_empty() }

  bundle = bundle_in(row, column)
  if bundle.is_empty() {
    fail mistake(row, "{column}: {parts.ItemProblem.no_number.message}")
  }

  bundle
}

fn read_replacement(row: csv.Reader) -> Replacement {
  if not cell(row, "pack").is_empty() {
    fail mistake(row, "a row has either replaced_by or pack, so give the pack size its own row")
  }

  range = serials.parse_range(cell(row, "first_serial"), cell(row, "last_serial")) catch e {
    fail mistake(row, e.message)
  }

  Replacement {
    line: row.line,
    old_parts: required_bundle_in(row, "part"),
    new_parts: required_bundle_in(row, "replaced_by"),
    companions: bundle_in(row, "needs"),
    serials: range,
    is_unsure: read_unsure(row),
    note: cell(row, "note"),
  }
}

fn read_unsure(row: csv.Reader) -> Bool {
  match cell(row, "unsure").lower_ascii() {
    "yes" => true
    "no" | "" => false
    else => fail mistake(row, "unsure should be yes, no or empty")
  }
}

fn read_listing(row: csv.Reader) -> Listing {
  if cell(row, "pack").is_empty() { fail mistake(row, "a row needs either replaced_by or pack") }
  has_conditions = ["needs", "first_serial", "last_serial"].any(name => cell(row, name) != "")
  if has_conditions or read_unsure(row) {
    fail mistake(row, "only a replacement can have needs or serials, or be unsure")
  }

  pack_size = parts.parse_quantity(cell(row, "pack")) catch _ {
    fail mistake(row, "pack should be a whole number from 1")
  }

  Listing { line: row.line, pack_size, note: cell(row, "note") }
}

fn Catalog.add_replacement(edit self, take replacement: Replacement) {
  claim identical(@rows, old @rows + [Frozen.of(old replacement)])

  if replacement.serials is :within(series, _, _) { @known_series.add(series) }
  row = Frozen.of(replacement)
  @rows = proof_only(@rows + [row])
  spec before = @by_old_part
  for part, _ in row.old_parts {
    invariant every other: PartNumber {
      if row.old_parts.has(other) and not _rest.has(other) {
        @by_old_part.has(other)
          and identical(@by_old_part[other], (before.get(other) else []) + [row])
      } else {
        identical(@by_old_part.get(other), before.get(other))
      }
    }

    @by_old_part.get_or_insert(part, []).push(row)
  }
}

// The rows with one spelling would be ruled out for every vehicle that has the other.
fn Catalog.check_spelling(edit self, row: csv.Reader, range: Range) {
  :within(series, _, _) = range else return
  first = @spellings.get_or_insert(serials.without_separators(series), series)
  if first != series {
    fail mistake(row, "an earlier row spells the series {series} as {first}")
  }
}

fn Catalog.add_listing(edit self, row: csv.Reader) {
  listing = read_listing(row)
  named = bundle_in(row, "part")
  if named.values() != [1] {
    fail mistake(row, "a row with a pack size names just one part")
  }

  first = @on_sale.get_or_insert(named.key_at(0), listing)
  if first.pack_size != listing.pack_size {
    fail mistake(row, "line {first.line} gives this part another pack size")
  }
}

fn stray_quote(row: csv.Reader) -> Mistake {
  mistake(row, "a quote here isn't closed until a later row, which would be lost")
}

fn Catalog.add_row(edit self, row: csv.Reader) {
  if stray_quotes.hides_rows(row.row) { fail stray_quote(row) }
  if row.row.all(text => text.is_blank()) { return }
  if cell(row, "part").is_empty() { fail mistake(row, "part is empty") }
  if cell(row, "replaced_by").is_empty() {
    @add_listing(row)
  } else {
    replacement = read_replacement(row)
    @check_spelling(row, replacement.serials)
    @add_replacement(replacement)
  }
}

// Fails with every mistake that it finds. A table is never used in part, since a row that was left
// out could be the one that stops a wrong order.
pub fn parse(text: Str) -> Catalog {
  var catalog = Catalog {}, mistakes = List<Mistake>(), survey = separators.Survey.new()
  {
    var row = csv.named_reader(text, ',')
    if stray_quotes.hides_rows(row.names) { fail BadFile { mistakes: [stray_quote(row)] } }

    row.rename_columns(name => name.trim().lower_ascii())
    missing = columns.filter(name => not row.names.has(name))
    if not missing.is_empty() {
      fail BadFile { mistakes: [mistake(row, "the headings lack {missing.join(", ")}")] }
    }

    while row.next() {
      for column in ["first_serial", "last_serial"] { survey.add(row.line, cell(row, column)) }
      catalog.add_row(row) catch e { mistakes.push(e) }
    }
  } catch csv.ParseError(e) {
    mistakes.push(Mistake { line: e.line, message: "{e.kind.message()}" })
  }

  // Each row is reported once, in the table's order.
  mistakes += survey.mistakes()
  mistakes.sort_by(found => found.line)
  mistakes.dedup_by(found => found.line)
  if not mistakes.is_empty() { fail BadFile { mistakes } }

  catalog
}
