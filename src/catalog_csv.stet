// Reads the supplier's CSV file into a Catalog, or finds the mistakes in it.
import csv
import ./catalog { Catalog, Listing, Replacement }
import ./mistakes { BadFile, Mistake }
import ./parts { Bundle }
import ./serials
import ./spellings { Survey }
import ./stray_quotes

// All of them have to be there, or a misspelled heading would drop every adapter or serial range.
const columns: List<Text> = [
  "part", "replaced_by", "needs", "first_serial", "last_serial", "pack", "unsure", "note",
]

fn cell(row: csv.Reader, column: Str) -> Str {
  from row

  (row.get(column) else panic("the headings were checked")).trim()
}

fn mistake(row: csv.Reader, message: Str) -> Mistake { Mistake { line: row.line, message } }

fn bundle_in(row: csv.Reader, column: Str) -> Bundle {
  parts.parse_bundle(cell(row, column)) catch e { fail mistake(row, "{column}: {e.message}") }
}

// A cell that has only a no-break space isn't empty, but names no part.
fn required_bundle_in(row: csv.Reader, column: Str) -> Bundle {
  claim if succeeds { not result.is_empty() }

  bundle = bundle_in(row, column)
  if bundle.is_empty() {
    fail mistake(row, "{column}: {parts.ItemProblem.no_number.message}")
  }

  bundle
}

fn read_replacement(row: csv.Reader) -> Replacement {
  if not cell(row, "pack").is_empty() {
    fail mistake(row, "a row has either replaced_by or pack, so give the pack size its own row")
  }

  range = serials.parse_range(cell(row, "first_serial"), cell(row, "last_serial")) catch e {
    fail mistake(row, e.message)
  }

  Replacement {
    line: row.line,
    old_parts: required_bundle_in(row, "part"),
    new_parts: required_bundle_in(row, "replaced_by"),
    companions: bundle_in(row, "needs"),
    serials: range,
    is_unsure: read_unsure(row),
    note: cell(row, "note"),
  }
}

fn read_unsure(row: csv.Reader) -> Bool {
  match cell(row, "unsure").lower_ascii() {
    "yes" => true
    "no" | "" => false
    else => fail mistake(row, "unsure should be yes, no or empty")
  }
}

fn read_listing(row: csv.Reader) -> Listing {
  if cell(row, "pack").is_empty() { fail mistake(row, "a row needs either replaced_by or pack") }
  has_conditions = ["needs", "first_serial", "last_serial"].any(name => cell(row, name) != "")
  if has_conditions or read_unsure(row) {
    fail mistake(row, "only a replacement can have needs or serials, or be unsure")
  }

  pack_size = parts.parse_quantity(cell(row, "pack")) catch _ {
    fail mistake(row, "pack should be a whole number from 1")
  }

  Listing { line: row.line, pack_size, note: cell(row, "note") }
}

fn add_listing(edit supplier: Catalog, row: csv.Reader) {
  listing = read_listing(row)
  named = bundle_in(row, "part")
  if named.values() != [1] {
    fail mistake(row, "a row with a pack size names just one part")
  }

  if supplier.add_listing(named.key_at(0), listing) is some(earlier_line) {
    fail mistake(row, "line {earlier_line} gives this part another pack size")
  }
}

fn stray_quote(row: csv.Reader) -> Mistake {
  mistake(row, "a quote here isn't closed until a later row, which would be lost")
}

fn add_row(edit supplier: Catalog, edit survey: Survey, row: csv.Reader) {
  for column in ["first_serial", "last_serial"] { survey.add_cell(row.line, cell(row, column)) }

  if stray_quotes.hides_rows(row.row) { fail stray_quote(row) }
  if row.row.all(text => text.is_blank()) { return }
  if cell(row, "part").is_empty() { fail mistake(row, "part is empty") }
  if cell(row, "replaced_by").is_empty() {
    add_listing(edit supplier, row)
  } else {
    replacement = read_replacement(row)
    survey.add_range(row.line, replacement.serials)
    supplier.add_replacement(replacement)
  }
}

// Returns the mistakes that show as each row is read. One in the headings or the CSV is the last.
fn add_rows(edit supplier: Catalog, edit survey: Survey, text: Str) -> List<Mistake> {
  var found = List<Mistake>()
  {
    var row = csv.named_reader(text, ',')
    if stray_quotes.hides_rows(row.names) { return [stray_quote(row)] }

    row.rename_columns(name => name.trim().lower_ascii())
    missing = columns.filter(name => not row.names.has(name))
    if not missing.is_empty() {
      return [mistake(row, "the headings lack {missing.join(", ")}")]
    }

    while row.next() {
      add_row(edit supplier, edit survey, row) catch e { found.push(e) }
    }
  } catch csv.ParseError(e) {
    found.push(Mistake { line: e.line, message: "{e.kind.message()}" })
  }

  found
}

// Fails with every mistake that it finds. A table is never used in part, since a row that was left
// out could be the one that stops a wrong order.
pub fn parse(text: Str) -> Catalog {
  var supplier = Catalog.new(), survey = Survey.new()
  in_rows = add_rows(edit supplier, edit survey, text)
  var found = in_rows + survey.mistakes()
  if found.is_empty() { return supplier }

  // Each row is reported once, in the table's order.
  found.sort_by(it => it.line)
  found.dedup_by(it => it.line)
  fail BadFile { mistakes: found }
}
