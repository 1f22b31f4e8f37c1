import random { Rng }
import ./catalog_csv
import ./samples { headings, one_of, table_mistakes, table_text }

const lost_row = "a quote here isn't closed until a later row, which would be lost"

test "ditto marks don't hide the row between them" {
  expect table_mistakes(table_text(["X,B,,,,,,\"", "A,B,,,,,,\"", "A,,,,,1"])) == ["2: {lost_row}"]
}

test "a stray quote in the headings doesn't hide the first row" {
  expect table_mistakes("{headings},{each("\"", "\"remark")}\nA,B,,,,,,,5/8\"\nA,,,,,1,,,\n")
    == ["1: {lost_row}"]
}

test "stray quotes don't hide a row after a CR alone" {
  expect table_mistakes("{headings}\nA,,,,,1,,\"Hose\rA,B,,,,,,5/8\"\n") == ["2: {lost_row}"]
}

test "stray quotes don't hide a row when another cell has several lines" {
  note = each("\"Hose", "\"Hose, heater")
  expect table_mistakes("{headings},remark\nA,,,,,1,,\"Two\nlines\",{note}\nA,B,,,,,,,5/8\"\n")
    == ["2: {lost_row}"]
}

test "a note of two lines that's left open doesn't hide a row, with a column after it" {
  text = "{headings},price\nA,,,,,1,,\"Hose\nheater,4.50\nA,B,,,,,,5/8\",9.00\n"
  expect table_mistakes(text) == ["2: {lost_row}"]
  expect table_mistakes(text.replace("heater", "heater\"").replace("5/8\"", "")).is_empty()
}

// Where a table has its note, and then its remark, among the other columns.
data Layout { note: Size, remark: Size }

fn Layout.row(self, others: Str, note: Str, remark: Str) -> Text {
  var cells = others.split(',').map(text => "{text}")
  cells.insert(@note, note)
  cells.insert(@remark, remark)
  cells.join(",")
}

fn Layout.headings(self, remark: Str) -> Text {
  @row(headings.trim_suffix(",note"), "note", remark)
}

fn words_with_commas(edit rng: Rng) -> Text {
  counts = [0, 1, rng.below(10)]
  "A" + ", B".repeat(one_of(edit rng, counts))
}

fn lines_with_commas(edit rng: Rng, count: Size) -> Text {
  end = one_of(edit rng, ["\n", "\r\n"])
  List.filled_by(count, _ => words_with_commas(edit rng)).join(end)
}

fn any_note(edit rng: Rng) -> Text {
  count = 1 + rng.below(3)
  match rng.below(10) {
    0 => "\""
    1 => "\"{lines_with_commas(edit rng, count)}"
    2 => "{words_with_commas(edit rng)} 3/8\""
    3 => "\"{lines_with_commas(edit rng, count)}\""
    4 => "\"3/8\"\"\""
    5 => "seal"
    else => ""
  }
}

test "whatever its notes hold, a table is refused or has all of its rows" (seed: u64) {
  var rng = random.new(seed)
  for _ in 0..50 {
    layout = Layout { note: rng.below(8), remark: rng.below(9) }

    // A heading's quote that's closed in another column reads as a wider table's headings.
    has_odd_heading = rng.below(4) == 0
    var text = layout.headings(if has_odd_heading { any_note(edit rng) } else { "remark" })
    for index in 0..3 {
      text.add(one_of(edit rng, ["\n", "\n", "\r\n", "\r\n", "\n\n", "\r"]))
      note = if has_odd_heading { "seal" } else { any_note(edit rng) }
      text.add(layout.row("P{index},NEW,,,,,", note, any_note(edit rng)))
    }

    supplier = catalog_csv.parse(text) catch _ { continue }
    for index in 0..3 { expect supplier.rows_replacing("P{index}").size == 1 }
  }
}

test "a quoted note is refused just when two of its row's lines have a row's commas" (seed: u64) {
  var rng = random.new(seed)
  for _ in 0..20 {
    layout = Layout { note: rng.below(8), remark: rng.below(9) }

    // Between other columns, a longer note may also be refused as one that was left open.
    names = layout.headings("remark")
    count = 1 + rng.below(if names.starts_with("note") or names.ends_with("note") { 5 } else { 2 })
    row = layout.row("A,NEW,,,,,", "\"{lines_with_commas(edit rng, count)}\"", "")
    is_refused = row.lines().count(line => line.count(",") >= 8) >= 2
    expect table_mistakes("{names}\n{row}\n").join("\n")
      == if is_refused { "2: {lost_row}" } else { "" }
  }
}

test "quoted notes with few commas are accepted in any columns, with every row" (seed: u64) {
  var rng = random.new(seed)
  notes: List<Text> = [
    "",
    "seal",
    "\"3/8\"\"\"",
    "\"fits:\nA, B, C, D\"",
    "\"A, B\r\n\r\nC, D\r\n\"",
  ]
  for _ in 0..20 {
    layout = Layout { note: rng.below(8), remark: rng.below(9) }
    var text = layout.headings("remark")
    for index in 0..3 {
      text.add(one_of(edit rng, ["\n", "\r\n", "\n\n"]))
      note = one_of(edit rng, notes)
      text.add(layout.row("P{index},NEW,,,,,", note, one_of(edit rng, notes)))
    }

    supplier = catalog_csv.parse(text)
    for index in 0..3 { expect supplier.rows_replacing("P{index}").size == 1 }
  }
}
