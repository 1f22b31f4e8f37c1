// Guesses whether a row of CSV is really several, which stray quotes have joined.

const line_ends = ascii_set("\r\n")

fn commas_by_line(text: Str) -> List<Int> {
  text.split_in(line_ends).map(line => Int(line.count(",")))
}

// Whether a line of this cell has room for the end of its row, and its last for the start of
// another.
fn may_be_left_open(text: Str, cells_before: Int, cells_after: Int) -> Bool {
  commas = commas_by_line(text)
  last = commas.size - 1
  commas[last] >= cells_before and commas[..last].any(count => count >= cells_after)
}

// Two stray quotes, such as ditto marks, make one cell of all that's between them. Each of the rows
// that they join still has its own commas.
pub fn hides_rows(cells: [Text]) -> Bool {
  if cells.all(text => text.find_in(line_ends) is none) { return false }

  needed = cells.size - 1
  if commas_by_line(cells.join(",")).count(commas => commas >= needed) >= 2 { return true }

  // That misses a row whose own commas are split between lines, by a note in a middle column.
  for column, text in cells {
    if may_be_left_open(text, column, needed - column) { return true }
  }

  false
}
