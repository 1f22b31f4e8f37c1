// What's on the shelf, and the list that says so.
import ./changes { NewNumbers }
import ./lines { Line, after_keyword }
import ./mistakes { BadFile, Mistake }
import ./parts { Count, PartNumber, Stock, TooMany }

pub data Shelf {
  counts: Map<PartNumber, Count> = Map(),
  descriptions: Map<PartNumber, Text> = Map(),
}

// The pieces of an old number that count as `new_number`.
pub data Label { new_number: PartNumber, count: Count }

// A shelf list as it was read, with its stock under the new numbers. The labels are by old number.
pub type Relabelled {
  // The lines that were accepted, under the numbers that they were written with.
  pub readonly lines: ProofOnly<List<Stock>> = proof_only([]),

  pub readonly new_numbers: NewNumbers,
  pub readonly shelf: Shelf = Shelf {},
  pub readonly labels: Map<PartNumber, Label> = Map(),
}
  // No piece is lost or added, and none changes its number unless a label says so.
  claim every part: PartNumber {
    @shelf.count(part) + labelled_from(@labels, part)
      == listed(@lines, part) + labelled_as(@labels, part)
  }

  // A label has its old number's whole count, and there's none for a count of 0.
  claim every part: PartNumber {
    labelled_from(@labels, part)
      == if (@new_numbers.get(part) else part) == part { 0 } else { listed(@lines, part) }
  }

  claim every part, label in @labels {
    label.count > 0 and @new_numbers.get(part) == label.new_number
  }

spec fn listed(lines: [Stock], part: Str) -> Int {
  lines.sum(stock => if stock.part == part { Int(stock.count) } else { 0 })
}

spec fn labelled_from(labels: Map<PartNumber, Label>, part: Str) -> Int {
  if labels.has(part) { labels[part].count } else { 0 }
}

spec fn labelled_as(labels: Map<PartNumber, Label>, part: Str) -> Int {
  labels.values().sum(label => if label.new_number == part { Int(label.count) } else { 0 })
}

pub fn Shelf.count(self, part: Str) -> Count {
  claim result == if @counts.has(part) { @counts[part] } else { 0 }

  @counts.get(part) else 0
}

// Even a count of 1 is written, so that a number such as JOB 1 or 2 X 4 reads back as it was.
pub fn Shelf.list_text(self) -> Text {
  var text = ""
  for part in @counts.keys().sorted() {
    if @count(part) == 0 { continue }
    text.add("{@count(part)} x {part}")
    if @descriptions.get(part) is some(description) { text.add("  # {description}") }
    text.add("\n")
  }

  text
}

pub fn Relabelled.empty() -> Relabelled { Relabelled { new_numbers: Map() } }

fn Relabelled.add(edit self, stock: Stock, description: Str) {
  claim @lines == if succeeds { old @lines + [stock] } else { old @lines }
  claim fails
    == ((old self).shelf.count(@new_numbers.get(stock.part) else stock.part) + stock.count
      > Int.max_value())
  claim identical(@new_numbers, old @new_numbers)

  part = @new_numbers.get(stock.part) else stock.part
  count = @shelf.count(part).checked_add(stock.count) else fail TooMany { part }
  @lines = proof_only(@lines + [stock])
  @shelf.counts[part] = count
  if part != stock.part and stock.count > 0 {
    @labels.get_or_insert(stock.part, Label { new_number: part, count: 0 }).count += stock.count
  }

  if not description.is_empty() and not @shelf.descriptions.has(part) {
    @shelf.descriptions[part] = description
  }
}

pub type Reader { stock: Relabelled, line_number: Int = 0, mistakes: List<Mistake> = [] }

pub fn Reader.new(take new_numbers: NewNumbers) -> Reader {
  Reader { stock: Relabelled { new_numbers } }
}

fn Reader.refuse(edit self, message: Str) {
  @mistakes.push(Mistake { line: @line_number, message })
}

pub fn Reader.add_line(edit self, bytes: [u8]) {
  @line_number += 1
  line = Line.new(bytes)
  text = line.without_comment()
  if text.is_empty() { return }

  // These would pass for part numbers, and a job list given by mistake would then be taken as
  // stock.
  for keyword in ["job", "serial"] {
    if after_keyword(text, keyword) is not none {
      return @refuse("a shelf list can't have a {keyword} line")
    }
  }

  stock = parts.parse_stock(text) catch e { return @refuse(e.message) }
  @stock.add(stock, line.description()) catch e {
    @refuse("the lines for {e.part} add up to more than 2^63 - 1")
  }
}

// Fails with every mistake in the list.
pub fn Reader.finish(take self) -> Relabelled {
  if not @mistakes.is_empty() { fail BadFile { mistakes: @mistakes } }

  @stock
}
