// What's on the shelf, and the list that says so.
import ./catalog { Mistake }
import ./changes { NewNumbers }
import ./jobs
import ./parts { Count, PartNumber, Stock }

pub data Shelf {
  counts: Map<PartNumber, Count> = Map(),
  descriptions: Map<PartNumber, Text> = Map(),
}

// The pieces of an old number that count as `new_number`.
pub data Label { new_number: PartNumber, count: Count }

// A shelf list as it was read, with its stock under the new numbers. The labels are by old number.
pub data Relabelled { shelf: Shelf = Shelf {}, labels: Map<PartNumber, Label> = Map() }

pub data BadShelf { mistakes: List<Mistake> }

pub fn Shelf.count(self, part: Str) -> Count {
  claim result == if @counts.has(part) { @counts[part] } else { 0 }

  @counts.get(part) else 0
}

// Even a count of 1 is written, so that a number such as JOB 1 or 2 X 4 reads back as it was.
pub fn Shelf.list_text(self) -> Text {
  var text = ""
  for part in @counts.keys().sorted() {
    if @count(part) == 0 { continue }
    text.add("{@count(part)} x {part}")
    if @descriptions.get(part) is some(description) { text.add("  # {description}") }
    text.add("\n")
  }

  text
}

pub type Reader {
  new_numbers: NewNumbers,
  shelf: Shelf = Shelf {},
  labels: Map<PartNumber, Label> = Map(),
  line: Int = 0,
  mistakes: List<Mistake> = [],
}

pub fn Reader.new(take new_numbers: NewNumbers) -> Reader { Reader { new_numbers } }

fn Reader.refuse(edit self, message: Str) { @mistakes.push(Mistake { line: @line, message }) }

fn Reader.add_stock(edit self, stock: Stock, description: Str) {
  part = @new_numbers.get(stock.part) else stock.part
  count = @shelf.count(part).checked_add(stock.count)
    else return @refuse("the lines for {part} add up to more than 2^63 - 1")
  @shelf.counts[part] = count
  if part != stock.part and stock.count > 0 {
    @labels.get_or_insert(stock.part, Label { new_number: part, count: 0 }).count += stock.count
  }

  if not description.is_empty() and not @shelf.descriptions.has(part) {
    @shelf.descriptions[part] = description
  }
}

pub fn Reader.add_line(edit self, bytes: [u8]) {
  @line += 1
  whole = jobs.as_seen(bytes.utf8_lossy())
  text = jobs.without_comment(whole.trim())
  if text.is_empty() { return }

  // These would pass for part numbers, and a job list given by mistake would then be taken as
  // stock.
  for keyword in ["job", "serial"] {
    if jobs.after_keyword(text, keyword) is not none {
      return @refuse("a shelf list can't have a {keyword} line")
    }
  }

  stock = parts.parse_stock(text) catch e { return @refuse(e.message) }
  description = whole.trim()[text.size..].trim().trim_prefix("#").trim()
  @add_stock(stock, description)
}

// Fails with every mistake in the list.
pub fn Reader.finish(take self) -> Relabelled {
  if not @mistakes.is_empty() { fail BadShelf { mistakes: @mistakes } }

  Relabelled { shelf: @shelf, labels: @labels }
}
