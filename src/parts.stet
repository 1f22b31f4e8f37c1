// Part numbers and quantities, which job lists, shelf lists and the table write in the same way.

// In upper case, with one space between its words.
pub type PartNumber = Text

pub type Quantity = Int where it >= 1
pub data Item { part: PartNumber, quantity: Quantity }

// Unlike a job, the shelf may have none of a part that it lists.
pub type Count = Int where it >= 0
pub data Stock { part: PartNumber, count: Count }

// The failure for more pieces of a part than fit in an Int, in a job, a total or on the shelf.
pub data TooMany { part: PartNumber }

// Parts that go together, as in "A + 2 x B".
pub type Bundle = Map<PartNumber, Quantity>

pub table ItemProblem | message: Str {
  bad_quantity        | "a quantity should be a whole number from 1, as in 2 x AB-123"
  bad_count           | "a count should be a whole number from 0 to 2^63 - 1, as in 2 x AB-123"
  bad_number          | "a part number should be plain ASCII, with no plus, comma or semicolon"
  description         | "no word of a part number can begin with #, which starts a description"
  no_number           | "a part number is missing"
  repeated            | "a part is named twice, where one quantity would do"
  stray_mark          | "each word of a part number needs a letter or a digit, and only a plus joins parts"
  line_break          | "a line break has to be beside a plus, or at either end of the cell"
}

pub fn parse_quantity(text: Str) -> Quantity {
  number = text.parse_digits(10) else fail ItemProblem.bad_quantity
  Quantity.of(number) else fail ItemProblem.bad_quantity
}

fn parse_count(text: Str) -> Count {
  number = text.parse_digits(10) else fail ItemProblem.bad_count
  Count.of(number) else fail ItemProblem.bad_count
}

// Commas and semicolons are refused so that a list of parts is never taken for one number.
fn join_number(words: [Str]) -> PartNumber {
  number = words.join(" ")
  if number.is_empty() { fail ItemProblem.no_number }
  if words.any(word => word.starts_with("#")) { fail ItemProblem.description }
  if not number.bytes.all(b => b is ' '..='~' and b is not '+' | ',' | ';') {
    fail ItemProblem.bad_number
  }

  number
}

// Returns the count in "2 X AB-123" or "2X AB-123", and the words after it. With no count, it's 1.
fn split_count(words: [Str]) -> (Str, [Str]) {
  if words is [count, "X", ..] { return (count, words[2..]) }

  if words is [first, _, ..]
      and first.strip_suffix("X") is some(count)
      and count.bytes.all(b => b.is_digit()) {
    return (count, words[1..])
  }

  ("1", words)
}

// Reads "AB-123", "2 x AB-123" or "2x AB-123". `read_count` decides which counts are allowed.
fn parse_counted<N: Plain>(
  text: Str,
  read_count: fn(Str) -> N fails ItemProblem,
) -> (N, PartNumber) {
  upper = text.upper_ascii()
  words = upper.words().list()
  (digits, number) = split_count(words)
  (read_count(digits), join_number(number))
}

pub fn parse_item(text: Str) -> Item {
  (quantity, part) = parse_counted(text, parse_quantity)
  Item { part, quantity }
}

pub fn parse_stock(text: Str) -> Stock {
  (count, part) = parse_counted(text, parse_count)
  Stock { part, count }
}

// These would pass for spaces. No number can have any of the other line ends.
const line_breaks = ascii_set("\r\n\u{c}")

fn has_letter_or_digit(word: Str) -> Bool { word.bytes.any(b => b.is_letter() or b.is_digit()) }

// Reads a table's cell, which has items with a plus between them. A blank one is an empty bundle.
pub fn parse_bundle(text: Str) -> Bundle {
  var bundle: Bundle = Map()
  if text.is_blank() { return bundle }
  for piece in text.split('+') {
    item = parse_item(piece)

    // Two parts that were read as one number would hide their row from every job.
    if not item.part.words().all(has_letter_or_digit) { fail ItemProblem.stray_mark }
    if piece.trim().find_in(line_breaks) is not none { fail ItemProblem.line_break }

    if bundle.has(item.part) { fail ItemProblem.repeated }
    bundle[item.part] = item.quantity
  }

  bundle
}

pub fn amount(bundle: Bundle, part: Str) -> Int {
  claim result == if bundle.has(part) { bundle[part] } else { 0 }

  bundle.get(part) else 0
}
