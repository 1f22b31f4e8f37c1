import random { Rng }
import ./samples { catalog_of, headings, one_of, refused_lines, table_mistakes, table_text }

fn mistake_in_row(row: Str) -> Text { table_mistakes(table_text([row])).join("\n") }

test "a row replaces parts or puts one on sale" {
  supplier = catalog_of(["a + 2 x B,K + L,ADP,100,199,,yes,Seal kit", "k,,,,,10,,Seals"])
  [row] = supplier.rows_replacing(each("A", "B")) else panic("one row replaces each")
  expect row.value == Replacement {
    line: 2,
    old_parts: Map.of_pairs([("A", 1), ("B", 2)]),
    new_parts: Map.of_pairs([("K", 1), ("L", 1)]),
    companions: Map.of_pairs([("ADP", 1)]),
    serials: :within("", 100, 199),
    is_unsure: true,
    note: "Seal kit",
  }

  expect supplier.rows_replacing("K").is_empty()
  expect supplier.on_sale
    == Map.of_pairs([("K", Listing { line: 3, pack_size: 10, note: "Seals" })])
}

test "a spreadsheet's export is read, with its columns in any order" {
  supplier = parse(
    "\u{feff}Note,Price, Part ,Pack,Replaced_By,Needs,First_Serial,Last_Serial,Unsure\r\n"
      + "\"Bolt, 3/8\"\"\",1.50, B8 , 5 ,,,,,No\r\n,,,,,,,,\r\n"
  )
  expect supplier.on_sale["B8"] == Listing { line: 2, pack_size: 5, note: "Bolt, 3/8\"" }
}

test "a row that could be misread is refused" {
  expect mistake_in_row(",B") == "2: part is empty"
  expect mistake_in_row("A") == "2: a row needs either replaced_by or pack"
  expect mistake_in_row("A,B,,,,5").starts_with("2: a row has either replaced_by or pack")
  expect mistake_in_row("A,B,0 x C").starts_with("2: needs: a quantity should be")
  expect mistake_in_row("A,B,,9,8") == "2: first_serial is after last_serial"
  expect mistake_in_row("A,B,,,,,maybe") == "2: unsure should be yes, no or empty"
  expect mistake_in_row(each("A,,,,,0", "A,,,,,ten")) == "2: pack should be a whole number from 1"
  expect mistake_in_row(each("A + B,,,,,5", "2 x A,,,,,5"))
    == "2: a row with a pack size names just one part"
  expect mistake_in_row(each("A,,B,,,5", "A,,,1,,5", "A,,,,1,5", "A,,,,,5,yes"))
    == "2: only a replacement can have needs or serials, or be unsure"
}

test "every mistake is reported" {
  expect table_mistakes("{headings}\nA,,,,,5,,\nA,,,,,5,,\na,,,,,6,,\n,B,,,,,,\nC,D\n") == [
    "4: line 2 gives this part another pack size",
    "5: part is empty",
    "6: {csv.ErrorKind.wrong_cell_count.message()}",
  ]
}

test "a missing or misspelled heading is refused" {
  expect table_mistakes(headings.replace("needs", "need")) == ["1: the headings lack needs"]
  expect table_mistakes("").size == 1
}

test "a number that a job would cut short at its # is refused" {
  expect mistake_in_row(each("JET #2,,,,,1", "WP-100 # water pump,WP-200")).starts_with("2: part: ")
}

test "any number that the table takes is the same part in a job" (seed: u64) {
  var rng = random.new(seed)
  pieces: List<Text> = [
    "A", "b", "2", "x", "job", "serial", " ", " ", "\t", "#", "#", ":", "-", "/",
  ]
  for _ in 0..20 {
    written = List.filled_by(1 + rng.below(6), _ => one_of(edit rng, pieces)).join("")
    supplier = catalog_of(["{written},,,,,1"]) catch _ { continue }
    job = samples.job_of(["1 x {supplier.on_sale.key_at(0)}"])
    expect job.requests.map(request => request.item.part) == supplier.on_sale.keys()
  }
}

// What may stand between two parts in place of a plus: a line break, or any marks between spaces.
fn any_slip(edit rng: Rng) -> Text {
  if rng.below(2) == 0 {
    return one_of(edit rng, ["\n", "\r\n", "\r", "\u{c}", " \n\n\t"])
  }

  marks = "!\"#$%&'()*,-./:;<=>?@[\\]^_`\{|}~"
  word = List.filled_by(1 + rng.below(2), _ => "{Char(one_of(edit rng, marks.bytes))}").join("")
  one_of(edit rng, [" {word} ", "\t{word}  ", " + {word} ", " {word} + ", " + {word} + "])
}

test "a cell has just the parts that were meant, or is refused for a slip between them" (
  seed: u64,
) {
  var rng = random.new(seed)
  gaps: List<Text> = ["", " ", "\n", "\r\n", "\u{c}", " \n\n\t"]
  for _ in 0..20 {
    var cell = one_of(edit rng, gaps), meant: Bundle = Map(), has_slip = false
    for index in 0..1 + rng.below(3) {
      if index > 0 and rng.below(3) == 0 {
        cell.add(any_slip(edit rng))
        has_slip = true
      } else if index > 0 {
        cell.add("{one_of(edit rng, gaps)}+{one_of(edit rng, gaps)}")
      }

      part = one_of(edit rng, ["C{index}", "HOSE {index}/8", "0 986 {index}", "-{index} (L)"])
      quantity = 1 + rng.below(2)
      meant[part] = quantity
      cell.add(if quantity == 1 { part } else { "{quantity} x {part}" })
    }

    column = rng.below(3)
    var cells: List<Text> = ["OLD", "NEW", ""]
    cells[column] = "\"{cell.replace("\"", "\"\"")}{one_of(edit rng, gaps)}\""
    text = "{headings}\n{cells.join(",")},,,,,\n"
    if has_slip {
      expect table_mistakes(text) is [found] and found.starts_with("2: {columns[column]}: ")
    } else {
      supplier = parse(text)
      row = supplier.rows_replacing(supplier.old_numbers()[0])[0]
      expect [row.old_parts, row.new_parts, row.companions][column] == meant
    }
  }
}

test "a slip is also refused in a row with a pack, or between a quantity and its number" {
  expect refused_lines([each("C / D,,,,,1", "\"C\nD\",,,,,1", "A,\"2 x\nB\"", "A,B,\"2\nx C\"")])
    == [2]
}
