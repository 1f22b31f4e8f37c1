test "an item is a part number, with or without a quantity" {
  expect parse_item("ab-123") == Item { part: "AB-123", quantity: 1 }
  expect parse_item(each("2 x AB-123", " 2X\tab-123 ", "02  X  AB-123"))
    == Item { part: "AB-123", quantity: 2 }
}

test "digits that have no x after them belong to the number" {
  expect parse_item("0 986  4521") == Item { part: "0 986 4521", quantity: 1 }
  expect parse_item("2x43-100") == Item { part: "2X43-100", quantity: 1 }
  expect parse_item("ax 100") == Item { part: "AX 100", quantity: 1 }
}

test "an item that can't be read is refused" {
  expect parse_item(each("0 x A", "0x A", "-1 x A", "1.5 x A", "A x 2")) fails :bad_quantity
  expect parse_item("9223372036854775808 x A") fails :bad_quantity
  expect parse_item(each("A, B", "A; B", "A + B", "A–1", "A\u{1b}")) fails :bad_number
  expect parse_item(each("", "2 x")) fails :no_number
}

test "a bundle lists each part once" {
  bundle = parse_bundle("A + 2 x b")
  expect bundle.size == 2 and amount(bundle, "A") == 1 and amount(bundle, "B") == 2
  expect amount(bundle, "C") == 0
  expect parse_bundle(" ").is_empty()
  expect parse_bundle("A + a") fails :repeated
  expect parse_bundle("A +") fails :no_number
}

test "only the table refuses a word with no letter or digit" {
  expect parse_item("c / d").part == "C / D" and parse_stock("c / d").part == "C / D"
}
