import ./samples { catalog_of, job_of }

fn ledger_of(lines: [Text]) -> Ledger {
  var books = Ledger.new(none)
  for request in job_of(lines).requests { books.request(request) }
  books
}

test "a replacement brings its companions, and packs are shared by the whole job" {
  supplier = catalog_of(["A,2 x B,BOLT + B", "B,,,,,1", "BOLT,,,,,10"])
  var books = ledger_of(["4 x A", "3 x BOLT", "4 x BOLT"])
  books.replace(Step { row: supplier.rows_replacing("A")[0], times: 4 })
  expect books.orders(supplier).map(order => (order.part, Int(order.need), order.packing)) == [
    ("BOLT", 11, Packing { packs: 2, leftover: 9 }),
    ("B", 12, Packing { packs: 12, leftover: 0 }),
  ]
}

test "a quantity that's too large to count is refused" {
  var books = ledger_of(["{Int.max_value()} x A"])
  expect books.request(job_of(["A"]).requests[0]) fails TooMany { part: "A" }

  row = catalog_of(["A,B,2 x C"]).rows_replacing("A")[0]
  expect books.replace(Step { row, times: Int.max_value() }) fails TooMany { part: "C" }
  expect books.need("A") == Int.max_value() and books.need("B") == 0
}
