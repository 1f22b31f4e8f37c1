import ./samples { catalog_of }

test "the table can place only the series that it mentions" {
  supplier = catalog_of(["A,B,,FJ40-100"])
  expect supplier.can_place(Serial { series: "FJ40", number: 5 })
  expect not supplier.can_place(Serial { series: each("", "FJ"), number: 5 })
}
