// Finds the numbers that have simply changed, so that their stock can count under the new ones.
part proofs/changes

import ./catalog { Catalog, Row, includes }
import ./parts { Bundle, PartNumber }
import ./serials { is_within }

// For each old number whose stock is relabelled, the number that it counts under.
pub type NewNumbers = Map<PartNumber, PartNumber>

fn holds_just_one(bundle: Bundle, part: Str) -> Bool { bundle.size == 1 and bundle.get(part) == 1 }

// `is_kit` would add up a whole row for each of its parts, which is slow for a large kit.
fn single_rows(supplier: Catalog, part: Str) -> List<Row> {
  claim every row in result {
    includes(supplier.rows, row) and is_just_one(row.old_parts, part)
  }

  claim every row in supplier.rows {
    if is_just_one(row.old_parts, part) { includes(result, row) }
  }

  supplier.rows_replacing(part).filter(row => holds_just_one(row.old_parts, part))
}

fn gives_just_one(row: Row, part: Str) -> Bool {
  holds_just_one(row.new_parts, part) and row.companions.is_empty()
}

// Returns the number that this one has simply changed to, in one step.
fn simple_change(supplier: Catalog, part: Str) -> PartNumber? {
  claim every next: PartNumber { (result == next) == has_simply_changed(supplier, part, next) }

  rows = single_rows(supplier, part)
  next = (try rows.first()).new_parts.key_at(0)
  if next != part and rows.all(row => gives_just_one(row, next)) { next } else { none }
}

// Relabelled stock goes to any job, so it only follows a change that's sure for every vehicle.
fn can_follow(supplier: Catalog, part: Str) -> Bool {
  claim result == is_always_replaced(supplier, part)

  rows = single_rows(supplier, part)
  rows.any(row => row.serials is :every_vehicle) and not rows.any(row => row.is_unsure)
}

// For each number, those that have simply changed to it in one step.
fn earlier_numbers(supplier: Catalog) -> Map<PartNumber, List<PartNumber>> {
  claim every next, old_numbers in result {
    every part in old_numbers { has_simply_changed(supplier, part, next) }
  }

  var earlier = Map<PartNumber, List<PartNumber>>()
  for part in supplier.old_numbers() {
    if simple_change(supplier, part) is some(next) { earlier.get_or_insert(next, []).push(part) }
  }

  earlier
}

// It works back from where the changes end, so it takes each once and never comes to a circle.
pub fn new_numbers(supplier: Catalog) -> NewNumbers {
  claim every part, end in result { may_count_as(supplier, part, end) }

  earlier = earlier_numbers(supplier)
  var found: NewNumbers = Map()
  var pending = earlier.keys()
    .filter(part => supplier.on_sale.has(part) and simple_change(supplier, part) is none)
  while pending.pop() is some(next) {
    invariant every part, end in found { stops_at(supplier, part, end) }
    invariant every part in pending { found.has(part) or not goes_on(supplier, part) }

    old_numbers = earlier.get(next) else continue
    proof stops_at_once(supplier, next)
    end = found.get(next) else next
    for part in old_numbers {
      invariant every other, last in found { stops_at(supplier, other, last) }
      invariant every other in pending { found.has(other) or not goes_on(supplier, other) }

      proof one_change_earlier(supplier, part, next, end)
      if can_follow(supplier, part) { found[part] = end }
      pending.push(part)
    }
  }

  // Stock that can't follow every change may stop at a number that isn't on sale.
  found.retain((_, end) => supplier.on_sale.has(end))
  found
}
