// What a simple change is in terms of the table's rows, and lemmas that join changes into a chain.
part of changes

spec fn is_just_one(bundle: Bundle, part: Str) -> Bool {
  bundle.size == 1 and bundle.has(part) and bundle[part] == 1
}

// Whether some row replaces a single piece, and all such rows give just one piece of `next`.
spec fn has_simply_changed(supplier: Catalog, part: Str, next: Str) -> Bool {
  next != part
    and any row in supplier.rows { is_just_one(row.old_parts, part) }
    and every row in supplier.rows {
      if is_just_one(row.old_parts, part) {
        is_just_one(row.new_parts, next) and row.companions.is_empty()
      }
    }
}

// Whether a row replaces a single piece whatever the serial, and no such row is unsure.
spec fn is_always_replaced(supplier: Catalog, part: Str) -> Bool {
  any row in supplier.rows {
    is_just_one(row.old_parts, part) and is_within(none, row.serials)
  }
    and every row in supplier.rows {
      if is_just_one(row.old_parts, part) { not row.is_unsure }
    }
}

// Whether this many simple changes lead from `part` to `end`, each of them sure for every vehicle.
spec fn leads_to(supplier: Catalog, part: Str, end: Str, steps: Int) -> Bool {
  if steps <= 0 { return steps == 0 and part == end }

  is_always_replaced(supplier, part) and any next: PartNumber {
    has_simply_changed(supplier, part, next) and leads_to(supplier, next, end, steps - 1)
  }
}

spec fn goes_on(supplier: Catalog, part: Str) -> Bool {
  is_always_replaced(supplier, part)
    and any next: PartNumber { has_simply_changed(supplier, part, next) }
}

// Unlike an Int, this has no limit.
spec data Steps { count: Int }

// Whether such changes lead from `part` to `end`, and no further.
spec fn stops_at(supplier: Catalog, part: Str, end: Str) -> Bool {
  not goes_on(supplier, end) and any steps: Steps { leads_to(supplier, part, end, steps.count) }
}

pub spec fn may_count_as(supplier: Catalog, part: Str, end: Str) -> Bool {
  supplier.on_sale.has(end) and stops_at(supplier, part, end)
}

proof fn stops_at_once(supplier: Catalog, part: PartNumber) {
  claim goes_on(supplier, part) or stops_at(supplier, part, part)
}

proof fn one_change_earlier(
  supplier: Catalog,
  part: PartNumber,
  next: PartNumber,
  end: PartNumber,
) {
  require has_simply_changed(supplier, part, next) and stops_at(supplier, next, end)
  claim if is_always_replaced(supplier, part) { stops_at(supplier, part, end) }

  prove every steps: Steps {
    if is_always_replaced(supplier, part) and leads_to(supplier, next, end, steps.count) {
      leads_to(supplier, part, end, Steps { count: steps.count + 1 }.count)
    }
  }
}
