// Lemmas that take what's known of a job's route to the whole table.
part of attempt

// A row that's not on the route lacks a part that the job never comes to, or repeats one that is.
proof fn no_other_row_has_a_set(supplier: Catalog, path: Route, books: Ledger) {
  require is_complete(path.rows, supplier, path.serial, path.reached) and is_on_route(books, path)
  require every row in path.rows { not has_set(books, row) }
  claim every row in supplier.rows {
    if row.serials.fit(path.serial) != :outside { not has_set(books, row) }
  }
}

// The route has every other row for these parts, unless it only repeats this one.
proof fn only_way_is_undisputed(supplier: Catalog, path: Route, row: Row) {
  require is_complete(path.rows, supplier, path.serial, path.reached) and path.is_only_way(row)
  require is_within(path.serial, row.serials) and not row.is_unsure
  claim is_undisputed(supplier, row, path.serial)
}

proof fn clear_steps_form_no_circle(path: Route, steps: [Step]) {
  require every step in steps { path.leads_down(step.row) }
  claim not go_round(steps)

  prove every rows: List<Row> {
    if every row in rows { path.leads_down(row) } { not is_circle(rows) }
  } by {
    no_circle_leads_down(path, rows)
  }
}

// Ranks can't fall all the way round a circle.
proof fn no_circle_leads_down(path: Route, rows: [Row]) {
  require every row in rows { path.leads_down(row) }
  claim not is_circle(rows)

  if is_circle(rows) {
    cannot_fall_forever(path, rows, rows[0], rows[0].old_parts.key_at(0))
  }
}

proof fn cannot_fall_forever(path: Route, rows: [Row], row: Row, part: Str) {
  require every other in rows { path.leads_down(other) }
  require includes(rows, row) and row.old_parts.has(part)
  claim not is_circle(rows)
  decreases path.rank(part)

  if rows.first_where(next => feeds(row, next)) is some(next) {
    if next.old_parts.keys().first_where(taken => gives(row.value, taken)) is some(taken) {
      cannot_fall_forever(path, rows, next, taken)
    }
  }
}
