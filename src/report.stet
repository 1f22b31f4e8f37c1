// Writes a job's orders and flags, and the total. Each begins at the margin, and its trail is
// indented below it.
import printf
import ./catalog { Listing, Row }
import ./jobs { Job, Source, Unreadable }
import ./ledger { Order }
import ./parts { Bundle, PartNumber }
import ./planner { Flag, Plan }
import ./serial_use { SerialUse }
import ./shelf { Label }
import ./totals { Pick, Settlement }
import ./trails { Tracer, Trail }

const indent = "         "
const suspect_warning = "this may be a mistyped job line, so this job's serial isn't used"

// Keeps a name or a note on one line, so that it can't pass for an order or control the terminal.
fn tidy(text: Str) -> Text { printf.replace_control_chars(text.words().list().join(" ")) }

fn bundle_text(bundle: Bundle, times: Int) -> Text {
  bundle.map((part, quantity) => "{i128(quantity) * times} x {part}").join(" + ")
}

fn row_line(row: Row, times: Int = 1) -> Text {
  var text = "{indent}{bundle_text(row.old_parts, times)} -> {bundle_text(row.new_parts, times)}"
  if not row.companions.is_empty() { text.add(" with {bundle_text(row.companions, times)}") }

  text.add("  (table line {row.line}")
  if row.serials is not :every_vehicle { text.add(", {row.serials}") }
  if row.is_unsure { text.add(", unsure") }
  if not row.note.is_empty() { text.add(": {tidy(row.note)}") }
  text + ")\n"
}

fn serial_text(decision: SerialUse) -> Text {
  match decision {
    :used(serial) => "{serial}"
    :missing | :suspect(_) => "unknown"
    :unplaced(serial, none) => "{serial} (the table has no ranges in its series)"
    :unplaced(serial, some(series)) => {
      "{serial} (its series may be {serial.series} or {series}, so put a hyphen after it)"
    }
  }
}

fn heading(job: Job, plan: Plan) -> Text {
  name = if job.name.is_empty() { "(no name)" } else { tidy(job.name) }
  "JOB    {name}, serial {serial_text(plan.serial_use)}\n"
}

// Unlike `with_noun`, this puts no commas in the number.
fn counted(count: Int, noun: Str) -> Text { "{count} {noun}{if count == 1 { "" } else { "s" }}" }

fn note_text(listing: Listing) -> Text {
  if listing.note.is_empty() { "" } else { "  # {tidy(listing.note)}" }
}

fn order_line(order: Order) -> Text {
  size = order.listing.pack_size
  packs = order.packing.packs
  note = note_text(order.listing)
  if size == 1 { return "ORDER  {packs} x {order.part}{note}\n" }

  "ORDER  {counted(packs, "pack")} of {order.part}"
    + "  ({size} a pack: {order.need} needed, {order.packing.leftover} left over){note}\n"
}

fn need_line(order: Order) -> Text {
  "NEED   {order.need} x {order.part}{note_text(order.listing)}\n"
}

fn trail_text(trail: Trail) -> Text {
  var text = ""
  for request in trail.requests {
    text.add("{indent}line {request.source.line}: {tidy(request.source.text)}\n")
  }

  for step in trail.steps { text.add(row_line(step.row, step.times)) }
  text
}

fn flag_heading(source: Source) -> Text { "FLAG   line {source.line}: {tidy(source.text)}\n" }

fn flag_text(flag: Flag) -> Text {
  var text = flag_heading(flag.request.source)
  for row in flag.trail { text.add(row_line(row)) }

  colon = if flag.doubt.rows.is_empty() { "" } else { ":" }
  text.add("{indent}{flag.stopped_at} {flag.doubt.reason.message}{colon}\n")
  for row in flag.doubt.rows { text.add("  {row_line(row)}") }
  text
}

fn unreadable_text(line: Unreadable) -> Text {
  "{flag_heading(line.source)}{indent}{line.reason}\n"
}

pub fn job_text(job: Job, plan: Plan, has_total: Bool = false) -> Text {
  var text = heading(job, plan)
  tracer = Tracer.new(plan)
  for order in plan.orders.sorted_by(order => order.part[..]) {
    text.add(if has_total { need_line(order) } else { order_line(order) })
    text.add(trail_text(tracer.trail_to(order.part)))
  }

  flags = plan.flags.map(flag => (flag.request.source.line, flag_text(flag)))
    + job.unreadable.map(line => (line.source.line, unreadable_text(line)))
  for (line, flag) in flags.sorted() {
    text.add(flag)
    if plan.serial_use.suspects(line) { text.add("{indent}{suspect_warning}\n") }
  }

  text + "\n"
}

fn label_line(old_number: Str, label: Label) -> Text {
  "LABEL  {label.count} x {old_number} as {label.new_number}\n"
}

fn shelf_line(pick: Pick) -> Text {
  "SHELF  {pick.quantity} x {pick.part}  ({pick.left} left){note_text(pick.listing)}\n"
}

pub fn total_text(
  job_count: Int,
  flagged: Int,
  labels: Map<PartNumber, Label>,
  settled: Settlement,
) -> Text {
  var text = "TOTAL  {counted(job_count, "job")}"
  if flagged > 0 { text.add(", leaving out {counted(flagged, "flagged line")}") }
  text.add("\n")
  for part in labels.keys().sorted() { text.add(label_line(part, labels[part])) }
  for pick in settled.picks.sorted_by(pick => pick.part[..]) { text.add(shelf_line(pick)) }
  for order in settled.orders.sorted_by(order => order.part[..]) { text.add(order_line(order)) }
  text + "\n"
}
