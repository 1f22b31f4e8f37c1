// Finds the part lines that may be mistyped job lines. The parts below one could be another
// vehicle's, so its job's serial can't be used.
import ./catalog { Catalog }
import ./jobs { Job }

// Returns their line numbers. A job whose serial wouldn't be used anyway has none.
pub fn find(supplier: Catalog, job: Job) -> Set<Int> {
  if not (job.serial is some(serial) and supplier.can_place(serial)) { return Set() }

  // A refused serial line leaves its job with no serial, so these are all part lines.
  unreadable = job.unreadable.map(line => line.source)
  lines = job.requests.map(request => request.source.line) + unreadable.map(source => source.line)
  (some(first), some(last)) = (lines.min(), lines.max()) else return Set()

  unlisted = job.requests.filter(request => not supplier.has_part(request.item.part))
  var found = Set<Int>()
  for source in unreadable + unlisted.map(request => request.source) {
    if source.follows_blank and first < source.line < last { found.add(source.line) }
  }

  found
}
