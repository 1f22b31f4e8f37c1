// Decides whether a job's serial is used. The plan follows this decision, and the heading tells it.
import ./catalog { Catalog, is_placed }
import ./jobs { Job }
import ./serials { Serial }
import ./suspects { may_be_two_jobs }

pub type SerialUse =
  | used(Serial)
  | missing  // it wasn't given, couldn't be read or wasn't first in its job
  | unplaced(Serial, other_series: Text?)  // the table lacks its series, or it may be in another
  | suspect(lines: Set<Int>)  // these may be mistyped job lines

pub spec fn trusted_serial(supplier: Catalog, job: Job) -> Serial? {
  if may_be_two_jobs(supplier, job) { none } else { job.serial }
}

pub fn decide(supplier: Catalog, job: Job) -> SerialUse {
  claim result.serial()
    == if job.serial is some(given) and is_placed(supplier, given) {
      trusted_serial(supplier, job)
    } else {
      none
    }

  // A job whose serial wouldn't be used anyway has no suspect line.
  claim (result is :suspect(found) and not found.is_empty())
    == (job.serial is some(given) and is_placed(supplier, given) and may_be_two_jobs(supplier, job))

  serial = job.serial else return :missing
  if not supplier.can_place(serial) { return :unplaced(serial, supplier.other_reading(serial)) }

  lines = suspects.find(supplier, job)
  if lines.is_empty() { :used(serial) } else { :suspect(lines) }
}

// Returns the serial that replacements are chosen by.
pub fn SerialUse.serial(self) -> Serial? {
  if self is :used(serial) { serial } else { none }
}

pub fn SerialUse.suspects(self, line: Int) -> Bool { self is :suspect(lines) and lines.has(line) }
