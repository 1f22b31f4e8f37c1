// Finds the part lines that may be mistyped job lines. The parts below one could be another
// vehicle's, so its job's serial can't be used.
import ./catalog { Catalog, is_listed }
import ./jobs { Job, Source }

spec fn has_line_above(job: Job, line: Int) -> Bool {
  any other in job.requests { other.source.line < line }
    or any other in job.unreadable { other.source.line < line }
}

spec fn has_line_below(job: Job, line: Int) -> Bool {
  any other in job.requests { other.source.line > line }
    or any other in job.unreadable { other.source.line > line }
}

spec fn splits(job: Job, source: Source) -> Bool {
  source.follows_blank and has_line_above(job, source.line) and has_line_below(job, source.line)
}

// Whether some line is suspect, or would be if the job had a serial to use.
pub spec fn may_be_two_jobs(supplier: Catalog, job: Job) -> Bool {
  any line in job.unreadable { splits(job, line.source) } or any line in job.requests {
    splits(job, line.source) and not is_listed(supplier, line.item.part)
  }
}

// Returns the numbers of the job's first and last lines, readable or not.
fn span(job: Job) -> (Int, Int)? {
  claim (result is none) == (job.requests.is_empty() and job.unreadable.is_empty())
  claim if result is some((first, last)) {
    every line: Int {
      has_line_above(job, line) == (first < line) and has_line_below(job, line) == (line < last)
    }
  }

  lines = job.requests.map(line => line.source.line) + job.unreadable.map(line => line.source.line)
  (try lines.min(), try lines.max())
}

fn is_break(source: Source, first: Int, last: Int) -> Bool {
  source.follows_blank and first < source.line < last
}

// Returns their line numbers. It's meant for a job that has a serial. A refused serial line leaves
// its job with none, so the unreadable lines here are all part lines.
pub fn find(supplier: Catalog, job: Job) -> Set<Int> {
  claim result.is_empty() != may_be_two_jobs(supplier, job)

  (first, last) = span(job) else return Set()
  var found = Set<Int>()
  for line in job.unreadable {
    if is_break(line.source, first, last) { found.add(line.source.line) }
  }

  for line in job.requests {
    if is_break(line.source, first, last) and not supplier.has_part(line.item.part) {
      found.add(line.source.line)
    }
  }

  found
}
