// Splits a job list into jobs, a line at a time.
import ./lines { Line, after_keyword }
import ./parts { Item }
import ./serials { Serial }

// A line of the list, as it was written. It follows a blank line even if comments come between.
pub data Source { line: Int, text: Text, follows_blank: Bool }

pub data Request { source: Source, item: Item }
pub data Unreadable { source: Source, reason: Text }

pub data Job {
  name: Text = "",
  serial: Serial? = none,
  requests: List<Request> = [],
  unreadable: List<Unreadable> = [],
}

spec fn keeps_lines(job: Job, before: Job) -> Bool {
  job.requests.size >= before.requests.size
    and job.requests[..before.requests.size] == before.requests
}

pub type Reader { job: Job? = none, line_number: Int = 0, follows_blank: Bool = false }

pub fn Reader.new() -> Reader { Reader {} }

fn Job.refuse(edit self, take source: Source, reason: Str) {
  @unreadable.push(Unreadable { source, reason })
}

fn Job.add_serial(edit self, take source: Source, text: Str) {
  // A later serial probably means that a job line was lost, so that two vehicles' parts are mixed.
  if @serial is not none or not @requests.is_empty() or not @unreadable.is_empty() {
    @serial = none
    @refuse(source, "a serial has to come straight after its job line, so this job's isn't used")
    return
  }

  @serial = serials.parse(text)
  if @serial is none { @refuse(source, serials.RangeProblem.unreadable.message) }
}

fn Job.add_request(edit self, take source: Source, text: Str) {
  claim keeps_lines(self, old self)

  item = parts.parse_item(text) catch e { return @refuse(source, e.message) }
  @requests.push(Request { source, item })
}

// Returns the job before this line, if this line starts another.
pub fn Reader.add_line(edit self, bytes: [u8]) -> Job? {
  // A job is handed over as it stood, and the next one has nothing from it.
  claim if result is not none {
    identical(result, old @job)
      and @job is some(next)
      and next.serial is none
      and next.requests.is_empty()
      and next.unreadable.is_empty()
  }

  // Until then, it keeps every part line that it has been given.
  claim if result is none and old @job is some(before) {
    @job is some(after) and keeps_lines(after, before)
  }

  @line_number += 1
  line = Line.new(bytes)
  if line.whole().is_blank() { @follows_blank = true }
  text = line.without_comment()
  if text.is_empty() { return none }

  follows_blank = replace(edit @follows_blank, false)
  if after_keyword(line.whole(), "job") is some(name) { return replace(edit @job, Job { name }) }

  source = Source { line: @line_number, text: line.whole(), follows_blank }
  var job = @job.take() else Job {}
  if after_keyword(text, "serial") is some(serial) {
    job.add_serial(source, serial)
  } else {
    job.add_request(source, text)
  }

  @job = job
  none
}

// Returns the last job.
pub fn Reader.finish(take self) -> Job? {
  claim identical(result, old @job)

  @job
}
