// Splits a job list into jobs, a line at a time.
import ./parts { Item }
import ./serials { Serial }

// A line of the list, as it was written. It follows a blank line even if comments come between.
pub data Source { line: Int, text: Text, follows_blank: Bool }

pub data Request { source: Source, item: Item }
pub data Unreadable { source: Source, reason: Text }

pub data Job {
  name: Text = "",
  serial: Serial? = none,
  requests: List<Request> = [],
  unreadable: List<Unreadable> = [],
}

spec fn keeps_lines(job: Job, before: Job) -> Bool {
  job.requests.size >= before.requests.size
    and job.requests[..before.requests.size] == before.requests
}

pub type Reader { job: Job? = none, line: Int = 0, follows_blank: Bool = false }

pub fn Reader.new() -> Reader { Reader {} }

// A soft hyphen isn't among these, since it may stand for a real one.
table is_invisible(letter: Char) -> Bool {
  '\u{34f}'                 => true  // grapheme joiner
  '\u{61c}'                 => true  // Arabic letter mark
  '\u{180b}'..='\u{180f}'   => true  // Mongolian variation selectors and vowel separator
  '\u{200b}'..='\u{200f}'   => true  // zero-width space, joiners and direction marks
  '\u{202a}'..='\u{202e}'   => true  // direction embeddings and overrides
  '\u{2060}'..='\u{206f}'   => true  // word joiner, invisible operators and direction isolates
  '\u{fe00}'..='\u{fe0f}'   => true  // variation selectors
  '\u{feff}'                => true  // byte-order mark
  '\u{e0000}'..='\u{e0fff}' => true  // tags, and more variation selectors
  else                      => false
}

// Returns a line as it looks on a screen. A no-break space, or the byte-order mark of a second
// file, would otherwise hide a job line, and that job would get the serial of the one before.
pub fn as_seen(take line: Text) -> Text {
  if line.is_ascii() { return line }

  var seen = ""
  for letter in line.chars {
    if is_invisible(letter) { continue }
    seen.push_char(if letter.is_space() { ' ' } else { letter })
  }

  seen
}

// A # inside a word belongs to the part number.
pub fn without_comment(text: Str) -> Str {
  for at, byte in text.bytes {
    if byte == '#' and (at == 0 or text[at - 1].is_space()) { return text[..at].trim() }
  }

  text
}

// Returns the rest of a line such as "job Ute" or "Job: Ute".
pub fn after_keyword(text: Str, keyword: Str) -> Str? {
  from text

  if not text.first_bytes(keyword.size).equals_no_case_ascii(keyword) { return none }
  rest = text[keyword.size..]
  if rest.get(0) is some(next) and next != ':' and not next.is_space() { return none }
  rest.trim().trim_prefix(":").trim()
}

fn Job.refuse(edit self, take source: Source, reason: Str) {
  @unreadable.push(Unreadable { source, reason })
}

fn Job.add_serial(edit self, take source: Source, text: Str) {
  // A later serial probably means that a job line was lost, so that two vehicles' parts are mixed.
  if @serial is not none or not @requests.is_empty() or not @unreadable.is_empty() {
    @serial = none
    @refuse(source, "a serial has to come straight after its job line, so this job's isn't used")
    return
  }

  @serial = serials.parse(text)
  if @serial is none { @refuse(source, serials.RangeProblem.unreadable.message) }
}

fn Job.add_request(edit self, take source: Source, text: Str) {
  claim keeps_lines(self, old self)

  item = parts.parse_item(text) catch e { return @refuse(source, e.message) }
  @requests.push(Request { source, item })
}

// Returns the job before this line, if this line starts another.
pub fn Reader.add_line(edit self, bytes: [u8]) -> Job? {
  // A job is handed over as it stood, and the next one has nothing from it.
  claim if result is not none {
    identical(result, old @job)
      and @job is some(next)
      and next.serial is none
      and next.requests.is_empty()
      and next.unreadable.is_empty()
  }

  // Until then, it keeps every part line that it has been given.
  claim if result is none and old @job is some(before) {
    @job is some(after) and keeps_lines(after, before)
  }

  @line += 1
  whole = as_seen(bytes.utf8_lossy())
  if whole.is_blank() { @follows_blank = true }
  text = without_comment(whole.trim())
  if text.is_empty() { return none }

  follows_blank = replace(edit @follows_blank, false)
  if after_keyword(whole.trim(), "job") is some(name) { return replace(edit @job, Job { name }) }

  source = Source { line: @line, text: whole.trim(), follows_blank }
  var job = @job.take() else Job {}
  if after_keyword(text, "serial") is some(serial) {
    job.add_serial(source, serial)
  } else {
    job.add_request(source, text)
  }

  @job = job
  none
}

// Returns the last job.
pub fn Reader.finish(take self) -> Job? {
  claim identical(result, old @job)

  @job
}
