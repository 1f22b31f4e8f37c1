// Helpers that several modules' tests share.
import random { Rng }
import ./catalog { Catalog }
import ./catalog_csv
import ./jobs { Job }
import ./planner { Plan }
import ./report

pub fn one_of<T: Copy>(edit rng: Rng, choices: [T]) -> T { choices[rng.below(choices.size)] }

pub const headings = "part,replaced_by,needs,first_serial,last_serial,pack,unsure,note"

// Adds the headings and each row's empty cells at the end. The first row is on line 2.
pub fn table_text(rows: [Text]) -> Text {
  var text = "{headings}\n"
  for row in rows { text.add("{row}{",".repeat(7 - row.count(","))}\n") }
  text
}

pub fn catalog_of(rows: [Text]) -> Catalog { catalog_csv.parse(table_text(rows)) }

pub fn table_mistakes(text: Str) -> List<Text> {
  _ = catalog_csv.parse(text) catch e {
    return e.mistakes.map(found => "{found.line}: {found.message}")
  }

  []
}

pub fn refused_lines(rows: [Text]) -> List<Int> {
  _ = catalog_of(rows) catch e { return e.mistakes.map(found => found.line) }
  []
}

pub fn jobs_in(lines: [Text]) -> List<Job> {
  var reader = jobs.Reader.new()
  var found = lines.filter_map(line => reader.add_line(line))
  if reader.finish() is some(last) { found.push(last) }
  found
}

pub fn job_of(lines: [Text]) -> Job {
  [job] = jobs_in(lines) else panic("the lines hold one job")
  job
}

// Returns the plan for one job, and what's written for it.
pub fn run_text(rows: [Text], lines: [Text]) -> (Plan, Text) {
  supplier = catalog_of(rows)
  job = job_of(lines)
  plan = planner.plan(supplier, job)
  text = report.job_text(job, plan)
  (plan, text)
}

// Every way that a line of either list may end.
pub const line_ends: List<Text> = [
  "\n",
  "\r\n",
  "\r",
  "\r\r\n",
  "\u{b}",
  "\u{c}",
  "\u{85}",
  "\u{2028}",
  "\u{2029}",
]

// The first and last code point of each run of marks that both lists ignore.
pub const invisible_marks: List<(Int, Int)> = [
  (0x34f, 0x34f),
  (0x61c, 0x61c),
  (0x180b, 0x180f),
  (0x200b, 0x200f),
  (0x202a, 0x202e),
  (0x2060, 0x206f),
  (0xfe00, 0xfe0f),
  (0xfeff, 0xfeff),
  (0xe0000, 0xe0fff),
]
