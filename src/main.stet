// renumber TABLE [JOBS] [--total] [--shelf FILE] [--new-shelf FILE]
import cli
import io
import system
import ./catalog { Catalog }
import ./catalog_csv
import ./changes
import ./jobs { Job }
import ./lines { Splitter }
import ./mistakes { BadFile }
import ./planner
import ./report
import ./shelf { Relabelled, Shelf }
import ./totals { Totals }

// Rewrites parts lists from old manuals into numbers that can be ordered today.
//
// TABLE is the supplier's CSV file, with the headings part, replaced_by, needs, first_serial,
// last_serial, pack, unsure and note. In JOBS, each job is a line such as "job Station ute", then
// "serial FJ40-41200", and then a line such as "2 x AB-123" for each part.
//
// It exits with 0 if everything can be ordered, 1 if a line is flagged, and 2 or more for an error.
data Options {
  supplier: cli.File,     // the supplier's replacement table
  jobs: cli.FileOrDash?,  // the job list, or else standard input
  total: Bool,            // make one order for all the jobs
  shelf: cli.File?,       // as --total, less the parts that FILE lists
  new_shelf: cli.File?,   // as --total, and write next week's shelf list to FILE, which must be new
}

Options is cli.Cli {
  supplier as "TABLE", jobs as "JOBS", shelf as "--shelf FILE", new_shelf as "--new-shelf FILE"
}

fn Options.has_total(self) -> Bool { @total or @shelf is not none or @new_shelf is not none }

// The only way that it changes a file is by a save that refuses a name that's taken.
claim never uses files except [files.read, io.save_new]

// Next week's shelf list is saved only after the whole total has been written.
claim before io.save_new(_, _, _) { write_total returned _ }

type Failure =
  | refused(messages: List<Text>)  // for what it was given, or couldn't read
  | write_failed(message: Text)

fn refusal_for(file_kind: Str, bad: BadFile) -> Failure {
  :refused(bad.mistakes.map(mistake => "{file_kind} line {mistake.line}: {mistake.message}"))
}

fn read_table(file: cli.File) -> Catalog {
  bytes = io.reader(file.path()).read_all() catch e { fail Failure.refused(["{e}"]) }

  // A stray byte in a note does no harm, and one in a number is refused with its row.
  catalog_csv.parse(bytes.utf8_lossy()) catch e { fail refusal_for("table", e) }
}

fn for_each_line<E>(path: Path?, handle: fn([u8]) fails E) {
  var input = io.reader_or_stdin(path), splitter = Splitter.new()
  while input.next() is some(bytes) { splitter.add(bytes, handle) }
  splitter.finish(handle)
}

fn read_shelf(supplier: Catalog, file: cli.File) -> Relabelled {
  claim if succeeds {
    every part, label in result.labels { changes.may_count_as(supplier, part, label.new_number) }
  }

  var reader = shelf.Reader.new(changes.new_numbers(supplier))
  for_each_line(file.path(), line => reader.add_line(line)) catch e {
    fail Failure.refused(["{e}"])
  }

  reader.finish() catch e { fail refusal_for("shelf", e) }
}

fn write_output(text: Str) {
  io.write_stdout(text) catch e { fail Failure.write_failed("the output is incomplete: {e}") }
}

// Returns the number of lines that it flagged.
fn write_job(supplier: Catalog, job: Job, edit total: Totals?) -> Int {
  plan = planner.plan(supplier, job)
  write_output(report.job_text(job, plan, has_total: total is not none))
  if edit total is some(so_far) { so_far.add_job(plan.orders) }
  plan.flags.size + job.unreadable.size
}

// Returns next week's shelf.
fn write_total(supplier: Catalog, total: Totals, stock: Relabelled, flagged: Int) -> Shelf {
  claim if succeeds { io.write_stdout returned _ }

  settled = total.settle(supplier, stock.shelf) catch e {
    fail Failure.refused(["there's no total, since the jobs need more than 2^63 - 1 of {e.part}"])
  }

  write_output(report.total_text(total.jobs, flagged, stock.labels, settled))
  settled.new_shelf
}

fn check_name_is_free(file: cli.File) {
  // A name that can't be looked up is left for the save to report, which never replaces a file.
  is_taken = io.exists(file.path()) catch _ { false }
  if is_taken { fail Failure.refused(["{io.error(file.path(), :exists)}"]) }
}

fn save_shelf(file: cli.File, new_shelf: Shelf) {
  io.save_new(file.path(), new_shelf.list_text()) catch e {
    fail Failure.write_failed("the new shelf list couldn't be saved: {e}")
  }
}

// Returns the number of lines that it flagged. A job that was only partly read isn't written.
fn run(options: Options) -> Int {
  supplier = read_table(options.supplier)
  stock = if options.shelf is some(file) { read_shelf(supplier, file) } else { Relabelled.empty() }
  if options.new_shelf is some(file) { check_name_is_free(file) }

  var total = if options.has_total() { some(Totals.new()) } else { none }
  var reader = jobs.Reader.new(), flagged = 0
  for_each_line(options.jobs?.path(), line => {
    if reader.add_line(line) is some(job) { flagged += write_job(supplier, job, edit total) }
  }) catch io.Error(e) {
    fail Failure.refused(["{e}"])
  }

  if reader.finish() is some(job) { flagged += write_job(supplier, job, edit total) }
  if total is some(all_jobs) {
    new_shelf = write_total(supplier, all_jobs, stock, flagged)
    if options.new_shelf is some(file) { save_shelf(file, new_shelf) }
  }

  flagged
}

fn complain(exit_code: u8, messages: [Text]) -> u8 {
  for message in messages {
    _ = io.report(exit_code, "renumber: {system.unquoted_line(message)}")
  }

  exit_code
}

fn main() -> u8 {
  // Without `reject_repeats`, a second --shelf would replace the first and drop its stock.
  options = cli.read<Options>("renumber", reject_repeats: true) catch e { return cli.report(e) }
  flagged = run(options) catch failure {
    return match failure {
      :refused(messages) => complain(2, messages)
      :write_failed(message) => complain(3, [message])
    }
  }

  if flagged == 0 { return 0 }

  complain(1, ["{flagged.with_noun("line")} flagged"])
}
