// Splits a job list into lines as it arrives. A line end that was missed would hide the parts after
// it in a job's name or a description, and io only knows of LF and CR LF.
import ./jobs

// Word processors write the last five.
const line_ends: List<Text> = ["\n", "\r", "\u{b}", "\u{c}", "\u{85}", "\u{2028}", "\u{2029}"]

pub type Splitter {
  line: List<u8> = [],

  // The CRs before `line`. The first ended a line, and the rest are blank lines unless an LF
  // follows.
  returns: Int = 0,
}

pub fn Splitter.new() -> Splitter { Splitter {} }

fn Splitter.pass_on<E>(self, handle: fn([u8]) fails E) {
  for _ in 1..@returns { handle("") }
  handle(@line)
}

// Calls `handle` with each line that these bytes end.
pub fn Splitter.add<E>(edit self, bytes: [u8], handle: fn([u8]) fails E) {
  for byte in bytes {
    @line.push(byte)
    if byte is ' '..='~' { continue }
    end = line_ends.first_where(end => @line.ends_with(end)) else continue
    @line.truncate(@line.size - end.size)

    // A CR and its LF are one line end, even with invisible marks between them.
    follows_return =
      @returns > 0 and byte is '\r' | '\n' and jobs.as_seen(@line.utf8_lossy()).is_empty()
    if not follows_return {
      @pass_on(handle)
      @returns = 0
    }

    @returns = if byte == '\r' { @returns + 1 } else { 0 }
    @line.clear()
  }
}

// Calls `handle` with the lines that are left. The last is what came after the last line end.
pub fn Splitter.finish<E>(take self, handle: fn([u8]) fails E) { @pass_on(handle) }
