// Splits a job list into lines as it arrives. A line end that was missed would hide the parts after
// it in a job's name or a description, and io only knows of LF and CR LF.

// Besides the CR, which needs more care. Word processors write the last five.
const line_ends: List<Text> = ["\n", "\u{b}", "\u{c}", "\u{85}", "\u{2028}", "\u{2029}"]

pub type Splitter {
  line: List<u8> = [],

  // The CRs just read. The first ended a line, and the rest are blank lines unless an LF follows.
  returns: Int = 0,
}

pub fn Splitter.new() -> Splitter { Splitter {} }

// Calls `handle` with each line that these bytes end.
pub fn Splitter.add<E>(edit self, bytes: [u8], handle: fn([u8]) fails E) {
  for byte in bytes {
    if byte == '\r' {
      if @returns == 0 { handle(@line) }
      @line.clear()
      @returns += 1
      continue
    }

    returns = replace(edit @returns, 0)
    if byte == '\n' and returns > 0 { continue }
    for _ in 1..returns { handle("") }

    @line.push(byte)
    if byte is ' '..='~' { continue }
    end = line_ends.first_where(end => @line.ends_with(end)) else continue
    handle(@line[..@line.size - end.size])
    @line.clear()
  }
}

// Returns what came after the last line end.
pub fn Splitter.finish(take self) -> List<u8> { @line }
