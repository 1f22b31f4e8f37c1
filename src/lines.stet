// The lines of job lists and shelf lists, which are written alike: where each one ends, how it
// looks, and which part of it is a description.

// Word processors write the last five.
const line_ends: List<Text> = ["\n", "\r", "\u{b}", "\u{c}", "\u{85}", "\u{2028}", "\u{2029}"]

// Splits a list into lines as it arrives. A line end that was missed would hide the parts after it
// in a job's name or a description, and io only knows of LF and CR LF.
pub type Splitter {
  line: List<u8> = [],

  // The CRs before `line`. The first ended a line, and the rest are blank lines unless an LF
  // follows.
  returns: Int = 0,
}

pub fn Splitter.new() -> Splitter { Splitter {} }

fn Splitter.pass_on<E>(self, handle: fn([u8]) fails E) {
  for _ in 1..@returns { handle("") }
  handle(@line)
}

// Calls `handle` with each line that these bytes end.
pub fn Splitter.add<E>(edit self, bytes: [u8], handle: fn([u8]) fails E) {
  for byte in bytes {
    @line.push(byte)
    if byte is ' '..='~' { continue }
    end = line_ends.first_where(end => @line.ends_with(end)) else continue
    @line.truncate(@line.size - end.size)

    // A CR and its LF are one line end, even with invisible marks between them.
    follows_return = @returns > 0 and byte is '\r' | '\n' and as_seen(@line.utf8_lossy()).is_empty()
    if not follows_return {
      @pass_on(handle)
      @returns = 0
    }

    @returns = if byte == '\r' { @returns + 1 } else { 0 }
    @line.clear()
  }
}

// Calls `handle` with the lines that are left. The last is what came after the last line end.
pub fn Splitter.finish<E>(take self, handle: fn([u8]) fails E) { @pass_on(handle) }

// A soft hyphen isn't among these, since it may stand for a real one.
table is_invisible(letter: Char) -> Bool {
  '\u{34f}'                 => true  // grapheme joiner
  '\u{61c}'                 => true  // Arabic letter mark
  '\u{180b}'..='\u{180f}'   => true  // Mongolian variation selectors and vowel separator
  '\u{200b}'..='\u{200f}'   => true  // zero-width space, joiners and direction marks
  '\u{202a}'..='\u{202e}'   => true  // direction embeddings and overrides
  '\u{2060}'..='\u{206f}'   => true  // word joiner, invisible operators and direction isolates
  '\u{fe00}'..='\u{fe0f}'   => true  // variation selectors
  '\u{feff}'                => true  // byte-order mark
  '\u{e0000}'..='\u{e0fff}' => true  // tags, and more variation selectors
  else                      => false
}

// Returns a line as it looks on a screen. A no-break space, or the byte-order mark of a second
// file, would otherwise hide a job line, and that job would get the serial of the one before.
fn as_seen(take line: Text) -> Text {
  if line.is_ascii() { return line }

  var seen = ""
  for letter in line.chars {
    if is_invisible(letter) { continue }
    seen.push_char(if letter.is_space() { ' ' } else { letter })
  }

  seen
}

// A line as it's seen. `comment_at` is where its # is, or its end if it has none.
pub type Line { seen: Text, comment_at: Size }

// A # inside a word belongs to the part number.
fn comment_start(text: Str) -> Size {
  for at, byte in text.bytes {
    if byte == '#' and (at == 0 or text[at - 1].is_space()) { return at }
  }

  text.size
}

pub fn Line.new(bytes: [u8]) -> Line {
  seen = as_seen(bytes.utf8_lossy())
  comment_at = comment_start(seen)
  Line { seen, comment_at }
}

pub fn Line.whole(self) -> Str { @seen.trim() }
pub fn Line.without_comment(self) -> Str { @seen[..@comment_at].trim() }
pub fn Line.description(self) -> Str { @seen[@comment_at..].trim_prefix("#").trim() }

// Returns the rest of a line such as "job Ute" or "Job: Ute".
pub fn after_keyword(text: Str, keyword: Str) -> Str? {
  from text

  if not text.first_bytes(keyword.size).equals_no_case_ascii(keyword) { return none }
  rest = text[keyword.size..]
  if rest.get(0) is some(next) and next != ':' and not next.is_space() { return none }
  rest.trim().trim_prefix(":").trim()
}
