import ./samples

fn split(text: Str) -> List<Text> {
  var splitter = Splitter.new(), found = List<Text>()
  splitter.add(text, line => found.push(line.utf8_lossy()))
  splitter.finish(line => found.push(line.utf8_lossy()))
  found
}

// Unicode's tab and its space separators, which only move along a line.
fn is_gap(letter: Char) -> Bool {
  letter is '\t' | ' ' | '\u{a0}' | '\u{1680}' | '\u{2000}'..='\u{200a}' | '\u{202f}' | '\u{205f}'
    | '\u{3000}'
}

test "all white space ends a line unless it's a gap within one, and nothing else does" {
  for code in 0..=0xffff {
    letter = Char.of(u32(code)) else continue
    expected: List<Text> = if letter.is_space() and not is_gap(letter) {
      ["#", "B"]
    } else {
      ["#{letter}B"]
    }

    expect split("#{letter}B") == expected
  }
}

test "CRs before an LF are one line end, and any others are one each" {
  expect split("A\r\r\nB\r\n\nC") == ["A", "B", "", "C"]
  expect split("A\r\r\rB\r\u{c}C\r\rD") == ["A", "", "", "B", "", "C", "", "D"]
}

test "an invisible mark among line ends adds no line and takes none away" {
  mark = "\u{200e}"
  pieces: List<Text> = ["\r", "\n", "\u{c}", "A", mark]
  var texts: List<Text> = [""]
  for _ in 0..6 {
    texts = texts.flat_map(text => pieces.map(piece => text + piece))
  }

  for text in texts {
    expect split(text).map(line => line.replace(mark, "")) == split(text.replace(mark, ""))
  }
}

test "every invisible mark is ignored, and no other character is" {
  for code in 0..=0x10ffff {
    letter = Char.of(u32(code)) else continue
    expect as_seen("{letter}").is_empty()
      == samples.invisible_marks.any(((first, last)) => first <= code <= last)
  }
}

test "a description starts at the first # that begins a word" {
  (written, before, description) = each(
    (" 2 x A#1\u{a0}# bin #4 ", "2 x A#1", "bin #4"),
    ("\u{feff}#shed", "", "shed"),
    ("A #", "A", ""),
    ("A#", "A#", ""),
  )
  line = Line.new(written)
  expect line.without_comment() == before and line.description() == description
}
