// Finds the serials in a table that may have lost the separator after their series. HZJ10549999 is
// read as an HZJ, so a row that was meant for an HZJ105 would be used for the wrong model.
import ./catalog { Mistake }
import ./serials

data Unbroken { line: Int, text: Text }

// The row that shows the series may come after the slip, so nothing is judged until the end.
pub type Survey {
  // How each series that has a separator after it is spelled, by its letters and digits alone.
  separated: Map<Text, Text> = Map(),
  longest_series: Size = 0,
  unbroken: List<Unbroken> = [],
}

pub fn Survey.new() -> Survey { Survey {} }

// Takes a first_serial or last_serial cell. One that's empty or unreadable shows no series.
pub fn Survey.add(edit self, line: Int, cell: Str) {
  serial = serials.parse(cell) else return
  if serial.unbroken is some(text) {
    @unbroken.push(Unbroken { line, text })
  } else if not serial.series.is_empty() {
    joined = serials.without_separators(serial.series)
    @longest_series = max(@longest_series, joined.size)
    @separated[joined] = serial.series
  }
}

// Returns the longest separated series that this serial just adds digits to.
fn Survey.series_in(self, text: Str) -> Text? {
  joined = serials.without_separators(text)
  last_letter = joined.bytes.find_last_where(b => b.is_letter()) else panic("a series has a letter")
  for end in reverse last_letter + 1..=min(joined.size - 1, @longest_series) {
    if @separated.get(joined[..end]) is some(series) { return series }
  }

  none
}

pub fn Survey.mistakes(self) -> List<Mistake> {
  @unbroken.filter_map(serial => {
    series = try @series_in(serial.text)
    message =
      "{serial.text} needs a separator before its number, since the table has one after {series}"
    Mistake { line: serial.line, message }
  })
}
