// Finds the serials in a table that may have lost the separator after their series. HZJ10549999 is
// read as an HZJ, so a row that was meant for an HZJ105 would be used for the wrong model.
import ./mistakes { Mistake }
import ./serials { without_separators }

data Unbroken { line: Int, text: Text }

// The row that shows the series may come after the slip, so nothing is judged until the end.
pub type Survey { separated_series: Set<Text> = Set(), unbroken: List<Unbroken> = [] }

pub fn Survey.new() -> Survey { Survey {} }

// Takes a first_serial or last_serial cell. One that's empty or unreadable shows no series.
pub fn Survey.add(edit self, line: Int, cell: Str) {
  serial = serials.parse(cell) else return
  if serial.unbroken is some(text) {
    @unbroken.push(Unbroken { line, text })
  } else if not serial.series.is_empty() {
    @separated_series.add(serial.series)
  }
}

// Each mistake names the longest series that its serial just adds digits to.
pub fn Survey.mistakes(self) -> List<Mistake> {
  spellings = Map.of(@separated_series.keys(), series => (without_separators(series), series))
  longest = spellings.map((joined, _) => joined.size).max() else return []
  var found = List<Mistake>()
  for serial in @unbroken {
    joined = without_separators(serial.text)
    last_letter = joined.bytes.find_last_where(b => b.is_letter()) else panic("it has a series")
    for end in reverse last_letter + 1..=min(joined.size - 1, longest) {
      series = spellings.get(joined[..end]) else continue
      message =
        "{serial.text} needs a separator before its number, since the table has one after {series}"
      found.push(Mistake { line: serial.line, message })
      break
    }
  }

  found
}
