// Checks that a table writes each series in one way. There are two slips:
// - If it has both FJ40 and FJ-40, the rows with one are ruled out for a vehicle with the other.
// - HZJ10549999 has lost its separator and is read as an HZJ, which would get an HZJ105's part.
import ./mistakes { Mistake }
import ./serials { Range, without_separators }

// The ways that the table spells one series.
data Spellings {
  // In the first replacement that could be read, which the later ones have to match.
  first: Text? = none,

  // Wherever a separator follows it, even in a row that has some other mistake.
  separated: Set<Text> = Set(),
}

fn Spellings.last_separated(self) -> Str? {
  if @separated.is_empty() { return none }
  @separated.key_at(@separated.size - 1)[..]
}

data Unbroken { line: Int, text: Text }

pub type Survey {
  // Each series is under its letters and digits alone.
  series: Map<Text, Spellings> = Map(),

  respelled: List<Mistake> = [],

  // These are judged at the end, since the row that shows their series may come after them.
  unbroken: List<Unbroken> = [],
}

pub fn Survey.new() -> Survey { Survey {} }

fn Survey.spellings_of(edit self, series: Str) -> edit Spellings {
  from self

  @series.get_or_insert(without_separators(series), Spellings {})
}

// Takes any row's first_serial or last_serial. A cell that's empty or unreadable shows no series.
pub fn Survey.add_cell(edit self, line: Int, cell: Str) {
  serial = serials.parse(cell) else return
  if serial.unbroken is some(text) {
    @unbroken.push(Unbroken { line, text })
  } else if not serial.series.is_empty() {
    @spellings_of(serial.series).separated.add(serial.series)
  }
}

// Takes the range of a replacement that could be read.
pub fn Survey.add_range(edit self, line: Int, range: Range) {
  :within(series, _, _) = range else return
  edit known = @spellings_of(series)
  if known.first is none { known.first = series }
  if known.first is some(first) and first != series {
    message = "an earlier row spells the series {series} as {first}"
    @respelled.push(Mistake { line, message })
  }
}

// Each mistake names the longest series that its serial just adds digits to.
fn Survey.missing_separators(self) -> List<Mistake> {
  sizes = @series.filter_map((joined, known) => known.last_separated().map(_ => joined.size))
  longest = sizes.max() else return []
  var found = List<Mistake>()
  for serial in @unbroken {
    joined = without_separators(serial.text)
    last_letter = joined.bytes.find_last_where(b => b.is_letter()) else panic("it has a series")
    for end in reverse last_letter + 1..=min(joined.size - 1, longest) {
      series = @series.get(joined[..end])?.last_separated() else continue
      message =
        "{serial.text} needs a separator before its number, since the table has one after {series}"
      found.push(Mistake { line: serial.line, message })
      break
    }
  }

  found
}

pub fn Survey.mistakes(self) -> List<Mistake> { @respelled + @missing_separators() }
