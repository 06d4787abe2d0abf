// Breaks a melody into lines of music.
import ../music/rhythm { Symbol, count_notes, ticks_in_crotchet }

// `first` is the place of the line's first note in its melody.
pub data Line { first: Int, rhythm: List<Symbol> }

// How much room a symbol takes, where a quaver takes 1.
pub fn room_for(symbol: Symbol) -> F64 {
  match symbol {
    :bar => 0.5
    :note(length) | :rest(length) if length.ticks() < ticks_in_crotchet => 1.0
    :note(length) | :rest(length) => if length.value == :crotchet { 1.25 } else { 1.5 }
  }
}

// A line ends at a bar line, unless a bar is too long for one.
pub fn break_lines(rhythm: [Symbol], room: F64) -> List<Line> {
  var lines = List<Line>(), start = 0, first = 0
  while start < rhythm.size {
    symbols = rhythm[start..start + count_that_fit(rhythm[start..], room)]
    lines.push(Line { first, rhythm: symbols })
    start += symbols.size
    first += count_notes(symbols)
  }

  lines
}

fn count_that_fit(rhythm: [Symbol], room: F64) -> Int {
  var used = 0.0
  for at, symbol in rhythm {
    used += room_for(symbol)
    if used > room and at > 0 and symbol != :bar {
      bar = rhythm[..at].find_last_where(earlier => earlier == :bar) else return at
      return bar + 1
    }
  }

  rhythm.size
}

// Which line a note is on, and which of that line's notes it is. Both are counted from 0.
pub fn locate(lines: [Line], note: Int) -> (Int, Int) {
  // A line of rests has the same `first` as the next, so it's the last match that has the note.
  index = lines.find_last_where(line => line.first <= note) else panic("a melody starts at note 0")
  (index, note - lines[index].first)
}

test "no symbol is lost, and each line knows its first note" (rhythm: List<Symbol>, room: u8) {
  var seen = List<Symbol>()
  for line in break_lines(rhythm, F64(room % 8)) {
    expect line.first == count_notes(seen)
    seen.extend(line.rhythm)
  }

  expect seen == rhythm
}

test "each note is found on its line, with rests not counted" (rhythm: List<Symbol>, room: u8) {
  lines = break_lines(rhythm, F64(room % 8))
  var note = 0
  for index, line in lines {
    for place in 0..count_notes(line.rhythm) {
      expect locate(lines, note) == (index, place)
      note += 1
    }
  }
}

test "a line ends at the last bar line that fits" {
  quaver: Symbol = :note(rhythm.Length { value: :quaver })
  lines = break_lines([quaver, quaver, :bar, quaver, quaver, quaver, :bar], 4.0)
  expect lines.map(line => line.rhythm.size) == [3, 4]
}
