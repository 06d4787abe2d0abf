// Note lengths, rests and bar lines. They shape the score and the sound, and a rest gives a lift.
import json { Json }

// The number is how many fill a semibreve.
pub table Value | number: Int | beams: Int {
  semibreve     | 1           | 0
  minim         | 2           | 0
  crotchet      | 4           | 0
  quaver        | 8           | 1
  semiquaver    | 16          | 2
}

pub data Length { value: Value = :crotchet, is_dotted: Bool = false }

pub const ticks_in_crotchet = 8

pub fn Length.ticks(self) -> Int {
  plain = 4 * ticks_in_crotchet / @value.number
  if @is_dotted { plain * 3 / 2 } else { plain }
}

pub type Symbol = note(Length) | rest(Length) | bar
pub Symbol is Json

pub fn count_notes(rhythm: [Symbol]) -> Int { rhythm.count(symbol => symbol is :note(_)) }

// Until the teacher says otherwise, the hand lifts only before a phrase and at a rest.
pub fn connections(rhythm: [Symbol]) -> List<Bool> {
  claim result.size == count_notes(rhythm)
  claim result.first() != true

  var connected = List<Bool>(), is_sounding = false
  for symbol in rhythm {
    if symbol is :note(_) { connected.push(is_sounding) }
    if symbol != :bar { is_sounding = symbol is :note(_) }
  }

  connected
}

// A phrase may both start and end with a bar line. One is drawn only after a note or a rest.
pub fn without_spare_bars(rhythm: [Symbol]) -> List<Symbol> {
  var drawn = List<Symbol>()
  for symbol in rhythm {
    if symbol != :bar or (drawn.last() is some(last) and last != :bar) { drawn.push(symbol) }
  }

  drawn
}

// For each note, the ticks that it's held for and those of the rests after it.
pub fn timings(rhythm: [Symbol]) -> List<(Int, Int)> {
  var found = List<(Int, Int)>()
  for symbol in rhythm {
    if symbol is :note(length) { found.push((length.ticks(), 0)) }
    if symbol is :rest(length) and not found.is_empty() {
      found[found.size - 1].1 += length.ticks()
    }
  }

  found
}

expect timings([:rest(Length {}), :note(Length { value: :minim }), :bar, :rest(Length {})])
  == [(16, 8)]

expect Length { value: :semiquaver, is_dotted: true }.ticks() == 3
expect Length { value: :minim }.ticks() == 16
