// A slow model of a passage, written from README.md, which tries every fingering. It shares no code
// with the rules that it checks.
import ../lesson/passage { Passage }
import ../music/pitch { Pitch }
import ./hand { Finger, Hand, Pair }
import ./implied { EditionNote }
import ./note { Note }

// Where the keys from C♭ up to B♯ lie, in halves of a white key from C.
const positions: [Int; 14] = [-2, 0, 1, 2, 3, 4, 6, 7, 8, 9, 10, 11, 12, 14]
const white_keys: [Int; 7] = [1, 3, 5, 6, 8, 10, 12]

fn position_of(pitch: Pitch) -> Int {
  shift = match pitch.accidental {
    :flat => -1
    :natural => 0
    :sharp => 1
  }

  14 * pitch.octave + positions[white_keys[Int(pitch.letter)] + shift]
}

pub fn reaches(hand: Hand, from: Pitch, first: Int, to: Pitch, second: Int) -> Bool {
  rise = position_of(to) - position_of(from)
  if rise == 0 { return true }
  outward = if hand.side == :right { rise } else { -rise }
  shape = if outward * (second - first) > 0 { "spread" } else { "crossed" }
  pair = Pair.from_name("{shape}_{min(first, second)}_{max(first, second)}") else return false
  rise.abs() <= hand.reach.span(pair)
}

// The first and last notes of each slur, counted from 1. The sheet's stop at a step out of reach.
pub fn slurs_in(
  hand: Hand,
  notes: [Note],
  fingers: [Finger],
  is_printed: Bool,
) -> List<(Int, Int)> {
  var runs = List<List<Int>>()
  for at, note in notes {
    is_joined = at > 0
      and note.is_connected
      and (not is_printed
        or reaches(hand, notes[at - 1].pitch, fingers[at - 1], note.pitch, fingers[at]))
    if is_joined { runs[runs.size - 1].push(at) } else { runs.push([at]) }
  }

  moving = runs.filter(run => Set.of(run.map(at => position_of(notes[at].pitch))).size > 1)
  moving.map(run => (run[0] + 1, run[run.size - 1] + 1))
}

fn fingers_for(note: Note) -> List<Finger> {
  offered: List<Finger?> = match note.pin {
    :free => [note.a, note.b]
    :edition(:a) => [note.a]
    :edition(:b) => [note.b]
    :own(finger) => [finger]
  }

  offered.filter_map(finger => finger)
}

fn every_fingering(notes: [Note]) -> List<List<Finger>> {
  var found: List<List<Finger>> = [[]]
  for note in notes {
    found = found.flat_map(start => fingers_for(note).map(finger => (copy start) + [finger]))
  }

  found
}

pub fn count_breaks(hand: Hand, notes: [Note], fingers: [Finger]) -> Int {
  var breaks = 0
  for at in 1..notes.size {
    fits = reaches(hand, notes[at - 1].pitch, fingers[at - 1], notes[at].pitch, fingers[at])
    if notes[at].is_connected and not fits { breaks += 1 }
  }

  breaks
}

pub fn fewest_breaks(hand: Hand, notes: [Note]) -> Int {
  counts = every_fingering(notes).map(fingers => count_breaks(hand, notes, fingers))
  counts.min() else panic("every note has a finger")
}

pub fn least_breaking(hand: Hand, notes: [Note]) -> List<List<Finger>> {
  fewest = fewest_breaks(hand, notes)
  every_fingering(notes).filter(fingers => count_breaks(hand, notes, fingers) == fewest)
}

// For each note of a repeat, the place of the same note in its original, and then its own.
pub fn repeated_notes(passage: Passage) -> List<(Int, Int)> {
  var pairs = List<(Int, Int)>(), first_heard = Map<List<Int>, Int>(), start = 0
  for phrase in passage.phrases {
    keys = phrase.notes.map(note => position_of(note.pitch))
    original = copy first_heard.get_or_insert(copy keys, start)
    if original != start {
      for i in 0..keys.size { pairs.push((original + i, start + i)) }
    }

    start += keys.size
  }

  pairs
}

// Each bit of `freed` stands for a note of the run.
pub fn plays_with_freed(hand: Hand, run: [Note], freed: Int) -> Bool {
  tried = List.filled_by(run.size, at => {
    if (freed >> at) & 1 == 1 { Note { ..run[at], pin: :free } } else { run[at] }
  })

  fewest_breaks(hand, tried) == 0
}

fn is_stuck(hand: Hand, run: [Note]) -> Bool {
  for freed in 0..2.pow(run.size) {
    if plays_with_freed(hand, run, freed) { return false }
  }

  true
}

// The first and last notes of each run that no freeing of pins makes playable, and that has no
// shorter one like it inside.
pub fn hopeless_in(hand: Hand, notes: [Note]) -> List<(Int, Int)> {
  var stuck = List<(Int, Int)>()
  for first in 0..notes.size {
    for last in first..notes.size {
      if is_stuck(hand, notes[first..=last]) { stuck.push((first, last)) }
    }
  }

  stuck.filter(run => stuck.count(inner => run.0 <= inner.0 and inner.1 <= run.1) == 1)
}

// Tries every way to fill an edition's blanks, lowest fingers first, and keeps the first of the
// best. README.md doesn't give the weights of effort, so `effort` has those for the step to a note.
pub fn best_filling(
  hand: Hand,
  line: [EditionNote],
  effort: fn(Int, Finger, Finger) -> Int,
) -> List<Finger?> {
  var fillings: List<List<Finger?>> = [[]]
  for note in line {
    offered: List<Finger?> = match note.print {
      :printed(finger) => [finger]
      :blank => [1, 2, 3, 4, 5]
      :unnumbered => [none]
    }

    fillings = fillings.flat_map(start => offered.map(finger => (copy start) + [finger]))
  }

  best = fillings.min_by(fingers => {
    var breaks = 0, crossings = 0, moves = 0, total = 0
    for at in 1..line.size {
      (some(first), some(second)) = (fingers[at - 1], fingers[at]) else continue
      (from, to) = (line[at - 1].pitch, line[at].pitch)
      direction = if hand.side == :right { 1 } else { -1 }
      fits = reaches(hand, from, first, to, second)
      crosses = (position_of(to) - position_of(from)) * direction * (second - first) < 0
      letters = 7 * (to.octave - from.octave) + Int(to.letter) - Int(from.letter)
      if line[at].is_connected and not fits { breaks += 1 }
      if line[at].print == :blank {
        if line[at].is_connected and fits and crosses { crossings += 1 }
        if first + letters * direction != second { moves += 1 }
      }

      total += effort(at, first, second)
    }

    (breaks, crossings, moves, total)
  })

  best else panic("there's always a filling")
}
