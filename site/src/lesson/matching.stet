// Works out which of an edited phrase's notes were there before.
import ../music/rhythm { Length, Symbol }
import ./phrase { Phrase }
import ./written { WrittenNote }

// A note, with its length and what's just before and after it in its phrase.
data Placed { note: WrittenNote, length: Length, left: Beside, right: Beside }

type Beside = note | rest | bar | nothing

table beside(symbol: Symbol?) -> Beside {
  some(:note(_)) => :note
  some(:rest(_)) => :rest
  some(:bar)     => :bar
  none           => :nothing
}

fn place_notes(phrase: Phrase) -> List<Placed> {
  var placed = List<Placed>()
  for at, symbol in phrase.rhythm {
    :note(length) = symbol else continue
    (left, right) = (beside(phrase.rhythm.get(at - 1)), beside(phrase.rhythm.get(at + 1)))
    placed.push(Placed { note: phrase.notes[placed.size], length, left, right })
  }

  placed
}

// A note is still itself after its pitch is corrected, or its printed fingers are. Octaves don't
// count, since correcting one moves all the notes that were typed after it without their own.
fn is_recognizable(earlier: WrittenNote, later: WrittenNote) -> Bool {
  earlier.pitch.letter == later.pitch.letter or has_same_fingers(earlier, later)
}

// Most notes have no printed finger, so having none tells nothing.
fn has_same_fingers(earlier: WrittenNote, later: WrittenNote) -> Bool {
  not earlier.is_blank() and earlier.a == later.a and earlier.b == later.b
}

// For each note after the edit, its place before it, or none if it's new.
pub fn origins(original: Phrase, edited: Phrase) -> List<Int?> {
  claim result.size == edited.notes.size

  (before, after) = (original.notes[..], edited.notes[..])
  places = List.filled_by(after.size, at => Int(at))
  if before.size == after.size and places.all(at => is_recognizable(before[at], after[at])) {
    return places.map(at => some(at))
  }

  found = line_up(place_notes(original), place_notes(edited))
  places.map(now => if found[now] is none {
    between_neighbours(before, after, found, now)
  } else {
    found[now]
  })
}

// When the letter of a note with no printed finger is corrected, it's known by the notes beside it.
fn between_neighbours(
  before: [WrittenNote],
  after: [WrittenNote],
  found: [Int?],
  now: Int,
) -> Int? {
  left = if now == 0 { -1 } else { try found[now - 1] }
  right = if now == after.size - 1 { before.size } else { try found[now + 1] }
  was = left + 1
  if right == was + 1 and before[was].is_blank() and after[now].is_blank() { was } else { none }
}

// Any two notes score a little, so that a tie doesn't shift the neighbours of a replaced note.
fn likeness(earlier: WrittenNote, later: WrittenNote) -> Int {
  var score = 1
  if earlier.pitch.letter == later.pitch.letter { score += 8 }
  if has_same_fingers(earlier, later) { score += 6 }
  if earlier.pitch.letter == later.pitch.letter and earlier.is_blank() and later.is_blank() {
    score += 1
  }

  if earlier.pitch == later.pitch { score += 1 }
  score
}

// On how many of their two sides the bar lines let these be the same note.
fn sides_alike(earlier: Placed, later: Placed) -> Int {
  is_left_alike = (earlier.left == :bar) == (later.left == :bar)

  // "G G |" is "G |" without either G, so a bar line that comes up to a note in the middle of a bar
  // tells nothing. Nor does one that comes or goes with the end of the phrase.
  is_right_alike = (earlier.right == :bar) == (later.right == :bar)
    or (earlier.left == later.left and earlier.left != :bar)
    or earlier.right == :nothing
    or later.right == :nothing
  (if is_left_alike { 1 } else { 0 }) + (if is_right_alike { 1 } else { 0 })
}

// Lengths only break a tie in likeness, and bar lines only a tie in lengths. For that, `base` is
// more than either can add up to in the whole phrase.
fn pair_score(earlier: Placed, later: Placed, base: Int) -> Int {
  score = likeness(earlier.note, later.note) * base * base
  if not is_recognizable(earlier.note, later.note) { return score }
  score + (if earlier.length == later.length { base } else { 0 }) + sides_alike(earlier, later)
}

// Pairs the notes off in order, so that the pairs are as alike as they can be.
fn line_up(before: [Placed], after: [Placed]) -> List<Int?> {
  claim result.size == after.size

  base = 2 * before.size + 1
  best = best_scores(before, after, base)
  var found: List<Int?> = List.filled(after.size, none)
  var was: Int = 0, now: Int = 0
  while was < before.size and now < after.size {
    if best[was][now] == pair_score(before[was], after[now], base) + best[was + 1][now + 1] {
      if is_recognizable(before[was].note, after[now].note) { found[now] = was }
      (was, now) = (was + 1, now + 1)
    } else if best[was][now] == best[was + 1][now] {
      was += 1
    } else {
      now += 1
    }
  }

  found
}

// At [was][now] is the most that the notes from those two places on can score.
fn best_scores(before: [Placed], after: [Placed], base: Int) -> List<List<Int>> {
  var best: List<List<Int>> = List.filled(before.size + 1, List.filled(after.size + 1, 0))
  for was in reverse 0..before.size {
    for now in reverse 0..after.size {
      paired = pair_score(before[was], after[now], base) + best[was + 1][now + 1]
      best[was][now] = max(paired, max(best[was + 1][now], best[was][now + 1]))
    }
  }

  best
}
