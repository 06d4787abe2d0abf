// Works out which of an edited phrase's notes were there before.
import ../music/rhythm { Length, Symbol }
import ./phrase { Phrase }
import ./written { WrittenNote }

// For each note after the edit, its place before it, or none if it's new. These are the three steps
// that README.md gives under "Which note is which".
pub fn origins(original: Phrase, edited: Phrase) -> List<Int?> {
  claim result.size == edited.notes.size

  (before, after) = (original.notes[..], edited.notes[..])
  if is_correction(before, after) { return List.filled_by(after.size, at => some(Int(at))) }
  partners = pair_off(in_context(original), in_context(edited))
  List.filled_by(after.size, now => {
    was = try partners[now]
    if is_same_note(before, after, partners, was, now) { was } else { none }
  })
}

// Step 1. A correction leaves every note where it stands.

fn is_correction(before: [WrittenNote], after: [WrittenNote]) -> Bool {
  if before.size != after.size { return false }
  for at, earlier in before {
    if not is_recognizable(earlier, after[at]) { return false }
  }

  true
}

// A note is still itself after its pitch is corrected, or its printed fingers are. Octaves don't
// count, since correcting one moves all the notes that were typed after it without their own.
fn is_recognizable(earlier: WrittenNote, later: WrittenNote) -> Bool {
  earlier.pitch.letter == later.pitch.letter or has_same_fingers(earlier, later)
}

// Most notes have no printed finger, so having none tells nothing.
fn has_same_fingers(earlier: WrittenNote, later: WrittenNote) -> Bool {
  not earlier.is_blank() and earlier.a == later.a and earlier.b == later.b
}

// Step 2. After any other edit the notes are paired off in order, for the best total score.

// Each count outweighs any amount of those after it.
data Score { points: Int = 0, same_lengths: Int = 0, sides_alike: Int = 0 }
Score is Ordered

// Points are added up over the phrase, so several weak signs can outweigh a strong one.
const same_letter_points = 8
const same_fingers_points = 6
const same_pitch_points = 1
const same_letter_and_no_fingers_points = 1

// Any two notes score a little, so that a tie doesn't shift the neighbours of a replaced note.
const any_pair_points = 1

fn points_for(earlier: WrittenNote, later: WrittenNote) -> Int {
  var points = any_pair_points
  if has_same_fingers(earlier, later) { points += same_fingers_points }
  if earlier.pitch.letter == later.pitch.letter {
    points += same_letter_points
    if earlier.pitch == later.pitch { points += same_pitch_points }
    if earlier.is_blank() and later.is_blank() { points += same_letter_and_no_fingers_points }
  }

  points
}

// Adds a pair's length and bar lines to a score. They count only if the pair is recognizable.
fn with_tie_breaks(take score: Score, earlier: NoteInContext, later: NoteInContext) -> Score {
  if not is_recognizable(earlier.note, later.note) { return score }
  Score {
    points: score.points,
    same_lengths: score.same_lengths + (if earlier.length == later.length { 1 } else { 0 }),
    sides_alike: score.sides_alike + count_sides_alike(earlier, later),
  }
}

// A side is alike if both notes have a bar line there, or neither has.
fn count_sides_alike(earlier: NoteInContext, later: NoteInContext) -> Int {
  is_left_alike = (earlier.left == :bar) == (later.left == :bar)
  is_right_alike =
    (earlier.right == :bar) == (later.right == :bar) or not does_right_side_tell(earlier, later)
  (if is_left_alike { 1 } else { 0 }) + (if is_right_alike { 1 } else { 0 })
}

fn does_right_side_tell(earlier: NoteInContext, later: NoteInContext) -> Bool {
  // A phrase's last bar line may be typed or not.
  ends_phrase = earlier.right == :nothing or later.right == :nothing

  // "G G |" is "G |" without either G, so a bar line may come up to a note in the middle of a bar.
  stays_mid_bar = earlier.left == later.left and earlier.left != :bar
  not ends_phrase and not stays_mid_bar
}

// A note, with its length and what's just before and after it in its phrase.
data NoteInContext { note: WrittenNote, length: Length, left: Beside, right: Beside }

type Beside = note | rest | bar | nothing

table beside(symbol: Symbol?) -> Beside {
  some(:note(_)) => :note
  some(:rest(_)) => :rest
  some(:bar)     => :bar
  none           => :nothing
}

fn in_context(phrase: Phrase) -> List<NoteInContext> {
  var notes = List<NoteInContext>()
  for at, symbol in phrase.rhythm {
    :note(length) = symbol else continue
    (left, right) = (beside(phrase.rhythm.get(at - 1)), beside(phrase.rhythm.get(at + 1)))
    notes.push(NoteInContext { note: phrase.notes[notes.size], length, left, right })
  }

  notes
}

// What to do with the next note from before the edit, and the next from after it.
type Turn = pair | skip_earlier | skip_later

// For each note after the edit, the place of its partner before it, if it has one.
fn pair_off(before: [NoteInContext], after: [NoteInContext]) -> List<Int?> {
  claim result.size == after.size

  turns = best_turns(before, after)
  var partners: List<Int?> = List.filled(after.size, none)
  var was: Int = 0, now: Int = 0
  while was < before.size and now < after.size {
    match turns[was][now] {
      :pair => {
        partners[now] = was
        (was, now) = (was + 1, now + 1)
      }
      :skip_earlier => was += 1
      :skip_later => now += 1
    }
  }

  partners
}

// At [was][now] is the turn that scores most from those two places on. A tie goes to pairing, so of
// two notes that nothing tells apart, it's the later that's left over.
fn best_turns(before: [NoteInContext], after: [NoteInContext]) -> List<List<Turn>> {
  var turns: List<List<Turn>> = List.filled_by(before.size, _ => List.filled(after.size, Turn.pair))

  // For each `now`, these have the best score from `was` on, and from the note after `was` on.
  var best = List.filled(after.size + 1, Score {}), next = List.filled(after.size + 1, Score {})
  for was in reverse 0..before.size {
    (best, next) = (next, best)
    for now in reverse 0..after.size {
      var score = next[now], turn = Turn.skip_earlier
      if best[now + 1] > score { (score, turn) = (best[now + 1], :skip_later) }

      // Most pairs lose on points alone, and a long phrase is slower if the rest is worked out.
      points = next[now + 1].points + points_for(before[was].note, after[now].note)
      if points >= score.points {
        paired = with_tie_breaks(Score { ..next[now + 1], points }, before[was], after[now])
        if paired >= score { (score, turn) = (paired, :pair) }
      }

      (best[now], turns[was][now]) = (score, turn)
    }
  }

  turns
}

// Step 3. A pair is one note if it's recognizable. With no printed finger it can't be, once its
// letter is corrected, and then it's known by standing between the same neighbours.

fn is_same_note(
  before: [WrittenNote],
  after: [WrittenNote],
  partners: [Int?],
  was: Int,
  now: Int,
) -> Bool {
  if is_recognizable(before[was], after[now]) { return true }
  before[was].is_blank()
    and after[now].is_blank()
    and [-1, 1].all(side => match (before.get(was + side), after.get(now + side)) {
      (some(earlier), some(later)) =>
        partners[now + side] == was + side and is_recognizable(earlier, later)
      // The end of the phrase is a neighbour too.
      (none, none) => true
      else => false
    })
}
