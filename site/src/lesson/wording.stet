// Puts the page's findings into a teacher's words.
import ../music/keys { distance_text }
import ../music/pitch { Pitch }
import ../rules/hand { Hand, thumb }
import ../rules/moves { Touch, distance, judge, limit }
import ../rules/remedies { Remedy }
import ../rules/tracks { Blockage, Edition }
import ./likeness { Likeness }

// `held` is the note before, unless the hand lifts.
pub fn describe_step(hand: Hand, held: Touch?, to: Touch, is_implied: Bool = false) -> Text {
  var words = if held is some(from) {
    describe_move(hand, from, to)
  } else {
    "The hand lands on finger {to.finger}."
  }

  if to.is_awkward() {
    short_finger = if to.finger == thumb { "thumb" } else { "little finger" }
    words.add(" The {short_finger} is on a black key.")
  }

  if is_implied { words.add(" This finger is implied, not printed.") }
  words
}

pub fn describe_move(hand: Hand, from: Touch, to: Touch) -> Text {
  fingers = "{from.finger} to {to.finger}"
  width = distance_text(distance(from, to))
  reach = if limit(hand, from, to) is some(span) {
    "The reach is {distance_text(span)}."
  } else {
    ""
  }

  match judge(hand, from, to) {
    :lift | :easy => if from.key == to.key {
      "The same key again."
    } else {
      "{fingers} lies under the hand."
    }
    :squeeze => "{fingers} draws the hand in."
    :stretch => "{fingers} stretches {width}. {reach}"
    :thumb_under => "The thumb passes under {from.finger}, by {width}."
    :over_thumb => "Finger {to.finger} crosses over the thumb, by {width}."
    :too_wide => "{fingers} would span {width}. {reach}"
    :crosses_too_far => "{fingers} would cross by {width}. {reach}"
    :same_finger => "Finger {to.finger} can’t connect two different keys."
    :tangled => "Fingers {from.finger} and {to.finger} can’t cross."
  }
}

// For a screen reader, which can't see the dots. These editions imply the finger.
pub fn describe_implied(editions: [Edition]) -> Text? {
  if editions.is_empty() { return none }
  "Implied in {editions.map(edition => Text(edition.letter)).join(" and ")}, not printed"
}

pub fn describe_likeness(likeness: Likeness) -> Text {
  claim result.starts_with("Same fingers") == (likeness.differences == 0)

  number = likeness.original + 1
  match likeness.differences {
    0 => "Same fingers as phrase {number}"
    1 => "Repeats phrase {number}, but 1 finger differs"
    else => "Repeats phrase {number}, but {likeness.differences} fingers differ"
  }
}

pub fn describe_blockage(blockage: Blockage, blamed: [Int]) -> Text {
  span = "from note {blockage.first + 1} to note {blockage.last + 1}"
  match blamed.size {
    0 => "Neither edition gets {span}, and nor does a mix of them."
    1 => "Your pin on {name_notes(blamed)} leaves no playable way {span}."
    else => "Your pins on {name_notes(blamed)} leave no playable join between them."
  }
}

pub fn describe_hopeless(run: Blockage) -> Text {
  span = "notes {run.first + 1} to {run.last + 1}"
  "Unpinning won’t be enough: {span} can’t be played whichever pins you free."
}

pub fn describe_remedy(remedy: Remedy) -> Text {
  match remedy {
    :unpin(places) => "Unpin {name_notes(places)}"
    :own(at, finger) => "Use finger {finger} on note {at + 1}"
    :lift(places) => "Lift before {name_notes(places)}"
  }
}

// `lost` has the notes as they were before the edit.
pub fn describe_loss(lost: [Pitch]) -> Text {
  what = if lost is [only] {
    "pin or lift on {only.name()}"
  } else {
    "pins or lifts on {lost.size} notes"
  }

  "Your {what} couldn’t be kept. Undo takes the edit back."
}

// People count notes from 1.
fn name_notes(places: [Int]) -> Text {
  numbers = places.map(at => "{at + 1}")
  if numbers.size == 1 { return "note {numbers[0]}" }
  "notes {numbers[..numbers.size - 1].join(", ")} and {numbers[numbers.size - 1]}"
}

expect name_notes([0, 1, 4]) == "notes 1, 2 and 5"
