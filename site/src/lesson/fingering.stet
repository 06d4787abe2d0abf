// Reads and writes an edition's fingers as they're typed, such as "1 2 3 - 2".
import ../music/notation { tidy }
import ../music/pitch { Pitch }
import ../music/rhythm { Symbol }
import ../rules/hand { Finger, Side }

pub data NotAFinger { typed: Char }

// A dash is a note that the edition doesn't number. Spaces and bar lines are only for the eye.
pub fn read(typed: Str) -> List<Finger?> {
  var fingers = List<Finger?>()
  for character in tidy(typed).chars {
    if character.is_space() or character == '|' { continue }
    finger = Finger.of(character.to_digit(10) else 0)
    if finger is none and character != '-' { fail NotAFinger { typed: character } }
    fingers.push(finger)
  }

  fingers
}

// The bar lines are written too, so that the fingers can be checked against the notes.
pub fn write(fingers: [Finger?], rhythm: [Symbol]) -> Text {
  var words = List<Text>(), written = 0
  for symbol in rhythm {
    if symbol == :bar { words.push("|") }
    if symbol is :note(_) {
      words.push(if fingers[written] is some(finger) { "{finger}" } else { "-" })
      written += 1
    }
  }

  words.join(" ")
}

// An editor leaves a number out when the hand stays where it is, with a finger over each key. This
// works those out, and leaves a blank where the hand would run out of fingers.
pub fn fill_blanks(fingers: [Finger?], pitches: [Pitch], side: Side) -> List<Finger?> {
  require fingers.size == pitches.size
  claim result.size == fingers.size
  claim every at in 0..fingers.size { fingers[at] is none or result[at] == fingers[at] }

  var filled = List<Finger?>()
  for at, finger in fingers {
    if finger is none and at > 0 and filled[at - 1] is some(before) {
      rise = pitches[at].degree() - pitches[at - 1].degree()
      is_chromatic = rise == 0 and pitches[at] != pitches[at - 1]
      implied = Finger.of(before + (if side == :right { rise } else { -rise }))
      filled.push(if is_chromatic { none } else { implied })
    } else {
      filled.push(finger)
    }
  }

  filled
}
