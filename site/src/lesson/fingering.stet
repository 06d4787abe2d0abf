// Reads and writes an edition's fingers as they're typed, such as "1 2 3 - 2".
import ../music/notation { tidy }
import ../music/rhythm { Symbol }
import ../rules/hand { Finger }

pub data NotAFinger { typed: Char }

// A dash is a note that the edition doesn't number. Spaces and bar lines are only for the eye.
pub fn read(typed: Str) -> List<Finger?> {
  var fingers = List<Finger?>()
  for character in tidy(typed).chars {
    if character.is_space() or character == '|' { continue }
    finger = Finger.of(character.to_digit(10) else 0)
    if finger is none and character != '-' { fail NotAFinger { typed: character } }
    fingers.push(finger)
  }

  fingers
}

// The bar lines are written too, so that the fingers can be checked against the notes.
pub fn write(fingers: [Finger?], rhythm: [Symbol]) -> Text {
  var words = List<Text>(), written = 0
  for symbol in rhythm {
    if symbol == :bar { words.push("|") }
    if symbol is :note(_) {
      words.push(if fingers[written] is some(finger) { "{finger}" } else { "-" })
      written += 1
    }
  }

  words.join(" ")
}
