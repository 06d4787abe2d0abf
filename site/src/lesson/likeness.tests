import ../samples { child }
import ./examples

fn originals_in(tunes: [Str]) -> List<Int?> {
  phrases = tunes.map(tune => {
    size = tune.words().list().count(word => not word.starts_with("r") and word != "|")
    examples.phrase(tune, "1".repeat(size), "-".repeat(size))
  })

  passage = Passage { hand: child, phrases }
  List.filled_by(phrases.size, phrase => original_of(passage, phrase))
}

test "the original is the first phrase with the same keys" {
  expect originals_in(["C4 D", "E4", "C4 D", "E4", "C4 D"]) == [none, none, 0, 1, 0]
}

test "spelling, lengths, rests and bar lines don't count" {
  expect originals_in(["C4 F#4 F4", "B#3/8 r | Gb4/2 E#4 r"]) == [none, 0]
}

test "another octave, key, order or number of notes isn't a repeat" {
  other = each("C5 D E", "C4 D Eb", "E4 D C", "C4 D", "D4 E", "C4 D E E", "C4 D E C D E")
  expect originals_in(["C4 D E", other]) == [none, none]
}
