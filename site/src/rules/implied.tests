import random
import ../lesson/fingering
import ../music/notation
import ../samples { passages }
import ./hand { Preset }
import ./model { best_filling }

// The notes are all connected.
fn filled(side: Side, age: Preset, notes: Str, printed: Str) -> Text {
  melody = notation.read(notes, Pitch { letter: :c, octave: 4 })
  fingers = fingering.read(printed)
  line = List.filled_by(fingers.size, at => EditionNote {
    pitch: melody.pitches[at],
    is_connected: true,
    print: if fingers[at] is some(finger) { :printed(finger) } else { :blank },
  })

  fingering.write(fill_blanks(Hand { side, reach: age.reach }, line), melody.rhythm)
    .replace(" ", "")
}

test filled {
  :right, :medium, "C4 E G C5 B A G", "1--5---"   => "1235432"
  :right, :small, "C4 E G C5 B A G", "1--5---"    => "1355432"
  :right, :medium, "C4 D E F G A B C", "1--1----" => "12312345"
  :right, :medium, "C4 D E F G A B C", "1---1---" => "12341234"
  :left, :medium, "C3 D E F G A B C", "5----3--"  => "54321321"
  :right, :small, "C4 D E F G C5", "1----5"       => "123125"
  :right, :medium, "F4 E D", "--1"                => "321"
  :right, :medium, "", ""                         => ""
}

test "blanks are filled from the hand's position, and a repeated note keeps its finger" {
  expect filled(:right, :medium, "C D F E C", "1---2") == "12432"
  expect filled(:left, :medium, "C D F", "5--") == "542"
  expect filled(:right, :medium, "E E E", "3--") == "333"
}

test "a sharp takes another finger, since one can't connect two keys" {
  expect filled(:right, :medium, "C C#", "2-") == "23"
}

test "a tie goes to the lower finger, but not at the price of an awkward key" {
  expect filled(:right, :medium, "G G", "-4") == "14"
  expect filled(:right, :medium, "F# F#", "-4") == "24"
}

fn effort_to(hand: Hand, line: [EditionNote], at: Int, first: Finger, second: Finger) -> Int {
  from = Touch { key: line[at - 1].pitch.key(), finger: first }
  to = Touch { key: line[at].pitch.key(), finger: second }
  awkward = [from, to].count(touch => touch.is_awkward())
  6 * awkward + (if line[at].is_connected { Int(judge(hand, from, to).effort) } else { 0 })
}

test "the filling is the one that trying every way finds" (seed: u64) {
  var dice = random.new(seed)
  for (hand, notes) in passages(seed)[..8] {
    line = notes[..6].map(note => EditionNote {
      pitch: note.pitch,
      is_connected: note.is_connected,
      print: match note.a {
        none => :unnumbered
        some(finger) => if dice.below(5) < 2 { :printed(finger) } else { :blank }
      },
    })

    expect fill_blanks(hand, line)
      == best_filling(hand, line, (at, first, second) => effort_to(hand, line, at, first, second))
  }
}
