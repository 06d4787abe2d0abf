import ../music/pitch { Letter, Pitch }
import ../samples { child, passages }
import ./hand { Finger }
import ./model { count_breaks, fewest_breaks }
import ./note { Pin }
import ./steps { move_between }

// White keys upward from middle C.
fn scale(a: [Finger], b: [Finger]) -> List<Note> {
  List.filled_by(a.size, at => Note {
    pitch: Pitch { letter: Letter.all[at], octave: 4 },
    a: a[at],
    b: b[at],
  })
}

fn fingers(plan: Plan) -> List<Int> { plan.choices.map(choice => Int(choice.finger)) }

expect combine(child, []) == Plan { choices: [], joins: [], blockages: [] }
expect fingers(combine(child, scale([2], [3]))) == [2]

test "it leaves an edition before that runs out of fingers" {
  plan = combine(child, scale([1, 2, 3, 4, 5, 5], [2, 2, 2, 1, 2, 3]))
  expect fingers(plan) == [1, 2, 3, 1, 2, 3]
  expect plan.joins == [Join { note: 3, to: :b }] and plan.blockages == []
}

test "a join is where the editions part, after any fingers that are shared or the teacher's" {
  var notes = scale([1, 2, 3, 1, 2, 3, 4], [2, 2, 4, 1, 3, 4, 5])
  notes[0].set_pin(:edition(:a))
  notes[1].set_pin(:edition(:b))
  notes[2].set_pin(:own(4))
  notes[4].set_pin(:edition(:b))
  notes[6].set_pin(:edition(:a))
  notes[6].is_connected = false
  plan = combine(child, notes)
  expect fingers(plan) == [1, 2, 4, 1, 3, 4, 4]
  expect plan.joins == [Join { note: 4, to: :b }, Join { note: 6, to: :a }]
}

test "two pins with no join between them are blocked, along with the notes that they trap" {
  var notes = scale([1, 2, 3, 4, 5], [1, 1, 2, 3, 4])
  notes[1].set_pin(:edition(:a))
  notes[3].set_pin(:edition(:b))
  plan = combine(child, notes)
  expect plan.blockages == [Blockage { first: 1, last: 3 }] and plan.joins == []

  notes[3].is_connected = false
  lifted = combine(child, notes)
  expect lifted.blockages == [] and lifted.joins == [Join { note: 3, to: :b }]
}

test "the teacher's own finger wins, and one edition fills the other's blank" {
  var notes = scale([1, 2, 3], [1, 2, 4])
  notes[1].set_pin(:own(3))
  notes[2].a = none
  notes[2].set_pin(:edition(:a))
  expect combine(child, notes).choices == [
    Choice { finger: 1, source: :edition(:b) },
    Choice { finger: 3, source: :own },
    Choice { finger: 4, source: :edition(:b) },
  ]
}

test "it keeps the thumb off a black key if it can" {
  var notes = scale([1, 2, 3], [2, 3, 4])
  notes[0].pitch.accidental = :sharp
  expect fingers(combine(child, notes)) == [2, 3, 4]
}

test "where nothing fits, it doesn't invent a change of edition" {
  plan = combine(child, scale([3, 2], [4, 3]))
  expect fingers(plan) == [3, 2] and plan.blockages == [Blockage { first: 0, last: 1 }]
}

test "no fingering breaks the line less often" (seed: u64) {
  for (hand, notes) in passages(seed) {
    chosen = combine(hand, notes).choices.map(choice => choice.finger)
    expect count_breaks(hand, notes, chosen) == fewest_breaks(hand, notes)
  }
}

test "the blocked runs are the shortest that no fingering can play" (seed: u64) {
  for (hand, notes) in passages(seed) {
    var shortest = List<Blockage>()
    for last in 1..notes.size {
      for first in reverse (shortest.last()?.first else -1) + 1..last {
        if fewest_breaks(hand, notes[first..=last]) == 0 { continue }
        shortest.push(Blockage { first, last })
        break
      }
    }

    expect combine(hand, notes).blockages == shortest
  }
}

test "pinning a finger that belongs to neither edition doesn't pull its neighbours over to A" {
  var notes = scale([1, 2, 2], [3, 2, 4])
  notes[1].pitch = notes[0].pitch
  expect fingers(combine(child, notes)) == [3, 2, 4]
  notes[1].set_pin(each(Pin.edition(:a), Pin.edition(:b), Pin.own(2)))
  plan = combine(child, notes)
  expect fingers(plan) == [3, 2, 4] and plan.joins == []
}

// For each note, the effort of getting to it, and whether it's awkward.
fn hardships(hand: Hand, notes: [Note], choices: [Choice]) -> List<(Int, Bool)> {
  List.filled_by(notes.size, at => {
    (from, finger) = (max(at - 1, 0), choices[at].finger)
    move = move_between(hand, notes[from], choices[from].finger, notes[at], finger)
    (Int(move.effort), notes[at].touch(finger).is_awkward())
  })
}

// Every note is connected and numbered by both editions, and no pin chooses between them.
fn with_either_edition_open(note: Note) -> Note {
  var open = Note { ..note, a: note.a else note.b, b: note.b else note.a, is_connected: true }
  if open.pin is :edition(_) and not open.is_shared() { open.set_pin(:free) }
  open
}

test "no join is suggested if one edition alone is as easy at every note" (seed: u64) {
  for (hand, drawn) in passages(seed) {
    for first in 0..=drawn.size - 4 {
      notes = drawn[first..first + 4].map(with_either_edition_open)
      plan = combine(hand, notes)
      if plan.joins.is_empty() or not plan.blockages.is_empty() { continue }
      mixed = hardships(hand, notes, plan.choices)
      for edition in Edition.all {
        alone = hardships(hand, notes, notes.map(note => note.choice(edition)))
        expect [0, 1, 2, 3].any(
          at => alone[at].0 > mixed[at].0 or (alone[at].1 and not mixed[at].1)
        )
      }
    }
  }
}
