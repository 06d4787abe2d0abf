// Carries the teacher's pins and lifts through an edit of their phrase.
import ../music/rhythm { connections }
import ./lifts { carried_over, is_lost, with_approach }
import ./matching { origins }
import ./phrase { Phrase }
import ./written { WrittenNote }

// The edit adds and removes no note, and leaves each one its letter or, if it has any, its
// printed fingers.
spec fn only_corrects(before: [WrittenNote], after: [WrittenNote]) -> Bool {
  before.size == after.size
    and (every at, note in after {
      note.pitch.letter == before[at].pitch.letter
        or ((note.a is not none or note.b is not none)
          and note.a == before[at].a
          and note.b == before[at].b)
    })
}

// The hand lifts before the note, and not just for a rest or the start of the phrase.
spec fn has_her_lift(phrase: Phrase, at: Int) -> Bool {
  not phrase.notes[at].is_connected
    and (connections(phrase.rhythm)[at] or phrase.notes[at].has_hidden_lift)
}

// Keeps the teacher's pins and lifts on the notes that an edit left in, wherever they now are.
pub fn with_choices_from(before: Phrase, after: Phrase) -> Phrase {
  // The music and the printed fingers are as she typed them.
  claim result.rhythm == after.rhythm and result.notes.size == after.notes.size
  claim result.restated == after.restated
  claim every at, typed in after.notes {
    WrittenNote { ..result.notes[at], pin: :free, is_connected: true, has_hidden_lift: false }
      == WrittenNote { ..typed, pin: :free, is_connected: true, has_hidden_lift: false }
  }

  // A correction leaves each pin in its place, unless it leaves that edition no finger at all.
  claim if only_corrects(before.notes, after.notes) {
    every at, earlier in before.notes {
      match earlier.pin {
        :free => true
        :own(_) => result.notes[at].pin == earlier.pin
        :edition(edition) => result.notes[at].pin == earlier.pin
          or (every note in after.notes { note.printed(edition) is none })
      }
    }
  }

  // Nor does it pin a note that was free, unless the whole phrase was picked from an edition.
  claim if only_corrects(before.notes, after.notes) and before.picked() is not some(:edition(_)) {
    every at, earlier in before.notes { earlier.pin != :free or result.notes[at].pin == :free }
  }

  // Whatever rests it adds or removes, it keeps each lift that she put within the phrase, and no
  // rest's lift becomes hers.
  claim if only_corrects(before.notes, after.notes) {
    every at in 1..before.notes.size {
      if has_her_lift(before, at) {
        has_her_lift(result, at)
      } else {
        not has_her_lift(result, at) or has_her_lift(after, at)
      }
    }
  }

  places = origins(before, after)
  (approaches, approaches_typed) = (before.approaches(), after.approaches())
  notes = List.filled_by(after.notes.size, now => {
    was = places[now] else return after.notes[now]
    var note = with_approach(after.notes[now], carried_over(approaches[was], approaches_typed[now]))
    if after.can_hold(before.notes[was].pin) { note.pin = before.notes[was].pin }
    note
  })

  var kept = Phrase { ..after, notes }
  if before.picked() is some(pick) { kept.pick(pick) }
  kept
}

// The places in `before` of the notes whose pin or lift an edit didn't keep.
pub fn choices_lost(before: Phrase, kept: Phrase) -> List<Int> {
  spec came_from = origins(before, kept)
  spec is_pick_kept = before.picked() is not none and kept.picked() == before.picked()

  // No pin goes without a word, unless its note has left a phrase that's still picked.
  claim every was, earlier in before.notes {
    earlier.pin == :free
      or result.has(was)
      or (any now, later in kept.notes { came_from[now] == was and later.pin == earlier.pin })
      or (earlier.pin is :edition(_) and is_pick_kept and not came_from.has(was))
  }

  // Nor does a lift that she put in. It's still hers, so this holds of the next edit too. But
  // she can take away the first note's herself, by connecting the phrase in the form.
  claim every was in 0..before.notes.size {
    not has_her_lift(before, was)
      or result.has(was)
      or (any now in 0..kept.notes.size { came_from[now] == was and has_her_lift(kept, now) })
      or (was == 0 and came_from[0] == 0 and kept.notes[0].is_connected)
  }

  places = origins(before, kept)
  (approaches, approaches_kept) = (before.approaches(), kept.approaches())
  is_still_picked = before.picked() is some(pick) and kept.picked() == pick
  var lost = List<Int>()
  for was, earlier in before.notes {
    place = places.find(was)
    has_left_pick = is_still_picked and place is none
    had_pin = earlier.pin is :own(_) or (earlier.pin is :edition(_) and not has_left_pick)
    is_pin_lost = had_pin and place.map(now => kept.notes[now].pin) != earlier.pin
    if is_pin_lost or is_lost(approaches[was], place.map(now => approaches_kept[now])) {
      lost.push(was)
    }
  }

  lost
}
