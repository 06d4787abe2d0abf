// Carries the teacher's pins and lifts through an edit of their phrase.
import ../music/rhythm { connections }
import ./matching { origins }
import ./phrase { Phrase }
import ./written { WrittenNote }

// The edit adds and removes no note, and leaves each one its letter or, if it has any, its
// printed fingers.
spec fn only_corrects(before: [WrittenNote], after: [WrittenNote]) -> Bool {
  before.size == after.size
    and (every at, note in after {
      note.pitch.letter == before[at].pitch.letter
        or ((note.a is not none or note.b is not none)
          and note.a == before[at].a
          and note.b == before[at].b)
    })
}

// The hand lifts before the note, and not just for a rest or the start of the phrase.
spec fn has_her_lift(phrase: Phrase, at: Int) -> Bool {
  not phrase.notes[at].is_connected
    and (connections(phrase.rhythm)[at] or phrase.notes[at].has_hidden_lift)
}

// Keeps the teacher's pins and lifts on the notes that an edit left in, wherever they now are.
pub fn with_choices_from(before: Phrase, after: Phrase) -> Phrase {
  // The music and the printed fingers are as she typed them.
  claim result.rhythm == after.rhythm and result.notes.size == after.notes.size
  claim result.restated == after.restated
  claim every at, typed in after.notes {
    WrittenNote { ..result.notes[at], pin: :free, is_connected: true, has_hidden_lift: false }
      == WrittenNote { ..typed, pin: :free, is_connected: true, has_hidden_lift: false }
  }

  // A correction leaves each pin in its place, unless it leaves that edition no finger at all.
  claim if only_corrects(before.notes, after.notes) {
    every at, earlier in before.notes {
      match earlier.pin {
        :free => true
        :own(_) => result.notes[at].pin == earlier.pin
        :edition(edition) => result.notes[at].pin == earlier.pin
          or (every note in after.notes { note.printed(edition) is none })
      }
    }
  }

  // Nor does it pin a note that was free, unless the whole phrase was picked from an edition.
  claim if only_corrects(before.notes, after.notes) and before.picked() is not some(:edition(_)) {
    every at, earlier in before.notes { earlier.pin != :free or result.notes[at].pin == :free }
  }

  // Whatever rests it adds or removes, it keeps each lift that she put within the phrase, and no
  // rest's lift becomes hers.
  claim if only_corrects(before.notes, after.notes) {
    every at in 1..before.notes.size {
      if has_her_lift(before, at) {
        has_her_lift(result, at)
      } else {
        not has_her_lift(result, at) or has_her_lift(after, at)
      }
    }
  }

  places = origins(before, after)
  (usual, usual_now) = (connections(before.rhythm), connections(after.rhythm))
  lifts = before.own_lifts()
  notes = List.filled_by(after.notes.size, now => {
    var note = after.notes[now]
    if places[now] is some(was) {
      earlier = before.notes[was]
      if after.can_hold(earlier.pin) { note.pin = earlier.pin }

      // It's the form that says whether the first note is connected.
      is_chosen = lifts[was] or (was > 0 and earlier.is_connected != usual[was])
      if is_chosen and now > 0 { note.is_connected = earlier.is_connected }
      note.has_hidden_lift = lifts[was] and not note.is_connected and not usual_now[now]
    }

    note
  })

  var kept = Phrase { ..after, notes }
  if before.picked() is some(pick) { kept.pick(pick) }
  kept
}

// The places in `before` of the notes whose pin or lift an edit didn't keep.
pub fn choices_lost(before: Phrase, kept: Phrase) -> List<Int> {
  spec came_from = origins(before, kept)
  spec is_pick_kept = before.picked() is not none and kept.picked() == before.picked()

  // No pin goes without a word, unless its note has left a phrase that's still picked.
  claim every was, earlier in before.notes {
    earlier.pin == :free
      or result.has(was)
      or (any now, later in kept.notes { came_from[now] == was and later.pin == earlier.pin })
      or (earlier.pin is :edition(_) and is_pick_kept and not came_from.has(was))
  }

  // Nor does a lift that she put in. It's still hers, so this holds of the next edit too. But
  // she can take away the first note's herself, by connecting the phrase in the form.
  claim every was in 0..before.notes.size {
    not has_her_lift(before, was)
      or result.has(was)
      or (any now in 0..kept.notes.size { came_from[now] == was and has_her_lift(kept, now) })
      or (was == 0 and came_from[0] == 0 and kept.notes[0].is_connected)
  }

  places = origins(before, kept)
  (usual, lifts, lifts_kept) = (connections(before.rhythm), before.own_lifts(), kept.own_lifts())
  is_still_picked = before.picked() is some(pick) and kept.picked() == pick
  var lost = List<Int>()
  for was, earlier in before.notes {
    place = places.find(was)
    later: WrittenNote? = place.map(now => kept.notes[now])
    has_left_pick = is_still_picked and later is none
    had_pin = earlier.pin is :own(_) or (earlier.pin is :edition(_) and not has_left_pick)
    is_connected_in_form = was == 0 and place == 0 and kept.notes[0].is_connected
    had_lift = lifts[was] and not is_connected_in_form
    had_connection = was > 0 and earlier.is_connected and not usual[was]
    if (had_pin and later?.pin != earlier.pin)
        or (had_lift and not (place is some(now) and lifts_kept[now]))
        or (had_connection and later?.is_connected != true) {
      lost.push(was)
    }
  }

  lost
}
