// The passage that's open, and all that follows from it.
import ../lesson/likeness { repeats_in }
import ../lesson/passage { Passage }
import ../lesson/phrase { Pick }
import ../rules/blame { pins_to_blame }
import ../rules/moves { Move, Touch }
import ../rules/note { Pin }
import ../rules/plan { combine }
import ../rules/remedies { Remedy }
import ../rules/steps { move_between }
import ./shelf

pub live passage = shelf.notebook.passages[shelf.notebook.open]
pub live notes = @passage.notes()
pub live repeats = repeats_in(@passage)
pub live combined = combine(@passage.hand, @notes, @repeats)

pub live blamed =
  @combined.blockages.flat_map(blockage => pins_to_blame(@passage.hand, @notes, blockage))

pub fn is_all_playable() -> Bool { @combined.blockages.is_empty() }

pub fn is_blocked(at: Int) -> Bool { @combined.blockages.any(blockage => blockage.has_note(at)) }

pub fn touch_at(at: Int) -> Touch { @notes[at].touch(@combined.choices[at].finger) }

// How the combined fingering gets to a note from the one before.
pub fn move_to(at: Int) -> Move {
  if not (0 < at < @notes.size) { return :lift }
  (first, second) = (@combined.choices[at - 1].finger, @combined.choices[at].finger)
  move_between(@passage.hand, @notes[at - 1], first, @notes[at], second)
}

pub fn change(make_change: fn(edit Passage), field: Str = "") {
  shelf.change(notebook => make_change(edit notebook.passages[notebook.open]), field: field)
}

pub fn set_pin(at: Int, pin: Pin) { change(it => it.set_pin(at, pin)) }

pub fn set_connected(at: Int, is_connected: Bool) {
  change(it => it.set_connected(at, is_connected))
}

pub fn pick_phrase(index: Int, pick: Pick) { change(it => it.phrases[index].pick(pick)) }

pub fn apply(remedy: Remedy) { change(it => it.apply(remedy)) }
