// All of a teacher's passages, one of which is open.
import json { Json }
import ./passage { Passage }

pub data Notebook { passages: List<Passage>, open: Int = 0 } where 0 <= open < passages.size

// Browsers already have the passages saved under their old name.
pub Notebook is Json { passages as "sheets" }

// Where a passage is now, if it hasn't been changed or deleted since it was at `was`.
pub fn Notebook.index_of(self, passage: Passage, was: Int) -> Int? {
  claim if result is some(index) {
    @passages.get(index) == passage
  } else {
    not @passages.has(passage)
  }

  claim if @passages.get(was) == passage { result == was }

  if @passages.get(was) == passage { was } else { @passages.find(passage).map(index => Int(index)) }
}

pub fn Notebook.add(edit self, take passage: Passage) {
  claim @passages == old @passages + [passage] and @passages[@open] == passage

  self = Notebook { open: @passages.size, passages: @passages + [passage] }
}

// A new passage is usually for the same pupil.
pub fn Notebook.add_blank(edit self) {
  claim @passages == old @passages + [@passages[@open]]
  claim @passages[@open].hand == old @passages[@open].hand

  current = @passages[@open]
  @add(Passage { pupil: current.pupil, hand: current.hand })
}

// The pins were chosen for someone else's hand, so the copy has none.
pub fn Notebook.copy_for_another_pupil(edit self) {
  claim @passages == old @passages + [@passages[@open]]

  var fresh = Passage { ..@passages[@open], pupil: "" }
  fresh.change_notes((_, note) => note.pin = :free)
  @add(fresh)
}

pub fn Notebook.delete_open(edit self) {
  // Every other passage stays as it was, and in its order.
  claim if old @passages.size > 1 {
    @passages == old (@passages[..@open] + @passages[@open + 1..])
  }

  var passages = @passages
  deleted = passages.remove(@open)
  if passages.is_empty() { passages.push(Passage { hand: deleted.hand }) }
  self = Notebook { passages, open: max(@open - 1, 0) }
}
