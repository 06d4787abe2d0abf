// All of a teacher's sheets, one of which is open.
import json { Json }
import ./sheet { Sheet }

pub data Notebook { sheets: List<Sheet>, open: Int = 0 } where 0 <= open < sheets.size
pub Notebook is Json

// Where a sheet is now, if it hasn't been changed or deleted since it was at `was`.
pub fn Notebook.place_of(self, sheet: Sheet, was: Int) -> Int? {
  claim if result is some(place) { @sheets.get(place) == sheet } else { not @sheets.has(sheet) }
  claim if @sheets.get(was) == sheet { result == was }

  if @sheets.get(was) == sheet { was } else { @sheets.find(sheet).map(place => Int(place)) }
}

pub fn Notebook.add(edit self, take sheet: Sheet) {
  claim @sheets == old @sheets + [sheet] and @sheets[@open] == sheet

  self = Notebook { open: @sheets.size, sheets: @sheets + [sheet] }
}

// A new passage is usually for the same pupil.
pub fn Notebook.add_blank(edit self) {
  claim @sheets == old @sheets + [@sheets[@open]]
  claim @sheets[@open].hand == old @sheets[@open].hand

  current = @sheets[@open]
  @add(Sheet { pupil: current.pupil, hand: current.hand })
}

// The pins were chosen for someone else's hand, so the copy has none.
pub fn Notebook.copy_for_another_pupil(edit self) {
  claim @sheets == old @sheets + [@sheets[@open]]

  var fresh = Sheet { ..@sheets[@open], pupil: "" }
  fresh.change_notes((_, note) => note.pin = :free)
  @add(fresh)
}

pub fn Notebook.delete_open(edit self) {
  // Every other passage stays as it was, and in its order.
  claim if old @sheets.size > 1 { @sheets == old (@sheets[..@open] + @sheets[@open + 1..]) }

  var sheets = @sheets
  deleted = sheets.remove(@open)
  if sheets.is_empty() { sheets.push(Sheet { hand: deleted.hand }) }
  self = Notebook { sheets, open: max(@open - 1, 0) }
}
