// The sheet that the pupil takes home. It's all that's printed, and reads in black and white.
import ../drawing/engraving { Staff, clef_width, engrave }
import ../drawing/lines { break_lines }
import ../drawing/printout { Printout }
import ../lesson/wording { describe_move }
import ../rules/compare { Mark }
import ../rules/tracks { Edition }
import ../state/desk
import ./fingered { FingeredStaff, headroom }
import ./marks { MarkIcon }

const width = 680.0
const least_spacing = 30.0
const widest_spacing = 52.0

live printout = Printout(desk.sheet.hand, desk.notes, desk.combined.choices)

pub view Paper() {
  live pitches = desk.notes.map(note => note.pitch)

  <article class="paper">
    <h1>{desk.sheet.heading()}</h1>
    <p class="for">
      if desk.sheet.hand.side == :right { "Right hand" } else { "Left hand" }
      if not desk.sheet.pupil.is_blank() { ", fingered for {desk.sheet.pupil_name()}" }
    </p>
    for i, line in break_lines(desk.sheet.rhythm(), (width - clef_width) / least_spacing) key i {
      <PaperLine
        staff={engrave(line, @pitches, desk.sheet.hand.side, width, widest_spacing)}
        first={line.first}
      />
    }
    <Warnings/>
    <footer>
      <p>
        for mark in Mark.all { <span><MarkIcon mark={mark}/>{mark.label}</span> }
      </p>
      <p>
        for edition in Edition.all {
          <span><b>{edition.letter}</b> " {desk.sheet.name_of(edition)}"</span>
        }
        <span><b>"T"</b> " Teacher’s own"</span>
      </p>
    </footer>
  </article>
}

view PaperLine(staff: Staff, first: Int) {
  (top, bottom) = (staff.top() - headroom, staff.bottom())

  <svg class="line" viewBox="-1 {top} {width + 2.0} {bottom - top + 16.0}">
    <FingeredStaff staff={staff} first={first} slurs={@printout.slurs}/>
    for i, head in staff.heads key i {
      <text class="source" x={head.x} y={bottom + 11.0}>{source_of(first + i)}</text>
    }
  </svg>
}

fn source_of(at: Int) -> Str {
  note = desk.notes.get(at) else return ""
  :edition(edition) = desk.combined.choices[at].source else return "T"
  if note.is_shared() { "AB" } else { edition.letter }
}

view Warnings() {
  for at in @printout.breaks {
    <p class="warning-line">
      <MarkIcon mark={:beyond}/>
      <b>"Lift the hand before note {at + 1}, {desk.notes[at].pitch.name()}. "</b>
      {describe_move(desk.sheet.hand, desk.touch_at(at - 1), desk.touch_at(at))}
    </p>
  }
}
