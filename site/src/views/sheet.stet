// The sheet that the pupil takes home. It's all that's printed.
import ../drawing/engraving { Staff, clef_width, engrave }
import ../drawing/lines { break_lines, locate }
import ../drawing/sheet_lifts { SheetLifts }
import ../lesson/wording { describe_move }
import ../rules/compare { Mark }
import ../state/desk
import ./fingered { FingeredStaff, headroom }
import ./marks { ImpliedIcon, MarkIcon }

const width = 680.0
const least_spacing = 30.0
const widest_spacing = 52.0

// The treble clef's tail hangs this far below the rest of a line.
const room_for_clef = 8.0

live lines = break_lines(desk.passage.rhythm(), (width - clef_width) / least_spacing)
live lifts = SheetLifts(desk.passage.hand, desk.notes, desk.combined.choices)

pub view Sheet() {
  live pitches = desk.notes.map(note => note.pitch)

  <article class="sheet">
    <h1>{desk.passage.heading()}</h1>
    <p class="for">
      if desk.passage.hand.side == :right { "Right hand" } else { "Left hand" }
      if not desk.passage.pupil.is_blank() { ", fingered for {desk.passage.pupil_name()}" }
    </p>
    for i, line in @lines key i {
      <SheetLine
        staff={engrave(line, @pitches, desk.passage.hand.side, width, widest_spacing)}
        first={line.first}
      />
    }
    <Warnings/>
    <footer>
      <p>
        for mark in Mark.all { <span><MarkIcon mark={mark}/>{mark.label}</span> }
      </p>
      <p>
        "Finger colours:"
        <ColourKey tone="from-a" meaning={desk.passage.name_of(:a)}/>
        <ColourKey tone="from-b" meaning={desk.passage.name_of(:b)}/>
        <ColourKey tone="from-both" meaning="Both editions"/>
        <ColourKey tone="from-own" meaning="Teacher’s own"/>
      </p>
      <p class="implied-key">
        <span>
          <ImpliedIcon/>"A finger number over dots is implied, not printed in an edition."
        </span>
      </p>
    </footer>
  </article>
}

view SheetLine(staff: Staff, first: Int) {
  (top, bottom) = (staff.top() - headroom, staff.bottom() + room_for_clef)

  <svg class="line" viewBox="-1 {top} {width + 2.0} {bottom - top}">
    <FingeredStaff staff={staff} first={first} slurs={@lifts.slurs}/>
  </svg>
}

// A dot in one of the fingers' colours, and what that stands for.
view ColourKey(tone: Literal, meaning: Str) {
  <span class="colour-key {tone}">
    <svg viewBox="-1 -1 2 2" aria-hidden="true"><circle r="1"/></svg>
    {meaning}
  </span>
}

view Warnings() {
  for at in @lifts.breaks {
    (line, place) = locate(@lines, at)
    name = desk.notes[at].pitch.name()
    <p class="warning-line">
      <MarkIcon mark={:beyond}/>
      <b>"Lift the hand before note {place + 1} of line {line + 1}, {name}. "</b>
      {describe_move(desk.passage.hand, desk.touch_at(at - 1), desk.touch_at(at))}
    </p>
  }
}
