// Shows a draft as music while it's typed, with each finger under the note that it'll go to.
import ../drawing/engraving { Staff, clef_width, engrave }
import ../drawing/lines { break_lines }
import ../lesson/draft { Draft }
import ../lesson/fingering
import ../music/rhythm { without_spare_bars }
import ../rules/hand { Finger, Side }
import ../rules/note { Note }
import ../rules/tracks { Edition }
import ../state/editing
import ../state/screen
import ./marks { ImpliedSign }
import ./staff { StaffDrawing }

live width = min(screen.music_width, 700.0)

pub view Preview(typed: Draft, side: Side) {
  live melody = typed.melody_so_far()
  live rhythm = without_spare_bars(@melody.rhythm)
  live notes = editing.notes_if_saved(typed)

  <div class="preview">
    if @rhythm.is_empty() { <p class="muted">"The music appears here as you type."</p> }
    for i, line in break_lines(@rhythm, (@width - clef_width) / 28.0) key i {
      staff = engrave(line, @melody.pitches, side, @width, 44.0)
      <svg viewBox="-1 {staff.top() - 6.0} {@width + 2.0} {staff.bottom() - staff.top() + 56.0}">
        <StaffDrawing staff={staff}/>
        <FingerRow
          edition={:a}
          text={typed.a}
          notes={@notes}
          staff={staff}
          first={line.first}
          y={staff.bottom() + 22.0}
        />
        <FingerRow
          edition={:b}
          text={typed.b}
          notes={@notes}
          staff={staff}
          first={line.first}
          y={staff.bottom() + 43.0}
        />
      </svg>
    }
  </div>
}

view FingerRow(edition: Edition, text: Str, notes: List<Note>, staff: Staff, first: Int, y: F64) {
  live fingers: List<Finger?>? = fingering.read(text) catch _ { none }

  <g class="from-{edition.name}">
    <text x="8" y={y}>{edition.letter}</text>
    for i, head in staff.heads key i {
      match typed_at(@fingers, first + i) {
        some(some(finger)) => <text x={head.x} y={y}>"{finger}"</text>
        some(none) => if notes.get(first + i)?.finger_in(edition) is some(finger) {
          <text class="implied" x={head.x} y={y}>"{finger}"</text>
          <ImpliedSign x={head.x} y={y}/>
        } else {
          <text x={head.x} y={y}>"–"</text>
        }
        none => <text class="missing" x={head.x} y={y}>"?"</text>
      }
    }
  </g>
}

// This is none if nothing has been typed for the note yet, though an empty field is all blanks.
fn typed_at(fingers: List<Finger?>?, at: Int) -> Finger?? {
  readable = try fingers
  if readable.is_empty() { some(none) } else { readable.get(at) }
}
