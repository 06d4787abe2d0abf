// Shows a draft as music while it's typed, with each finger under the note that it'll go to.
import ../drawing/engraving { Staff, clef_width, engrave }
import ../drawing/lines { break_lines }
import ../lesson/draft { Draft }
import ../lesson/fingering
import ../rules/hand { Finger, Side }
import ../rules/tracks { Edition }
import ../state/screen
import ./staff { StaffDrawing }

live width = min(screen.music_width, 700.0)

pub view Preview(typed: Draft, side: Side) {
  live melody = typed.melody_so_far()

  <div class="preview">
    if @melody.rhythm.is_empty() { <p class="muted">"The music appears here as you type."</p> }
    for i, line in break_lines(@melody.rhythm, (@width - clef_width) / 28.0) key i {
      staff = engrave(line, @melody.pitches, side, @width, 44.0)
      <svg viewBox="-1 {staff.top() - 6.0} {@width + 2.0} {staff.bottom() - staff.top() + 52.0}">
        <StaffDrawing staff={staff}/>
        <FingerRow
          edition={:a}
          text={typed.a}
          staff={staff}
          first={line.first}
          y={staff.bottom() + 22.0}
        />
        <FingerRow
          edition={:b}
          text={typed.b}
          staff={staff}
          first={line.first}
          y={staff.bottom() + 41.0}
        />
      </svg>
    }
  </div>
}

view FingerRow(edition: Edition, text: Str, staff: Staff, first: Int, y: F64) {
  live fingers: List<Finger?> = fingering.read(text) catch _ { [] }

  <g class="from-{edition.name}">
    <text x="8" y={y}>{edition.letter}</text>
    for i, head in staff.heads key i {
      <text x={head.x} y={y} class.missing={first + i >= @fingers.size}>
        match @fingers.get(first + i) {
          some(some(finger)) => "{finger}"
          some(none) => "–"
          none => "?"
        }
      </text>
    }
  </g>
}
