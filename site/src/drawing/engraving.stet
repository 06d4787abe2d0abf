// Places a line of music on a staff, whose top line is at y = 0.
import ../music/pitch { Pitch }
import ../music/rhythm { Length, count_notes }
import ../rules/hand { Side }
import ./lines { Line, room_for }
import ./stems { Stems }

pub const line_gap = 9.0
pub const middle_line = 2.0 * line_gap
pub const bottom_line = 4.0 * line_gap
pub const clef_width = 48.0

pub table Clef | top_line: Pitch {
  treble       | Pitch { letter: :f, octave: 5 }
  bass         | Pitch { letter: :a, octave: 3 }
}

pub data Head { x: F64, y: F64, length: Length, sign: Text }
pub data Rest { x: F64, length: Length }

pub data Staff {
  clef: Clef,
  width: F64,
  // This is the least distance between two notes.
  spacing: F64,
  heads: List<Head> = [],
  rests: List<Rest> = [],
  bars: List<F64> = [],
  stems: Stems = Stems {},
}

// `pitches` has the whole melody that the line is from. A short line is spread no further than
// `widest_spacing`.
pub fn engrave(line: Line, pitches: [Pitch], side: Side, width: F64, widest_spacing: F64) -> Staff {
  room = line.rhythm.sum(room_for)
  spacing = min((width - clef_width) / max(room, 1.0), widest_spacing)
  clef = clef_for(pitches[line.first..line.first + count_notes(line.rhythm)], side)
  var staff = Staff { clef, spacing, width: clef_width + room * spacing }, left = clef_width
  for symbol in line.rhythm {
    x = left + spacing / 2.0
    match symbol {
      :bar => staff.bars.push(
        if left + spacing > staff.width { staff.width } else { left + spacing / 4.0 }
      )
      :rest(length) => staff.rests.push(Rest { x, length })
      :note(length) => {
        at = line.first + staff.heads.size
        y = F64(clef.top_line.degree() - pitches[at].degree()) * line_gap / 2.0
        staff.heads.push(Head { x, y, length, sign: sign_for(pitches[at], pitches[..at]) })
      }
    }

    left += room_for(symbol) * spacing
  }

  staff.stems = stems.for_line(line.rhythm, staff.heads)
  staff
}

// Each hand keeps its usual clef until the notes lie well into the other's.
fn clef_for(pitches: [Pitch], side: Side) -> Clef {
  border = if side == :right {
    Pitch { letter: :g, octave: 3 }
  } else {
    Pitch { letter: :f, octave: 4 }
  }

  height = pitches.sum(pitch => pitch.degree() - border.degree())
  if height > 0 or (height == 0 and side == :right) { :treble } else { :bass }
}

// There's no key signature, so every sharp and flat is shown, and then the natural that undoes it.
fn sign_for(pitch: Pitch, earlier: [Pitch]) -> Text {
  if pitch.accidental != :natural { return pitch.accidental.sign }
  before = earlier.last_where(other => other.degree() == pitch.degree()) else return ""
  if before.accidental == :natural { "" } else { "♮" }
}

pub fn Head.ledger_lines(self) -> List<F64> {
  above = (-@y / line_gap).floor().to_int_clamped(0, 40)
  below = ((@y - bottom_line) / line_gap).floor().to_int_clamped(0, 40)
  List.filled_by(above, n => -F64(n + 1) * line_gap)
    + List.filled_by(below, n => bottom_line + F64(n + 1) * line_gap)
}

// The left and right of the strip that belongs to a note, which meets its neighbours'.
pub fn Staff.column_of(self, at: Int) -> (F64, F64) {
  x = @heads[at].x
  before = @heads.get(at - 1)?.x else (x - @spacing)
  after = @heads.get(at + 1)?.x else (x + @spacing)
  ((before + x) / 2.0, (x + after) / 2.0)
}

// Everything that's drawn on the staff lies between these two.
pub fn Staff.top(self) -> F64 { (@heights().min() else 0.0) - line_gap }
pub fn Staff.bottom(self) -> F64 { (@heights().max() else 0.0) + line_gap }

fn Staff.heights(self) -> List<F64> {
  @heads.map(head => head.y) + @stems.uprights.map(stem => stem.y2) + [0.0, bottom_line]
}
