// A line of music with the combined fingering above it, for the screen and for paper.
import ../drawing/engraving { Staff }
import ../rules/compare { mark_for }
import ../rules/note { Choice, Note }
import ../state/desk
import ./marks { MarkSign }
import ./staff { StaffDrawing }

// The fingers take this much room above the staff's top.
pub const headroom = 40.0

pub fn tone_of(note: Note, choice: Choice) -> Literal {
  match choice.source {
    :own => "from-own"
    :edition(_) if note.is_shared() => "from-both"
    :edition(:a) => "from-a"
    :edition(:b) => "from-b"
  }
}

// `first` is the place in the passage of the staff's first note.
pub view FingeredStaff(staff: Staff, first: Int) {
  live top = staff.top()

  <StaffDrawing staff={staff}/>
  for i, (left, right) in slurs(staff, desk.notes, first) key i {
    <Slur left={left} right={right} y={@top + 2.0}/>
  }
  for i, head in staff.heads key i {
    note = desk.notes.get(first + i) else continue
    choice = desk.combined.choices[first + i]
    <text class="finger {tone_of(note, choice)}" x={head.x} y={@top - 16.0}>"{choice.finger}"</text>
    if note.touch(choice.finger).is_awkward() {
      <MarkSign mark={:black_key} x={head.x + 10.0} y={@top - 31.0}/>
    }
    if mark_for(desk.move_to(first + i)) is some(mark) {
      before = staff.heads.get(i - 1)?.x else (head.x - staff.spacing)
      <MarkSign mark={mark} x={(before + head.x) / 2.0} y={@top - 22.0}/>
    }
  }
}

view Slur(left: F64, right: F64, y: F64) {
  bend = min((right - left) / 3.0, 60.0)
  (near, far) = (left + bend, right - bend)

  <path
    class="slur"
    d="M{left} {y}C{near} {y - 12.0} {far} {y - 12.0} {right} {y}C{far} {y - 10.0} {near} {y - 10.0} {left} {y}Z"
  />
}

// A slur covers each run of connected notes, and goes off the edge if that's on two lines.
fn slurs(staff: Staff, notes: [Note], first: Int) -> List<(F64, F64)> {
  var spans = List<(F64, F64)>()
  for i in 0..=staff.heads.size {
    if first + i == 0 or notes.get(first + i)?.is_connected != true { continue }
    left = staff.heads.get(i - 1)?.x else engraving.clef_width
    right = staff.heads.get(i)?.x else staff.width
    if spans.last() is some((_, end)) and end >= left {
      spans[spans.size - 1].1 = right
    } else {
      spans.push((left, right))
    }
  }

  spans
}
