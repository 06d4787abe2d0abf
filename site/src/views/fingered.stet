// A line of music with the combined fingering above it, for the screen and the sheet.
import ../drawing/engraving { Staff }
import ../drawing/slurs { Slur }
import ../rules/compare { mark_for }
import ../rules/note { Choice, Note }
import ../state/desk
import ./marks { ImpliedSign, MarkSign }
import ./staff { StaffDrawing }

// The fingers take this much room above the staff's top.
pub const headroom = 40.0

pub fn tone_of(note: Note, choice: Choice) -> Literal {
  match choice.source {
    :own => "from-own"
    :edition(_) if note.is_shared() => "from-both"
    :edition(:a) => "from-a"
    :edition(:b) => "from-b"
  }
}

// `first` is the place in the passage of the staff's first note.
pub view FingeredStaff(staff: Staff, first: Int, slurs: List<Slur>) {
  live top = staff.top()

  <StaffDrawing staff={staff}/>
  for i, (left, right) in spans_of(slurs, staff, first) key i {
    <SlurSign left={left} right={right} y={@top + 2.0}/>
  }
  for i, head in staff.heads key i {
    note = desk.notes.get(first + i) else continue
    choice = desk.combined.choices[first + i]
    (tone, is_implied) = (tone_of(note, choice), note.is_implied(choice))
    <text class="finger {tone}" class.implied={is_implied} x={head.x} y={@top - 16.0}>
      "{choice.finger}"
    </text>
    if is_implied { <ImpliedSign class={tone} x={head.x} y={@top - 16.0}/> }
    if note.touch(choice.finger).is_awkward() {
      <MarkSign mark={:black_key} x={head.x + 10.0} y={@top - 31.0}/>
    }
    if mark_for(desk.move_to(first + i)) is some(mark) {
      before = staff.heads.get(i - 1)?.x else (head.x - staff.spacing)
      <MarkSign mark={mark} x={(before + head.x) / 2.0} y={@top - 22.0}/>
    }
  }
}

view SlurSign(left: F64, right: F64, y: F64) {
  bend = min((right - left) / 3.0, 60.0)
  (near, far) = (left + bend, right - bend)

  <path
    class="slur"
    d="M{left} {y}C{near} {y - 12.0} {far} {y - 12.0} {right} {y}C{far} {y - 10.0} {near} {y - 10.0} {left} {y}Z"
  />
}

// The left and right of each slur on this line. One that's on other lines too goes off the edge.
fn spans_of(slurs: [Slur], staff: Staff, first: Int) -> List<(F64, F64)> {
  here = slurs.filter(slur => slur.last >= first and slur.first < first + staff.heads.size)
  here.map(slur => {
    left = staff.heads.get(slur.first - first)?.x else engraving.clef_width
    right = staff.heads.get(slur.last - first)?.x else staff.width
    (left, right)
  })
}
