// Draws an engraved staff. The signs are paths, since a device may have no music font.
import ../drawing/engraving { Clef, Head, Rest, Staff, bottom_line, line_gap }
import ../drawing/stems { Stroke }

pub view StaffDrawing(staff: Staff) {
  <g class="staff" aria-hidden="true">
    for line in 0..5 {
      <path class="staff-line" d="M0 {F64(line) * line_gap}H{staff.width}"/>
    }
    for i, x in staff.bars key i { <path class="bar-line" d="M{x} 0V{bottom_line}"/> }
    <ClefSign clef={staff.clef}/>
    for i, rest in staff.rests key i { <RestSign rest={rest}/> }
    for i, head in staff.heads key i { <NoteHead head={head}/> }
    for i, stem in staff.stems.uprights key i {
      <path class="stem" d="M{stem.x1} {stem.y1}V{stem.y2}"/>
    }
    for i, beam in staff.stems.beams key i { <Beam beam={beam}/> }
    for i, flag in staff.stems.flags key i {
      <path
        transform="translate({flag.x} {flag.y}) scale(1 {-flag.direction})"
        d="M0 0C1 7 12 9 7 22C9 13 4 10 0 8Z"
      />
    }
  </g>
}

view Beam(beam: Stroke) {
  <path
    class="beam"
    d="M{beam.x1} {beam.y1 - 2.0}L{beam.x2} {beam.y2 - 2.0}v4L{beam.x1} {beam.y1 + 2.0}Z"
  />
}

view NoteHead(head: Head) {
  for i, y in head.ledger_lines() key i { <path class="ledger" d="M{head.x - 9.0} {y}h18"/> }
  <ellipse
    class="head"
    class.hollow={head.length.value is :minim | :semibreve}
    cx={head.x}
    cy={head.y}
    rx="5"
    ry="3.3"
    transform="rotate(-22 {head.x} {head.y})"
  />
  if not head.sign.is_empty() {
    <text class="sign" x={head.x - 13.0} y={head.y + 5.0}>{head.sign}</text>
  }
  if head.length.is_dotted {
    <circle cx={head.x + 11.0} cy={((head.y / line_gap).ceil() - 0.5) * line_gap} r="1.7"/>
  }
}

view RestSign(rest: Rest) {
  <g class="rest" transform="translate({rest.x} 0)">
    match rest.length.value {
      :semibreve => <path d="M-6 9h12v4.5h-12Z"/>
      :minim => <path d="M-6 18h12v-4.5h-12Z"/>
      :crotchet => <path d="M-2 4L4 12C0 16 0 19 4 25C-1 23-2 27 1 32C-6 27-5 21 1 23L-4 16C0 12 0 9-2 4Z"/>
      else => for hook in 0..rest.length.value.beams {
        <g transform="translate({-2.5 * F64(hook)} {line_gap * F64(hook)})">
          <circle cx="-2.5" cy="13.5" r="2.4"/>
          <path class="pen" d="M-3 15Q2 17 4.5 11.5L0 27"/>
        </g>
      }
    }
    if rest.length.is_dotted { <circle cx="10" cy="13.5" r="1.7"/> }
  </g>
}

view ClefSign(clef: Clef) {
  <g class="clef {clef.name}">
    match clef {
      :treble => {
        <path class="pen" d="M13 46C15 52 24 50 23 42L17.5 5C16.5-3 18-9 21.5-12"/>
        <path d="M21.5-13C28-4 25 5 18 11.5C12 17 9.5 21 10 26C11 36 26 38 27 28C27.5 21 17 19 16 26C16 28 17 30 19 31.5C12 29 13 19 21 18.5C32 18 33 35 21 36.5C12 37.5 7 31 7 25C7 17 13 11 18 7C23 2.5 25-3 23-7C22-8 20-7 19-6Z"/>
        <circle cx="14.5" cy="45" r="3"/>
      }
      :bass => {
        <path d="M8 9C7-3 28-4 27 10C26 21 16 28 7 32C16 25 22 19 22 10C22-2 10 0 10 7Z"/>
        <circle cx="11" cy="9" r="3.2"/>
        <circle cx="31" cy="4.5" r="1.8"/>
        <circle cx="31" cy="13.5" r="1.8"/>
      }
    }
  </g>
}
