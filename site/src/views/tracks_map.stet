// Under the staff, the two editions run like lines on a railway map. They meet where they give the
// same finger, green links show where else to cross, and the combined route is highlighted.
import ../drawing/engraving { Staff }
import ../lesson/wording { describe_implied }
import ../lesson/written { WrittenNote }
import ../rules/compare { crossover, mark_for }
import ../rules/note { Choice, Note, Pin, Source }
import ../rules/steps { move_between }
import ../rules/tracks { Edition }
import ../state/cursor
import ../state/desk
import ./fingered { tone_of }
import ./marks { MarkSign }

const track_gap = 46.0
const own_track = track_gap + 30.0
const label_width = 30.0

// The teacher's own track is drawn only where she has used it.
pub fn height_for(notes: [WrittenNote]) -> F64 {
  if notes.any(note => note.pin is :own(_)) { own_track } else { track_gap }
}

// A note, where it's drawn, and the finger that it got.
data Stop { at: Int, note: Note, choice: Choice, x: F64 }

fn Stop.y(self, source: Source) -> F64 {
  match source {
    :own => own_track
    :edition(_) if @note.is_shared() => track_gap / 2.0
    :edition(:a) => 0.0
    :edition(:b) => track_gap
  }
}

// The note before the line stands at its left edge, so that the step from it is drawn too.
fn stops_on(staff: Staff, first: Int) -> List<Stop> {
  var stops = List<Stop>()
  for at in first - 1..first + staff.heads.size {
    note = desk.notes.get(at) else continue
    x = staff.heads.get(at - first)?.x else label_width
    stops.push(Stop { at, note, choice: desk.combined.choices[at], x })
  }

  stops
}

pub view TracksMap(staff: Staff, first: Int, y: F64) {
  live stops = stops_on(staff, first)

  <g transform="translate(0 {y})">
    <text class="label from-a" x="6" y="4.5">"A"</text>
    <text class="label from-b" x="6" y={track_gap + 4.5}>"B"</text>
    for i in 1..@stops.size { <Highlight from={@stops[i - 1]} to={@stops[i]}/> }
    for i in 1..@stops.size {
      <g class="step" data-to={@stops[i].at + 1}>
        for edition in Edition.all {
          <Crossover from={@stops[i - 1]} to={@stops[i]} edition={edition}/>
        }
        for edition in Edition.all {
          <Rail from={@stops[i - 1]} to={@stops[i]} edition={edition}/>
        }
      </g>
    }
    for stop in @stops key stop.at {
      if stop.at >= first { <Stations stop={stop}/> }
    }
  </g>
}

fn curve(x1: F64, y1: F64, x2: F64, y2: F64) -> Text {
  middle = (x1 + x2) / 2.0
  "M{x1} {y1}C{middle} {y1} {middle} {y2} {x2} {y2}"
}

view Highlight(from: Stop, to: Stop) {
  move = move_between(desk.passage.hand, from.note, from.choice.finger, to.note, to.choice.finger)

  <path
    class={if move.is_playable { "route" } else { "broken-route" }}
    d={curve(from.x, from.y(from.choice.source), to.x, to.y(to.choice.source))}
  />
}

view Rail(from: Stop, to: Stop, edition: Edition) {
  first = from.note.finger_in(edition) else return
  second = to.note.finger_in(edition) else return
  move = move_between(desk.passage.hand, from.note, first, to.note, second)

  // Each rail keeps to its own side, so that both show where they run together.
  offset = if edition == :a { -2.0 } else { 2.0 }
  (y1, y2) = (from.y(:edition(edition)), to.y(:edition(edition)))

  <g class="from-{edition.name}">
    <path
      class="rail"
      class.lifted={move == :lift}
      d={curve(from.x, y1 + offset, to.x, y2 + offset)}
    />
    if mark_for(move) is some(mark) {
      <MarkSign mark={mark} x={(from.x + to.x) / 2.0} y={(y1 + y2) / 2.0}/>
    }
  </g>
}

view Crossover(from: Stop, to: Stop, edition: Edition) {
  // Next to a shared note, the editions' own rails already make the crossing.
  if from.note.is_shared() or to.note.is_shared() { return }

  ease = crossover(desk.passage.hand, from.note, to.note, edition) else return

  <path
    class="crossover to-{edition.name} {ease.name}"
    d={curve(from.x, from.y(:edition(edition.other)), to.x, to.y(:edition(edition)))}
  />
}

view Stations(stop: Stop) {
  for edition in Edition.all {
    finger = stop.note.finger_in(edition) else continue
    if edition == :b and stop.note.is_shared() { continue }
    <Station stop={stop} offer={Choice { finger, source: :edition(edition) }}/>
  }
  if stop.choice.source == :own { <Station stop={stop} offer={stop.choice}/> }
}

// A click pins the finger, and another frees it. The keyboard does this from the note's controls.
view Station(stop: Stop, offer: Choice) {
  live is_pinned = stop.note.pin != :free and stop.y(stop.choice.source) == stop.y(offer.source)
  live owner = match offer.source {
    :own => "your own"
    :edition(_) if stop.note.is_shared() => "the shared"
    :edition(edition) => "{edition.letter}’s"
  }

  live implying = Edition.all.filter(edition => {
    offer.source != :own
      and stop.y(:edition(edition)) == stop.y(offer.source)
      and stop.note.is_implied_in(edition)
  })

  fn toggle() {
    pin: Pin = if offer.source is :edition(edition) and not @is_pinned {
      :edition(edition)
    } else {
      :free
    }

    desk.set_pin(stop.at, pin)
    cursor.go_to(stop.at)
  }

  <g
    class="station {tone_of(stop.note, offer)}"
    class.implied={stop.note.is_implied(offer)}
    role="button"
    aria-label="Note {stop.at + 1}: {@owner} finger {offer.finger}"
    aria-description={describe_implied(@implying)}
    aria-pressed={@is_pinned}
    transform="translate({stop.x} {stop.y(offer.source)})"
    tabindex="-1"
    on.click={toggle()}
    on.keydown.enter={toggle()}
  >
    <circle class="target" class.blamed={@is_pinned and desk.blamed.has(stop.at)} r="15"/>
    <circle class="ring" r="10.5"/>
    if not @implying.is_empty() {
      <Gaps implying={@implying} is_shared={stop.note.is_shared()}/>
    }
    <text y="4.5">"{offer.finger}"</text>
    if stop.note.touch(offer.finger).is_awkward() {
      <MarkSign mark={:black_key} x={11.0} y={-8.0}/>
    }
  </g>
}

// These make an implied finger's ring dotted. A shared ring's upper half is A's, and its lower B's.
view Gaps(implying: List<Edition>, is_shared: Bool) {
  for half in Edition.all {
    if is_shared and not implying.has(half) { continue }
    <path
      class="gaps half-{half.name}"
      d="M-10.5 0a10.5 10.5 0 0 {if half == :a { 1 } else { 0 }} 21 0"
    />
  }
}
