// The passage on the screen, a phrase at a time.
import icons { Icon }
import ../drawing/engraving { Staff, clef_width, engrave }
import ../drawing/lines { break_lines }
import ../drawing/slurs { slurs_over }
import ../lesson/likeness { likeness_of }
import ../lesson/phrase { Phrase, Pick }
import ../lesson/wording { describe_likeness }
import ../lesson/written { WrittenNote }
import ../music/rhythm { without_spare_bars }
import ../rules/tracks { Edition }
import ../state/cursor
import ../state/desk
import ../state/editing
import ../state/screen
import ./fingered { FingeredStaff, headroom }
import ./sidebar
import ./tracks_map { TracksMap }

const least_spacing = 40.0
const widest_spacing = 64.0

live slurs = slurs_over(desk.notes)

pub view Score() {
  for index, phrase in desk.passage.phrases key index {
    <PhraseCard index={index} phrase={phrase}/>
  }
  if desk.passage.phrases.is_empty() {
    <div class="phrase welcome">
      <h2>"Begin with the first phrase"</h2>
      <p>
        "Type its notes and the fingers from both editions. Then set your pupil’s reach, and see where the two can be joined."
      </p>
    </div>
  }
  <button class="add" on.click={editing.add_phrase()}>
    <Icon name={icons.plus}/>"Add a phrase"
  </button>
}

view PhraseCard(index: Int, phrase: Phrase) {
  live first = desk.passage.first_note_of(index)
  live pitches = phrase.melody().pitches
  live rhythm = without_spare_bars(phrase.rhythm)
  live first_blocked =
    List.filled_by(phrase.notes.size, i => @first + i).first_where(at => desk.is_blocked(at))

  <section class="phrase" id="phrase-{index + 1}" aria-label="Phrase {index + 1}">
    <header>
      <h2>"Phrase {index + 1}"</h2>
      if likeness_of(desk.passage, index, desk.combined.choices) is some(found) {
        <span class="likeness" class.differs={found.differences > 0}>
          {describe_likeness(found)}
        </span>
      }
      <button
        class="ghost small revise"
        aria-label="Edit phrase {index + 1}"
        on.click={editing.edit_phrase(index)}
      >
        <Icon name={icons.pencil}/>"Edit"
      </button>
      if @first_blocked is some(at) {
        <button class="small blocked" on.click={explain(at)}>"Not playable yet"</button>
      }
      <PhrasePicker index={index} picked={phrase.picked()}/>
    </header>
    for i, line in break_lines(@rhythm, (screen.music_width - clef_width) / least_spacing) key i {
      staff = engrave(line, @pitches, desk.passage.hand.side, screen.music_width, widest_spacing)
      notes = phrase.notes[line.first..line.first + staff.heads.size]
      <System staff={staff} first={@first + line.first} notes={notes}/>
    }
  </section>
}

fn explain(note: Int) {
  cursor.go_to(note)
  sidebar.show(:findings)
}

view PhrasePicker(index: Int, picked: Pick?) {
  <div class="segmented" role="group" aria-label="Fingering for phrase {index + 1}">
    <button aria-pressed={picked == :best_fit} on.click={desk.pick_phrase(index, :best_fit)}>
      "Best fit"
    </button>
    for edition in Edition.all {
      <button
        class="from-{edition.name} toned"
        aria-pressed={picked == :edition(edition)}
        on.click={desk.pick_phrase(index, :edition(edition))}
      >
        "All from {edition.letter}"
      </button>
    }
  </div>
}

view System(staff: Staff, first: Int, notes: List<WrittenNote>) {
  live top = staff.top() - headroom
  live tracks_top = staff.bottom() + 34.0
  live height = @tracks_top + tracks_map.height_for(notes) + 18.0 - @top

  <svg class="system" viewBox="-1 {@top} {screen.music_width + 2.0} {@height}">
    for i, head in staff.heads key i {
      at = first + i
      if desk.is_blocked(at) {
        (left, right) = staff.column_of(i)
        <rect
          class="wash"
          data-note={at + 1}
          x={left}
          y={@top}
          width={right - left}
          height={@height}
        />
      }
      <Column at={at} x={head.x} top={@top} height={@height}/>
      <text class="note-name" x={head.x} y={@tracks_top - 22.0}>
        // The findings speak of a blocked note by its number.
        if desk.is_blocked(at) { <tspan class="blocked-note">"{at + 1} "</tspan> }
        {notes[i].pitch.name()}
      </text>
    }
    <FingeredStaff staff={staff} first={first} slurs={@slurs}/>
    <TracksMap staff={staff} first={first} y={@tracks_top}/>
  </svg>
}

view Column(at: Int, x: F64, top: F64, height: F64) {
  <rect
    id="note-{at + 1}"
    class="column"
    class.current={at == cursor.at}
    role="presentation"
    x={x - 18.0}
    y={top}
    width="36"
    height={height}
    rx="8"
    on.click={cursor.go_to(at)}
  />
}
