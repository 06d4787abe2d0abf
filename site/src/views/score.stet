// The passage on the screen, a phrase at a time.
import ../drawing/engraving { Staff, clef_width, engrave }
import ../drawing/lines { break_lines }
import ../lesson/phrase { Phrase }
import ../rules/note { Note }
import ../state/desk
import ./fingered { FingeredStaff, headroom }
import ./tracks_map { TracksMap }

const least_spacing = 40.0
const widest_spacing = 64.0

// These follow app.css. If they're a little out, the music is just scaled to fit.
const narrowest_with_sidebar = 960
const beside_music = 420
const beside_music_on_phone = 44

var window_width = Window.size().0

live music_width = F64(
  max(
    240,
    @window_width
      - (if @window_width >= narrowest_with_sidebar {
        beside_music
      } else {
        beside_music_on_phone
      }),
  )
)

task follow_window {
  loop {
    await Window.wait_for(["resize"])
    @window_width = Window.size().0
  }
}

pub view Score() {
  for index, phrase in desk.sheet.phrases key index { <PhraseCard index={index} phrase={phrase}/> }
}

view PhraseCard(index: Int, phrase: Phrase) {
  live first = desk.sheet.first_note_of(index)
  live pitches = phrase.melody().pitches

  <section class="phrase" id="phrase-{index + 1}" aria-label="Phrase {index + 1}">
    <header>
      <h2>"Phrase {index + 1}"</h2>
    </header>
    for i, line in break_lines(phrase.rhythm, (@music_width - clef_width) / least_spacing) key i {
      staff = engrave(line, @pitches, desk.sheet.hand.side, @music_width, widest_spacing)
      notes = phrase.notes[line.first..line.first + staff.heads.size]
      <System staff={staff} first={@first + line.first} notes={notes}/>
    }
  </section>
}

view System(staff: Staff, first: Int, notes: List<Note>) {
  live top = staff.top() - headroom
  live tracks_top = staff.bottom() + 34.0
  live height = @tracks_top + tracks_map.height_for(notes) + 18.0 - @top

  <svg class="system" viewBox="-1 {@top} {@music_width + 2.0} {@height}">
    for i, head in staff.heads key i {
      <text class="note-name" x={head.x} y={@tracks_top - 22.0}>{notes[i].pitch.name()}</text>
    }
    <FingeredStaff staff={staff} first={first}/>
    <TracksMap staff={staff} first={first} y={@tracks_top}/>
  </svg>
}
