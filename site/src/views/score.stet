// The passage on the screen, a phrase at a time.
import ../drawing/engraving { Staff, clef_width, engrave }
import ../drawing/lines { break_lines }
import ../lesson/phrase { Phrase }
import ../state/desk
import ./fingered { FingeredStaff, headroom }

const least_spacing = 40.0
const widest_spacing = 64.0

// These follow app.css. If they're a little out, the music is just scaled to fit.
const narrowest_with_sidebar = 960
const beside_music = 420
const beside_music_on_phone = 44

var window_width = Window.size().0

live music_width = F64(
  max(
    240,
    @window_width
      - (if @window_width >= narrowest_with_sidebar {
        beside_music
      } else {
        beside_music_on_phone
      }),
  )
)

task follow_window {
  loop {
    await Window.wait_for(["resize"])
    @window_width = Window.size().0
  }
}

pub view Score() {
  for index, phrase in desk.sheet.phrases key index { <PhraseCard index={index} phrase={phrase}/> }
}

view PhraseCard(index: Int, phrase: Phrase) {
  live first = desk.sheet.first_note_of(index)
  live pitches = phrase.melody().pitches

  <section class="phrase" id="phrase-{index + 1}" aria-label="Phrase {index + 1}">
    <header>
      <h2>"Phrase {index + 1}"</h2>
    </header>
    for i, line in break_lines(phrase.rhythm, (@music_width - clef_width) / least_spacing) key i {
      staff = engrave(line, @pitches, desk.sheet.hand.side, @music_width, widest_spacing)
      <System staff={staff} first={@first + line.first}/>
    }
  </section>
}

view System(staff: Staff, first: Int) {
  live top = staff.top() - headroom
  live height = staff.bottom() - @top

  <svg class="system" viewBox="-1 {@top} {@music_width + 2.0} {@height}">
    <FingeredStaff staff={staff} first={first}/>
  </svg>
}
