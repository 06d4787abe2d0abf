// The panel for stepping through the passage, and for changing the note that's been reached.
import icons { Icon }
import ../lesson/wording { describe_implied, describe_step }
import ../music/keys { Key }
import ../rules/moves { Touch }
import ../rules/note { Note, Pin }
import ../rules/tracks { Edition }
import ../state/cursor
import ../state/desk
import ../state/player { Tempo }
import ./fingered { tone_of }
import ./keyboard { Keyboard }

pub view Dock() {
  note = desk.notes.get(cursor.at) else return
  choice = desk.combined.choices[cursor.at]
  playing = desk.touch_at(cursor.at)
  held: Touch? = if desk.move_to(cursor.at) == :lift { none } else { desk.touch_at(cursor.at - 1) }

  <section class="dock" aria-label="Step through">
    <div class="controls">
      <Stepper note={note}/>
      <p class="commentary" class.trouble={not desk.move_to(cursor.at).is_playable} role="status">
        {describe_step(desk.passage.hand, held, playing, is_implied: note.is_implied(choice))}
      </p>
      <PinButtons note={note}/>
      <label class="lift">
        <input
          type="checkbox"
          checked={cursor.at == 0 or not note.is_connected}
          disabled={cursor.at == 0}
          on.change={desk.set_connected(cursor.at, not checked)}
        />
        "Lift the hand before this note"
      </label>
    </div>
    <Keyboard
      class={tone_of(note, choice)}
      aria-label="Finger {playing.finger} on {note.pitch.name()}"
      played={keys_in_view()}
      side={desk.passage.hand.side}
      playing={playing}
      held={held}
    />
  </section>
}

// The keyboard holds still for a phrase, and has the note that leads into that.
fn keys_in_view() -> List<Key> {
  phrase = desk.passage.phrase_of(cursor.at)
  (first, end) = (desk.passage.first_note_of(phrase), desk.passage.first_note_of(phrase + 1))
  desk.notes[max(first - 1, 0)..end].map(note => note.pitch.key())
}

view Stepper(note: Note) {
  <div class="stepper">
    <button
      class="icon"
      aria-label="Previous note"
      data-tip="Previous note"
      data-tip-keys="←"
      on.click={player.step(-1)}
    >
      <Icon name={icons.chevron_left}/>
    </button>
    <button
      class="icon"
      aria-label="Next note"
      data-tip="Next note"
      data-tip-keys="→"
      on.click={player.step(1)}
    >
      <Icon name={icons.chevron_right}/>
    </button>
    <h2>"{note.pitch.name()} " <small>"note {cursor.at + 1} of {desk.notes.size}"</small></h2>
    <PlayButtons/>
  </div>
}

view PlayButtons() {
  live label = if player.is_playing { "Pause" } else { "Play" }

  <button
    class="icon"
    aria-label={@label}
    data-tip={@label}
    data-tip-keys="P"
    on.click={player.toggle_play()}
  >
    <Icon name={if player.is_playing { icons.pause } else { icons.play }}/>
  </button>
  <select aria-label="Tempo" value={player.tempo} on.change={player.set_tempo(value)}>
    for tempo in Tempo.all { <option value={tempo.name}>{tempo.label}</option> }
  </select>
  <button
    class="ghost icon"
    aria-label="Mute"
    data-tip="Mute"
    aria-pressed={player.is_muted}
    on.click={player.toggle_mute()}
  >
    <Icon name={if player.is_muted { icons.volume_x } else { icons.volume_2 }}/>
  </button>
}

view PinButtons(note: Note) {
  <div class="pins">
    <div class="segmented" role="group" aria-label="An edition’s finger">
      <PinButton note={note} pin={:free}>"Best fit"</PinButton>
      for edition in Edition.all {
        finger = note.finger_in(edition)
        <PinButton
          note={note}
          pin={:edition(edition)}
          class="toned from-{edition.name}"
          class.implied={note.is_implied_in(edition)}
          aria-description={describe_implied([edition].filter(it => note.is_implied_in(it)))}
          disabled={finger is none}
        >
          if finger is some(number) { "{edition.letter}: {number}" } else { "{edition.letter}: –" }
        </PinButton>
      }
    </div>
    <div class="own" role="group" aria-label="Your own finger">
      <span class="muted">"Own"</span>
      <div class="segmented">
        for finger in 1..=5 {
          <PinButton
            note={note}
            pin={:own(finger)}
            class="toned from-own"
            aria-label="Own finger {finger}"
          >
            "{finger}"
          </PinButton>
        }
      </div>
    </div>
  </div>
}

view PinButton(note: Note, pin: Pin, children: view(), ...button) {
  <button aria-pressed={note.pin == pin} on.click={cursor.pin(pin)} ...>children()</button>
}
