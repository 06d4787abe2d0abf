// Moves the cursor with sound, a note at a time or in rhythm.
import ../music/rhythm { ticks_in_crotchet, timings }
import ./cursor
import ./desk
import ./editing
import ./shelf
import ./sound

pub table Tempo | label: Str | crotchet: Duration {
  slow          | "Slow"     | 2s
  steady        | "Steady"   | 1s
  lively        | "Lively"   | 520ms
}

pub var is_playing = false
pub var is_muted = false
pub var tempo = Tempo.steady

live timing = timings(desk.passage.rhythm())

pub fn set_tempo(chosen: Tempo) { @tempo = chosen }
pub fn toggle_mute() { @is_muted = not @is_muted }

pub fn step(notes: Int) {
  @is_playing = false
  cursor.step(notes)
  sound_note(500ms)
}

pub fn toggle_play() {
  if not @is_playing and cursor.at == desk.notes.size - 1 { cursor.go_to(0) }
  @is_playing = not @is_playing
}

fn sound_note(length: Duration) {
  if not @is_muted and desk.notes.get(cursor.at) is some(note) {
    sound.strike(note.pitch.key(), length)
  }
}

task play {
  run while @is_playing

  loop {
    (held, silent) = @timing.get(cursor.at) else break
    tick = @tempo.crotchet / ticks_in_crotchet

    // A lift can be heard, as the note before it is let go early.
    is_lifted = desk.notes.get(cursor.at + 1)?.is_connected == false
    sound_note(if is_lifted { tick * held * 2 / 3 } else { tick * held })
    if cursor.at == desk.notes.size - 1 { break }
    await sleep(tick * (held + silent))
    cursor.step(1)
  }

  @is_playing = false
}

task stop_for_other_work {
  restart on shelf.notebook.open, editing.session

  @is_playing = false
}
