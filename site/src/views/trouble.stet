// Explains each place that the pupil can't play, and offers ways out of one at a time.
import ../lesson/wording { describe_blockage, describe_hopeless, describe_move, describe_remedy }
import ../rules/blame { pins_to_blame }
import ../rules/hopeless { hopeless_run_around }
import ../rules/remedies { breaking_note, remedies_for }
import ../state/cursor
import ../state/desk

pub view Verdict() {
  live blockages = desk.combined.blockages
  live current = @blockages.find_last_where(blockage => blockage.has_note(cursor.at)) else 0

  if desk.notes.is_empty() { return }
  if @blockages.is_empty() {
    <p class="verdict fine" role="status">
      "Every step is within {desk.passage.pupil_name()}’s reach."
    </p>
  } else {
    <section class="verdict blocked" tabindex="-1">
      <h2>
        "{@blockages.size.with_noun("place", "places")} beyond {desk.passage.pupil_name()}’s hand"
      </h2>
      if @blockages.size > 1 {
        <div class="places">
          for i, blockage in @blockages key blockage.first {
            <button
              class="small"
              aria-pressed={i == @current}
              on.click={cursor.go_to(blockage.first)}
            >
              "Notes {blockage.first + 1}–{blockage.last + 1}"
            </button>
          }
        </div>
      }
      <Explanation index={@current}/>
    </section>
  }
}

view Explanation(index: Int) {
  blockage = desk.combined.blockages.get(index) else return
  hand = desk.passage.hand
  at = breaking_note(hand, desk.notes, desk.combined.choices, blockage)
  blamed = pins_to_blame(hand, desk.notes, blockage)

  <p class="cause" role="status">{describe_blockage(blockage, blamed)}</p>
  if not blamed.is_empty() and hopeless_run_around(hand, desk.notes, blockage) is some(run) {
    <p class="hopeless" role="status">{describe_hopeless(run)}</p>
  }
  if desk.notes[blockage.first..=blockage.last].any(
    note => note.is_a_implied or note.is_b_implied
  ) {
    <p class="guessed" role="status">"Some of these fingers are implied, not printed."</p>
  }
  <p class="detail">
    <button class="link" on.click={cursor.go_to(at)}>
      "At note {at + 1}, {desk.notes[at].pitch.name()}"
    </button>
    ": {describe_move(hand, desk.touch_at(at - 1), desk.touch_at(at))}"
  </p>
  <div class="remedies">
    for remedy in remedies_for(hand, desk.notes, desk.repeats, blockage)
        key describe_remedy(remedy) {
      <button class="small" on.click={desk.apply(remedy)}>{describe_remedy(remedy)}</button>
    }
  </div>
}
