// Where the teacher enters her pupil's reach. The score follows as she moves each slider.
import ../music/keys { distance_text, example_of }
import ../rules/hand { Pair, Preset, Side, widest_span }
import ../state/desk

pub view HandPanel() {
  <div class="who">
    <label>
      "Pupil"
      <input
        id="pupil"
        value={desk.passage.pupil}
        on.input={desk.change(it => it.pupil = copy value, field: "pupil")}
      />
    </label>
    <div class="segmented" role="group" aria-label="Which hand">
      for side in [Side.left, Side.right] {
        <button
          aria-pressed={desk.passage.hand.side == side}
          on.click={desk.change(it => it.hand.side = side)}
        >
          if side == :left { "Left" } else { "Right" }
        </button>
      }
    </div>
  </div>
  <section>
    <h2>"Comfortable reach"</h2>
    <p class="muted">
      "Start from an age. Then put one finger on C, and see which key the other plays without strain."
    </p>
    <div class="segmented" role="group" aria-label="Start from an age">
      for preset in Preset.all {
        <button
          aria-pressed={desk.passage.hand.reach == preset.reach}
          on.click={desk.change(it => it.hand.reach = preset.reach)}
        >
          {preset.label}
        </button>
      }
    </div>
    for pair in Pair.all {
      if not pair.is_crossed { <SpanSlider pair={pair}/> }
    }
  </section>
  <section>
    <h2>"Thumb crossings"</h2>
    <p class="muted">"Set one to 0 if it hasn’t been learned yet."</p>
    for pair in Pair.all {
      if pair.is_crossed { <SpanSlider pair={pair}/> }
    }
  </section>
}

view SpanSlider(pair: Pair) {
  live span = desk.passage.hand.reach.span(pair)
  live label = if pair.is_crossed { "Under {pair.high}" } else { "{pair.low} to {pair.high}" }

  <div class="span" id={pair.name}>
    <span>{@label}</span>
    // The arrow keys move the slider, and don't step through the notes.
    <input
      type="range"
      min="0"
      max={widest_span}
      aria-label={@label}
      aria-valuetext={distance_text(@span)}
      value={@span}
      on.input={desk.change(it => it.hand.reach.set(pair, value), field: pair.name)}
      on.keydown={if event.key.starts_with("Arrow") { event.stop_propagation() }}
    />
    <span class="reading">"{distance_text(@span)} " <small>{example_of(@span)}</small></span>
  </div>
}
