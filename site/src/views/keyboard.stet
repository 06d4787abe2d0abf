// A keyboard with the pupil's hand on it.
import ../drawing/piano { fingertips, key_width, keys_around, middle_of }
import ../music/keys { Key, is_black }
import ../rules/hand { Side }
import ../rules/moves { Touch, is_crossed }

const white_length = 112.0
const black_length = 62.0
const black_width = 18.0
const palm_top = 134.0

// How far down the keys each fingertip hovers, from the thumb on.
const hovering: [F64; 5] = [102.0, 82.0, 76.0, 81.0, 94.0]

// `played` has the keys that have to be in view.
pub view Keyboard(played: List<Key>, side: Side, playing: Touch, held: Touch?, ...svg) {
  live shown = keys_around(played)
  live left = middle_of(@shown[0]) - key_width / 2.0
  live width = middle_of(@shown[@shown.size - 1]) + key_width / 2.0 - @left

  <svg
    class="keyboard"
    viewBox="{@left} 0 {@width} 160"
    preserveAspectRatio="xMidYMax"
    role="img"
    ...
  >
    for key in @shown.sorted_by(key => is_black(key)) {
      breadth = if is_black(key) { black_width } else { key_width }
      <rect
        class={if is_black(key) { "black" } else { "white" }}
        class.playing={key == playing.key}
        class.held={key != playing.key and held?.key == key}
        data-key={key}
        x={middle_of(key) - breadth / 2.0}
        width={breadth}
        height={if is_black(key) { black_length } else { white_length }}
        rx="3"
      />
      if key % 12 == 0 {
        <text class="octave" x={middle_of(key) - 4.0} y="18">"C{key / 12 - 1}"</text>
      }
    }
    <rect class="felt" x={@left} width={@width} height="4"/>
    <HandDrawing side={side} playing={playing} held={held}/>
  </svg>
}

data Tip { key finger: Int, x: F64, y: F64 }

fn tips_of(side: Side, playing: Touch, held: Touch?) -> List<Tip> {
  across = fingertips(side, playing, held)
  List.filled_by(5, at => {
    touch = if playing.finger == at + 1 { playing } else { held else playing }
    is_on_black = touch.finger == at + 1 and is_black(touch.key)
    Tip {
      finger: at + 1,
      x: across[at],
      y: if is_on_black { black_length - 14.0 } else { hovering[at] },
    }
  })
}

view HandDrawing(side: Side, playing: Touch, held: Touch?) {
  live tips = tips_of(side, playing, held)
  live outward = if side == :right { 1.0 } else { -1.0 }
  live palm = @tips[1..].sum(tip => tip.x) / 4.0 - 6.0 * @outward

  <g class="hand">
    // The outline is the same shapes drawn wider, underneath.
    for is_outline in [true, false] {
      <g class={if is_outline { "outline" } else { "skin" }}>
        <path class="palm" d="M{@palm - 30.0} {palm_top + 6.0}h60l-4 50h-52Z"/>
        for tip in @tips { <path d={finger_path(tip, @palm, @outward)}/> }
      </g>
    }

    // A thumb that's under the hand shows through it as a shadow.
    is_under = held is some(before) and is_crossed(side, before, playing)
    <path class="shadow" class.under={is_under} d={finger_path(@tips[0], @palm, @outward)}/>
  </g>
  for tip in @tips {
    <g
      class="tip"
      class.pressing={tip.finger == playing.finger}
      style.translate="{tip.x}px {tip.y}px"
    >
      <circle r="9"/>
      <text y="4.5">"{tip.finger}"</text>
    </g>
  }
}

fn finger_path(tip: Tip, palm: F64, outward: F64) -> Text {
  if tip.finger == hand.thumb {
    return "M{palm - 24.0 * outward} {palm_top + 30.0}Q{tip.x} {palm_top + 10.0} {tip.x} {tip.y}"
  }

  knuckle = palm + (F64(tip.finger) - 3.5) * 20.0 * outward
  "M{knuckle} {palm_top + 6.0}Q{tip.x} {tip.y + 24.0} {tip.x} {tip.y}"
}
