// The signs for what's hard to play, and for what's implied. Each has its own shape, so none
// depends on color.
import ../rules/compare { Mark }

pub view MarkSign(mark: Mark, x: F64, y: F64) {
  <g class="mark {mark.name}" transform="translate({x} {y})">
    match mark {
      :beyond => {
        <circle r="7.5"/>
        <path d="M-3-3l6 6M3-3l-6 6"/>
      }
      :stretch => {
        <rect x="-8.5" y="-6" width="17" height="12" rx="6"/>
        <path d="M-5.5 0H5.5M-3-2.5L-5.5 0l2.5 2.5M3-2.5L5.5 0L3 2.5"/>
      }
      :crossing => {
        <circle r="7.5"/>
        <path d="M-4.2-2C-4 4.5 3 4.5 3-2.5M0.6-0.8L3-3L5-0.5"/>
      }
      :black_key => <rect x="-3.5" y="-7" width="7" height="14" rx="1.5"/>
    }
  </g>
}

pub view MarkIcon(mark: Mark) {
  <svg class="mark-icon" viewBox="-11 -9 22 18" aria-hidden="true">
    <MarkSign mark={mark} x={0.0} y={0.0}/>
  </svg>
}

// The dotted line under an implied finger, whose number stands at this point.
pub view ImpliedSign(x: F64, y: F64, ...line) {
  <line class="dots" x1={x - 5.4} x2={x + 5.5} y1={y + 3.5} y2={y + 3.5} .../>
}

pub view ImpliedIcon() {
  <svg class="mark-icon implied-icon" viewBox="-11 -12 22 18" aria-hidden="true">
    <text>"3"</text>
    <ImpliedSign x={0.0} y={0.0}/>
  </svg>
}
