// Places the keys of a keyboard, and a hand on them.
import ../music/keys { Key, position }
import ../rules/hand { Side }
import ../rules/moves { Touch, is_crossed }

pub const key_width = 30.0

const fewest_white_keys = 16

pub fn middle_of(key: Key) -> F64 { F64(position(key)) * key_width / 2.0 }

// The keys to draw, from one white key to another, with room on either side of those played.
pub fn keys_around(played: [Key]) -> List<Key> {
  (low, high) = (position(played.min() else 60), position(played.max() else 60))
  margin = max(4, fewest_white_keys - (high - low) / 2 - 1)
  (left, right) = ((low - margin).floor_div(2) * 2, (high + margin).ceil_div(2) * 2)
  List.filled_by(128, key => Key(key)).filter(key => left <= position(key) <= right)
}

// Where each fingertip is, from the thumb on. `held` is the note before, if the two are connected.
pub fn fingertips(side: Side, playing: Touch, held: Touch?) -> List<F64> {
  other = held else playing
  List.filled_by(5, at => {
    if other.key == playing.key or other.finger == playing.finger {
      return resting(side, playing, at + 1)
    }

    (inner, outer) = if playing.finger < other.finger { (playing, other) } else { (other, playing) }
    between(side, inner, outer, at + 1)
  })
}

// At rest there's a finger over each white key.
fn resting(side: Side, anchor: Touch, finger: Int) -> F64 {
  outward = if side == :right { key_width } else { -key_width }
  middle_of(anchor.key) + F64(finger - anchor.finger) * outward
}

fn between(side: Side, inner: Touch, outer: Touch, finger: Int) -> F64 {
  if finger == inner.finger { return middle_of(inner.key) }

  // In a crossing, the rest of the hand goes with the outer finger.
  if finger >= outer.finger or is_crossed(side, inner, outer) {
    return resting(side, outer, finger)
  }

  if finger < inner.finger { return resting(side, inner, finger) }
  share = F64(finger - inner.finger) / F64(outer.finger - inner.finger)
  middle_of(inner.key) + (middle_of(outer.key) - middle_of(inner.key)) * share
}
