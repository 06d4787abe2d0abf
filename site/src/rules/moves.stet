// What it takes to go from one note to the next without lifting the hand.
import ../music/keys { Key, position }
import ./hand { Finger, Hand, Pair, Side, little_finger, pair_of, thumb }

// A finger on a key.
pub data Touch { key: Key, finger: Finger }

// The two short fingers have to pull the whole hand forward to play a black key.
pub fn Touch.is_awkward(self) -> Bool {
  keys.is_black(@key) and (@finger == thumb or @finger == little_finger)
}

pub table Move    | is_playable: Bool | effort: u8 {
  lift            | true              | 0
  easy            | true              | 0
  squeeze         | true              | 2
  stretch         | true              | 5
  thumb_under     | true              | 4
  over_thumb      | true              | 4
  too_wide        | false             | 10
  crosses_too_far | false             | 10
  same_finger     | false             | 10
  tangled         | false             | 20
}

// It's worth crossing over the thumb and back to keep it off a black key.
const awkward_key_effort = 12

pub fn effort_of(move: Move, from: Touch, to: Touch) -> u32 {
  var effort: u32 = move.effort

  // An awkward key is shared between the step to it and the step from it.
  if from.is_awkward() { effort += awkward_key_effort / 2 }
  if to.is_awkward() { effort += awkward_key_effort / 2 }
  effort
}

pub fn distance(from: Touch, to: Touch) -> Int {
  claim result == keys.half_keys_up(min(from.key, to.key), max(from.key, to.key))

  proof keys.positions_measure_the_keyboard(min(from.key, to.key), max(from.key, to.key))
  (position(to.key) - position(from.key)).abs()
}

// Whether the two fingers lie in the opposite order to the one that they have on the hand.
pub fn is_crossed(side: Side, from: Touch, to: Touch) -> Bool {
  if from.key == to.key or from.finger == to.finger { return false }
  goes_outward = (to.key > from.key) == (side == :right)
  goes_outward != (to.finger > from.finger)
}

// How far the pupil can reach with these two fingers, the way round that they lie.
pub fn limit(hand: Hand, from: Touch, to: Touch) -> Int? {
  (low, high) = (min(from.finger, to.finger), max(from.finger, to.finger))
  hand.reach.span(try pair_of(low, high, is_crossed(hand.side, from, to)))
}

// The rule of reach. Either the key is the same, or the teacher has measured these two fingers,
// this way round, as reaching at least this far.
pub spec fn is_in_reach(hand: Hand, from: Touch, to: Touch) -> Bool {
  (inner, outer) = if from.finger < to.finger { (from, to) } else { (to, from) }
  rise = position(outer.key) - position(inner.key)
  spread = if hand.side == :right { rise } else { -rise }
  from.key == to.key
    or (any pair: Pair {
      pair.low == inner.finger
        and pair.high == outer.finger
        and pair.is_crossed == (spread < 0)
        and -hand.reach.span(pair) <= spread <= hand.reach.span(pair)
    })
}

pub fn judge(hand: Hand, from: Touch, to: Touch) -> Move {
  claim result.is_playable == is_in_reach(hand, from, to)

  // No child is asked for more than the widest reach that was measured.
  claim if result.is_playable {
    any pair: Pair { distance(from, to) <= hand.reach.span(pair) }
  }

  // However wide the hand, one finger never connects two keys, and only the thumb crosses.
  claim if result.is_playable and from.key != to.key { from.finger != to.finger }
  claim if result.is_playable and is_crossed(hand.side, from, to) {
    min(from.finger, to.finger) == 1 and max(from.finger, to.finger) <= 4
  }

  // Every crossing that can be played is called one, and no other move is.
  claim (result is :thumb_under | :over_thumb)
    == (result.is_playable and is_crossed(hand.side, from, to))

  if from.key == to.key { return :easy }
  if from.finger == to.finger { return :same_finger }
  span = limit(hand, from, to) else return :tangled
  width = distance(from, to)
  if is_crossed(hand.side, from, to) {
    if width > span { return :crosses_too_far }
    return if to.finger == thumb { :thumb_under } else { :over_thumb }
  }

  // At rest, each finger lies over a white key of its own.
  resting = 2 * (to.finger - from.finger).abs()
  if width > span { return :too_wide }
  if width == span and width > resting { return :stretch }

  // Half a key from the limit counts too, unless it's only a black key that opens the hand.
  if width == span - 1 and width > resting + 1 { return :stretch }
  if width < resting - 1 { :squeeze } else { :easy }
}
