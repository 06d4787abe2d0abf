// The piano's keys, as things to reach for.

// A key's MIDI number. Middle C is 60.
pub type Key = Int where 0 <= it <= 127

pub fn is_on_piano(key: Key) -> Bool { 21 <= key <= 108 }

// How far along the keyboard a key's middle is, in halves of a white key. A hand feels this and not
// semitones: E to F is as far as C to D.
pub fn position(key: Key) -> Int {
  semitone = key % 12
  key / 12 * 14 + semitone + (if semitone >= 5 { 1 } else { 0 })
}

pub fn is_black(key: Key) -> Bool {
  claim result == (key % 12 is 1 | 3 | 6 | 8 | 10)

  position(key) % 2 == 1
}

// The distance from one key up to another, counted a key at a time. Two white keys that touch are a
// whole key apart, and a black key is half a key from each of its neighbours.
pub spec fn half_keys_up(low: Int, high: Int) -> Int {
  decreases high - low

  if high <= low { return 0 }
  is_from_b_or_e = high % 12 is 0 | 5
  half_keys_up(low, high - 1) + (if is_from_b_or_e { 2 } else { 1 })
}

pub proof fn positions_measure_the_keyboard(low: Key, high: Key) {
  require low <= high
  claim position(high) - position(low) == half_keys_up(low, high)
}

// A distance in words, such as "2½ keys".
pub fn distance_text(half_keys: Int) -> Text {
  match half_keys {
    1 => "½ key"
    2 => "1 key"
    else => if half_keys % 2 == 1 { "{half_keys / 2}½ keys" } else { "{half_keys / 2} keys" }
  }
}

const names: List<Text> = ["C", "C♯", "D", "E♭", "E", "F", "F♯", "G", "A♭", "A", "B♭", "B"]

// Two keys that are this far apart, such as "C–G". A prime marks the next octave.
pub fn example_of(half_keys: Int) -> Text {
  for low in [0, 2] {
    for high in low + 1..24 {
      if position(high) - position(low) != half_keys { continue }
      return "{names[low]}–{names[high % 12]}" + (if high < 12 { "" } else { "′" })
    }
  }

  ""
}

expect [0, 4, 5, 13, 14, 22].map(example_of) == ["", "C–E", "D–F♯", "D–C♯′", "C–C′", "C–G′"]
expect position(65) - position(64) == position(62) - position(60)
expect position(72) - position(60) == 14
expect [0, 1, 2, 3, 8].map(distance_text) == ["0 keys", "½ key", "1 key", "1½ keys", "4 keys"]
