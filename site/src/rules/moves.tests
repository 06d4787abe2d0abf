import ../samples { child }
import ./hand { Preset }

// The child's hands spread 1–2 over three keys, and cross 1–3 over one and a half.
const left = Hand { ..child, side: :left }

fn on(key: Key, finger: Finger) -> Touch { Touch { key, finger } }

test "a spread is easy, then a stretch at the edge of the reach, and then too wide" {
  expect judge(child, on(60, 1), on(64, 2)) == :easy
  expect judge(child, on(62, 1), on(66, 2)) == :stretch
  expect judge(child, on(60, 1), on(65, 2)) == :stretch
  expect judge(child, on(60, 1), on(66, 2)) == :too_wide
}

test "a five-finger position is no stretch, even for a hand that reaches no further" {
  small = Hand { side: :right, reach: Preset.small.reach }
  expect judge(small, on(62, 2), on(67, 5)) == :easy
  expect judge(child, on(64, 2), on(66, 3)) == :easy
  expect judge(small, on(62, 2), on(64, 5)) == :squeeze
}

test "a crossing has a reach of its own" {
  expect judge(child, on(64, 3), on(65, 1)) == :thumb_under
  expect judge(child, on(65, 1), on(64, 3)) == :over_thumb
  expect judge(child, on(63, 3), on(65, 1)) == :thumb_under
  expect judge(child, on(64, 3), on(67, 1)) == :crosses_too_far
  expect judge(left, on(55, 1), on(57, 3)) == :over_thumb
}

test "one finger can't connect two keys, and only the thumb crosses" {
  expect judge(child, on(60, 2), on(62, 2)) == :same_finger
  expect judge(child, on(60, 4), on(62, 3)) == :tangled
  expect judge(child, on(60, 5), on(62, 1)) == :tangled
}

test "a repeated key can take any two fingers" (key: Key, first: Finger, second: Finger) {
  expect judge(child, on(key, first), on(key, second)) == :easy
}

test "the left hand mirrors the right, about D" (first: Finger, second: Finger) {
  for from in 55..70 {
    for to in 55..70 {
      mirrored = judge(left, on(124 - from, first), on(124 - to, second))
      expect judge(child, on(from, first), on(to, second)) == mirrored
    }
  }
}

test "a black key is awkward for the thumb and the little finger" {
  expect [1, 2, 3, 4, 5].filter(finger => on(66, finger).is_awkward()) == [1, 5]
  expect not on(65, 1).is_awkward()
}
