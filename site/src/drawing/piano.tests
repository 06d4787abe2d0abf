// The fingertips, in white keys from middle C.
fn tips(side: Side, playing: (Key, hand.Finger), held: Touch?) -> List<F64> {
  placed = fingertips(side, Touch { key: playing.0, finger: playing.1 }, held)
  placed.map(x => (x - middle_of(60)) / key_width)
}

test "a hand rests, spreads and crosses" {
  expect tips(:right, (62, 2), none) == [0.0, 1.0, 2.0, 3.0, 4.0]
  expect tips(:left, (62, 2), none) == [2.0, 1.0, 0.0, -1.0, -2.0]
  expect tips(:right, (71, 5), Touch { key: 60, finger: 1 }) == [0.0, 1.5, 3.0, 4.5, 6.0]
  expect tips(:right, (65, 1), Touch { key: 64, finger: 3 }) == [3.0, 1.0, 2.0, 3.0, 4.0]
}

test "the keyboard has every key that's played, and ends in white ones" (played: List<Key>) {
  drawn = keys_around(played)
  expect played.all(key => drawn.has(key))
  expect not keys.is_black(drawn[0]) and not keys.is_black(drawn[drawn.size - 1])
}
