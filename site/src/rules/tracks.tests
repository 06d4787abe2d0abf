import ./brute_force { fewest_closed_links, open }

expect find_blockages([]) == []
expect find_blockages([open("aa"), open("aa ab bb"), open("bb")]) == []

test "a blockage runs from where one track is forced to where the other is" {
  steps = [open("aa bb"), open("aa"), open("aa bb"), open("bb"), open("aa bb")]
  expect find_blockages(steps) == [Blockage { first: 1, last: 4 }]
}

test "blockages that overlap are both found" {
  steps = [open("aa"), open("bb"), open("aa")]
  expect find_blockages(steps) == [Blockage { first: 0, last: 2 }, Blockage { first: 1, last: 3 }]
}

test "the blockages are those that trying every route finds" (steps: [Step; 6]) {
  var expected = List<Blockage>()
  for last in 1..=6 {
    for first in 0..last {
      is_least = fewest_closed_links(steps[first + 1..last]) == 0
        and fewest_closed_links(steps[first..last - 1]) == 0
      if is_least and fewest_closed_links(steps[first..last]) > 0 {
        expected.push(Blockage { first, last })
      }
    }
  }

  expect find_blockages(steps) == expected
}
