import ./brute_force { every_route, links_on, open }
import ./tracks { find_blockages }

fn route_through(steps: [Step]) -> List<Edition> { easiest(steps, find_blockages(steps)) }

fn price(steps: [Step], route: [Edition]) -> (Int, Int) {
  links = links_on(steps, route)
  (links.count(link => not link.is_open), links.sum(link => Int(link.effort)))
}

expect route_through([]) == [:a]
expect route_through([open("aa ab ba bb")]) == [:a, :a]

test "it changes track early, if that's the last chance" {
  steps = [open("aa"), open("aa ab"), open("aa bb"), open("bb")]
  expect route_through(steps) == [:a, :a, :b, :b, :b]
}

test "no route is better" (steps: [Step; 6]) {
  best = every_route(7).map(route => price(steps, route)).min()
  expect price(steps, route_through(steps)) == best
}

test "it takes a wanted track at any effort, but not by a closed link" {
  var wanted = Map<Int, Edition>()
  wanted[0] = :b
  wanted[2] = :b
  expect easiest([open("aa ba"), open("aa ab")], [], wanted) == [:b, :a, :b]
  expect easiest([open("aa ba"), open("aa")], [], wanted) == [:b, :a, :a]
}

test "no route is better, when some tracks are wanted" (steps: [Step; 6], tracks: [Edition?; 7]) {
  var wanted = Map<Int, Edition>()
  for at, track in tracks {
    if track is some(edition) { wanted[at] = edition }
  }

  best = every_route(7).map(route => price_with(wanted, steps, route)).min()
  expect price_with(wanted, steps, easiest(steps, find_blockages(steps), wanted)) == best
}

fn price_with(wanted: Map<Int, Edition>, steps: [Step], route: [Edition]) -> (Int, Int, Int) {
  (closed, effort) = price(steps, route)
  (closed, wanted.count((at, track) => route[at] != track), effort)
}

test "of the best routes, it takes A at the last note where they differ" (drawn: [Step; 6]) {
  steps = drawn.map(step => Step {
    a_to_a: with_small_effort(step.a_to_a),
    a_to_b: with_small_effort(step.a_to_b),
    b_to_a: with_small_effort(step.b_to_a),
    b_to_b: with_small_effort(step.b_to_b),
  })

  best = every_route(7).min_by(route => (price(steps, route), route.reversed().map(it => Int(it))))
  expect best == route_through(steps)
}

fn with_small_effort(link: Link) -> Link { Link { ..link, effort: link.effort % 2 } }
