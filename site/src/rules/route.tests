import ./brute_force { every_route, links_on, open }
import ./tracks { find_blockages }

fn route_through(steps: [Step]) -> List<Edition> { easiest(steps, find_blockages(steps)) }

fn price(steps: [Step], route: [Edition]) -> (Int, Int) {
  links = links_on(steps, route)
  (links.count(link => not link.is_open), links.sum(link => Int(link.effort)))
}

expect route_through([]) == [:a]
expect route_through([open("aa ab ba bb")]) == [:a, :a]

test "it changes track early, if that's the last chance" {
  steps = [open("aa"), open("aa ab"), open("aa bb"), open("bb")]
  expect route_through(steps) == [:a, :a, :b, :b, :b]
}

test "no route is better" (steps: [Step; 6]) {
  best = every_route(7).map(route => price(steps, route)).min()
  expect price(steps, route_through(steps)) == best
}
