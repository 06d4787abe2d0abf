// Chooses a track for every note.
import ./tracks { Blockage, Edition, Link, Step, can_arrive, is_blockage, is_passable }

// Each count outweighs any amount of those after it. A stray is a note that's off its wanted track.
data Cost { closed_links: Int = 0, strays: Int = 0, effort: Int = 0 }
Cost is Ordered

fn Cost.plus(self, link: Link) -> Cost {
  Cost {
    closed_links: @closed_links + (if link.is_open { 0 } else { 1 }),
    strays: @strays,
    effort: @effort + link.effort,
  }
}

data Route { tracks: List<Edition>, cost: Cost = Cost {} }

pub fn is_marked(blockages: [Blockage], step: Int) -> Bool {
  // A step is marked if both of its notes are in one run.
  claim result == (any run in blockages { run.first <= step and step + 1 <= run.last })

  blockages.any(blockage => blockage.has_step(step))
}

// A route takes a closed link only where a blockage says so.
pub spec fn is_honest(steps: [Step], blockages: [Blockage], route: [Edition]) -> Bool {
  route.size <= steps.size + 1
    and (every at in 0..route.size - 1 {
      steps[at].link(route[at], route[at + 1]).is_open or is_marked(blockages, at)
    })
}

spec fn leads_to(
  steps: [Step],
  blockages: [Blockage],
  best: Route?,
  note: Int,
  track: Edition,
) -> Bool {
  route = best else return true
  route.tracks.size == note + 1
    and route.tracks.last() == track
    and is_honest(steps, blockages, route.tracks)
}

// No way to this note has been open for longer than the one on this track.
spec fn is_longest_open(steps: [Step], note: Int, track: Edition) -> Bool {
  every first in 0..=note {
    if is_passable(steps, first, note) { can_arrive(steps, first, note, track) }
  }
}

// The route with the fewest closed links, then the fewest notes off the track that's `wanted` for
// them, and then the least effort. A tie goes to edition A.
pub fn easiest(
  steps: [Step],
  blockages: [Blockage],
  wanted: Map<Int, Edition> = Map(),
) -> List<Edition> {
  proved require every last in 0..=steps.size {
    every first in 0..last {
      if is_blockage(steps, first, last) { blockages.has(Blockage { first, last }) }
    }
  }

  claim result.size == steps.size + 1
  claim is_honest(steps, blockages, result)

  var on_a: Route? = Route { tracks: [:a] }
  var on_b: Route? = Route { tracks: [:b] }
  count_stray(edit on_a, edit on_b, wanted.get(0))
  for at, step in steps {
    invariant leads_to(steps, blockages, on_a, at, :a) and leads_to(steps, blockages, on_b, at, :b)
    invariant if is_longest_open(steps, at, :a) { on_a is not none }
    invariant if is_longest_open(steps, at, :b) { on_b is not none }

    proof one_is_longest_open(steps, at)
    may_force = is_marked(blockages, at)
    if not may_force {
      proof stays_passable(steps, at)
    }

    (on_a, on_b) =
      (extend(on_a, on_b, step, :a, may_force), extend(on_a, on_b, step, :b, may_force))
    count_stray(edit on_a, edit on_b, wanted.get(at + 1))
  }

  // The track that has been open for longest always has a route.
  proof one_is_longest_open(steps, steps.size)

  // The claims would hold without this step, but only because giving up would be a panic.
  prove on_a is not none or on_b is not none
  best = cheaper(on_a, on_b) else panic("the step above proves that there's a route")
  best.tracks
}

// The best route to track `to` at the next note.
fn extend(on_a: Route?, on_b: Route?, step: Step, to: Edition, may_force: Bool) -> Route? {
  cheaper(
    follow(on_a, step.link(:a, to), to, may_force),
    follow(on_b, step.link(:b, to), to, may_force),
  )
}

fn follow(so_far: Route?, link: Link, to: Edition, may_force: Bool) -> Route? {
  route = try so_far
  if not link.is_open and not may_force { return none }
  Route { tracks: (copy route.tracks) + [to], cost: route.cost.plus(link) }
}

// Of the two routes to a note, the one that isn't on its wanted track has strayed once more.
fn count_stray(edit on_a: Route?, edit on_b: Route?, wanted: Edition?) {
  if wanted == :b and edit on_a is some(route) { route.cost.strays += 1 }
  if wanted == :a and edit on_b is some(route) { route.cost.strays += 1 }
}

fn cheaper(take first: Route?, take second: Route?) -> Route? {
  is_first = first is some(one) and not (second is some(other) and other.cost < one.cost)
  if is_first { first } else { second }
}

proof fn arrives_from_later(steps: [Step], note: Int) {
  claim every track: Edition {
    every first: Int {
      every later: Int {
        if first <= later and can_arrive(steps, first, note, track) {
          can_arrive(steps, later, note, track)
        }
      }
    }
  }

  if note > 0 { arrives_from_later(steps, note - 1) }
}

proof fn one_is_longest_open(steps: [Step], note: Int) {
  claim is_longest_open(steps, note, :a) or is_longest_open(steps, note, :b)
}

// Whatever was passable still is one step later, unless a blockage ends there.
proof fn stays_passable(steps: [Step], at: Int) {
  require 0 <= at < steps.size
  require every first in 0..=at { not is_blockage(steps, first, at + 1) }
  claim every first in 0..=at {
    if is_passable(steps, first, at) { is_passable(steps, first, at + 1) }
  }

  arrives_from_later(steps, at)

  // By induction backward: the first start that stopped being passable would begin a blockage.
  prove every back in 0..=at {
    every first in at - back..=at {
      if is_passable(steps, first, at) { is_passable(steps, first, at + 1) }
    }
  }
}
