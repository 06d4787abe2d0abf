// Chooses a track for every note.
import ./tracks {
  Blockage, Edition, Link, Step, can_arrive, is_blockage, is_passable, is_step_blocked,
}

// Each count outweighs any amount of those after it. A stray is a note that's off its wanted track.
data Cost { closed_links: Int = 0, strays: Int = 0, effort: Int = 0 }
Cost is Ordered

fn Cost.plus(self, link: Link, is_stray: Bool) -> Cost {
  Cost {
    closed_links: @closed_links + (if link.is_open { 0 } else { 1 }),
    strays: @strays + (if is_stray { 1 } else { 0 }),
    effort: @effort + link.effort,
  }
}

// The best way to a note on one track, which comes from this track at the note before.
data Way { from: Edition, cost: Cost }
data Ways { on_a: Way?, on_b: Way? }

fn Ways.on(self, track: Edition) -> Way? {
  if track == :a { @on_a } else { @on_b }
}

// A route takes a closed link only where a blockage says so.
pub spec fn is_honest(steps: [Step], blockages: [Blockage], route: [Edition]) -> Bool {
  route.size <= steps.size + 1
    and (every at in 0..route.size - 1 {
      steps[at].link(route[at], route[at + 1]).is_open or is_step_blocked(blockages, at)
    })
}

// Any way to this track after step `at` carries on from another, by an open link or a blocked step.
spec fn carries_on(
  steps: [Step],
  blockages: [Blockage],
  ways: [Ways],
  at: Int,
  to: Edition,
) -> Bool {
  if not (0 <= at < min(steps.size, ways.size - 1)) { return false }
  way = ways[at + 1].on(to) else return true
  ways[at].on(way.from) is not none
    and (steps[at].link(way.from, to).is_open or is_step_blocked(blockages, at))
}

// No way to this note has been open for longer than the one on this track.
spec fn is_longest_open(steps: [Step], note: Int, track: Edition) -> Bool {
  every first in 0..=note {
    if is_passable(steps, first, note) { can_arrive(steps, first, note, track) }
  }
}

// The route with the fewest closed links, then the fewest notes off the track that's `wanted` for
// them, and then the least effort. A tie goes to edition A.
pub fn easiest(
  steps: [Step],
  blockages: [Blockage],
  wanted: Map<Int, Edition> = Map(),
) -> List<Edition> {
  proved require every last in 0..=steps.size {
    every first in 0..last {
      if is_blockage(steps, first, last) { blockages.has(Blockage { first, last }) }
    }
  }

  claim result.size == steps.size + 1
  claim is_honest(steps, blockages, result)

  var ways: List<Ways> = [Ways { on_a: start(:a, wanted.get(0)), on_b: start(:b, wanted.get(0)) }]
  for at, step in steps {
    invariant every earlier in 0..at {
      every to: Edition { carries_on(steps, blockages, ways, earlier, to) }
    }

    invariant if is_longest_open(steps, at, :a) { ways[at].on_a is not none }
    invariant if is_longest_open(steps, at, :b) { ways[at].on_b is not none }

    proof one_is_longest_open(steps, at)
    may_force = is_step_blocked(blockages, at)
    if not may_force {
      proof stays_passable(steps, at)
    }

    wanted_next = wanted.get(at + 1)
    ways.push(Ways {
      on_a: extend(ways[at], step, :a, wanted_next, may_force),
      on_b: extend(ways[at], step, :b, wanted_next, may_force),
    })
  }

  // The track that has been open for longest always has a way.
  proof one_is_longest_open(steps, steps.size)

  last = ways[steps.size]
  var route = List.filled(
    steps.size + 1,
    if is_no_dearer(last.on_a, last.on_b) { Edition.a } else { Edition.b },
  )
  for at in reverse 0..steps.size {
    invariant route.size == steps.size + 1 and ways[at].on(route[at]) is not none

    // The route is read backward, and is honest as far as it has been read.
    invariant every later in at..steps.size {
      steps[later].link(route[later], route[later + 1]).is_open or is_step_blocked(blockages, later)
    }

    // The claims would hold without this step, but only because giving up would be a panic.
    prove ways[at + 1].on(route[at + 1]) is not none
    way = ways[at + 1].on(route[at + 1]) else panic("the step above proves that there's a way")
    route[at] = way.from
  }

  route
}

fn start(track: Edition, wanted: Edition?) -> Way {
  Way { from: track, cost: Cost { strays: if wanted == track.other { 1 } else { 0 } } }
}

// The best way to track `to` at the next note.
fn extend(ways: Ways, step: Step, to: Edition, wanted: Edition?, may_force: Bool) -> Way? {
  is_stray = wanted == to.other
  from_a = follow(ways, :a, step.link(:a, to), is_stray, may_force)
  from_b = follow(ways, :b, step.link(:b, to), is_stray, may_force)
  if is_no_dearer(from_a, from_b) { from_a } else { from_b }
}

fn follow(ways: Ways, from: Edition, link: Link, is_stray: Bool, may_force: Bool) -> Way? {
  so_far = try ways.on(from)
  if not link.is_open and not may_force { return none }
  Way { from, cost: so_far.cost.plus(link, is_stray) }
}

fn is_no_dearer(first: Way?, second: Way?) -> Bool {
  first is some(one) and not (second is some(other) and other.cost < one.cost)
}

proof fn arrives_from_later(steps: [Step], note: Int) {
  claim every track: Edition {
    every first: Int {
      every later: Int {
        if first <= later and can_arrive(steps, first, note, track) {
          can_arrive(steps, later, note, track)
        }
      }
    }
  }

  if note > 0 { arrives_from_later(steps, note - 1) }
}

proof fn one_is_longest_open(steps: [Step], note: Int) {
  claim is_longest_open(steps, note, :a) or is_longest_open(steps, note, :b)
}

// Whatever was passable still is one step later, unless a blockage ends there.
proof fn stays_passable(steps: [Step], at: Int) {
  require 0 <= at < steps.size
  require every first in 0..=at { not is_blockage(steps, first, at + 1) }
  claim every first in 0..=at {
    if is_passable(steps, first, at) { is_passable(steps, first, at + 1) }
  }

  arrives_from_later(steps, at)

  // By induction backward: the first start that stopped being passable would begin a blockage.
  prove every back in 0..=at {
    every first in at - back..=at {
      if is_passable(steps, first, at) { is_passable(steps, first, at + 1) }
    }
  }
}
