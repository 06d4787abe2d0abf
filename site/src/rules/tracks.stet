// Two editions run through a passage like two railway tracks. This finds where both are blocked.
import json { Json }

// It knows nothing of fingers. Notes are numbered from 0, and step i leads from note i to the next.

pub table Edition | letter: Str | other: Edition {
  a               | "A"         | :b
  b               | "B"         | :a
}

pub Edition is Json

pub data Link { is_open: Bool, effort: u32 }

// The four ways from one note to the next.
pub data Step { a_to_a: Link, a_to_b: Link, b_to_a: Link, b_to_b: Link }

pub fn Step.link(self, from: Edition, to: Edition) -> Link {
  match (from, to) {
    (:a, :a) => @a_to_a
    (:a, :b) => @a_to_b
    (:b, :a) => @b_to_a
    (:b, :b) => @b_to_b
  }
}

// The notes from `first` to `last`, both included.
pub data Blockage { first: Int, last: Int }

pub fn Blockage.has_note(self, note: Int) -> Bool { @first <= note <= @last }
pub fn Blockage.has_step(self, step: Int) -> Bool { @first <= step < @last }

pub fn Blockage.has_run(self, run: Blockage) -> Bool {
  claim if run.first <= run.last {
    result == (every note in run.first..=run.last { @first <= note <= @last })
  }

  @first <= run.first and run.last <= @last
}

pub fn is_step_blocked(blockages: [Blockage], step: Int) -> Bool {
  // A step is blocked if both of its notes are in one run.
  claim result == (any run in blockages { run.first <= step and step + 1 <= run.last })

  blockages.any(blockage => blockage.has_step(step))
}

// Whether open links lead from note `first`, on either track, to this track at note `last`.
pub spec fn can_arrive(steps: [Step], first: Int, last: Int, track: Edition) -> Bool {
  decreases last

  if last <= first { return true }
  if last <= 0 or last > steps.size { return false }
  (steps[last - 1].link(:a, track).is_open and can_arrive(steps, first, last - 1, :a))
    or (steps[last - 1].link(:b, track).is_open and can_arrive(steps, first, last - 1, :b))
}

pub spec fn is_passable(steps: [Step], first: Int, last: Int) -> Bool {
  can_arrive(steps, first, last, :a) or can_arrive(steps, first, last, :b)
}

// There's no way through these notes, and there would be without the one at either end.
pub spec fn is_blockage(steps: [Step], first: Int, last: Int) -> Bool {
  0 <= first < last <= steps.size
    and not is_passable(steps, first, last)
    and is_passable(steps, first + 1, last)
    and is_passable(steps, first, last - 1)
}

pub fn find_blockages(steps: [Step]) -> List<Blockage> {
  claim every found in result { is_blockage(steps, found.first, found.last) }
  claim every last in 0..=steps.size {
    every first in 0..last {
      if is_blockage(steps, first, last) { result.has(Blockage { first, last }) }
    }
  }

  // For each track, this is the earliest note from which open links lead to it here.
  var a_since = 0, b_since = 0
  var blockages = List<Blockage>()
  for at, step in steps {
    invariant 0 <= a_since <= at and 0 <= b_since <= at
    invariant every first in 0..=at { can_arrive(steps, first, at, :a) == (first >= a_since) }
    invariant every first in 0..=at { can_arrive(steps, first, at, :b) == (first >= b_since) }

    was_since = min(a_since, b_since)
    (a_since, b_since) = (
      step.open_since(:a, a_since, b_since) else at + 1,
      step.open_since(:b, a_since, b_since) else at + 1,
    )
    since = min(a_since, b_since)
    if since > was_since { blockages.push(Blockage { first: since - 1, last: at + 1 }) }
  }

  blockages
}

fn Step.open_since(self, to: Edition, a_since: Int, b_since: Int) -> Int? {
  match (@link(:a, to).is_open, @link(:b, to).is_open) {
    (true, true) => min(a_since, b_since)
    (true, false) => a_since
    (false, true) => b_since
    (false, false) => none
  }
}
