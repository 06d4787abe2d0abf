// Works out what the teacher could do about a blockage.
import ./blame { pins_to_blame }
import ./compare { marks_in }
import ./hand { Finger, Hand }
import ./implied { with_implied_fingers }
import ./links { blockages_in }
import ./note { Choice, Note }
import ./plan { combine }
import ./repeats { Repeat }
import ./steps { move_between }
import ./tracks { Blockage }
import ./unfilled { without_implied_fingers }

pub type Remedy = unpin(notes: List<Int>) | own(note: Int, finger: Finger) | lift(notes: List<Int>)

// The notes as they'd be once the passage had taken the remedy.
fn Remedy.tried_on(self, hand: Hand, notes: [Note]) -> List<Note> {
  var tried: List<Note> = copy notes
  match self {
    :unpin(places) => for at in places { tried[at].set_pin(:free) }
    :own(at, finger) => tried[at].set_pin(:own(finger))
    :lift(places) => {
      for at in places { tried[at].is_connected = false }
      tried = with_implied_fingers(hand, tried.map(without_implied_fingers))
    }
  }

  tried
}

// The note in a blockage that the combined fingering can't get to.
pub fn breaking_note(hand: Hand, notes: [Note], choices: [Choice], blockage: Blockage) -> Int {
  for at in blockage.first + 1..=blockage.last {
    move = move_between(hand, notes[at - 1], choices[at - 1].finger, notes[at], choices[at].finger)
    if not move.is_playable { return at }
  }

  panic("blockages_are_deserved proves that a blockage has a break")
}

// What a remedy is tried against. `others` has the passage's other blockages, which may stay.
type Trial { hand: Hand, notes: [Note], repeats: [Repeat], others: List<Blockage> }

// Each of these clears the blockage, and makes no new one.
pub fn remedies_for(
  hand: Hand,
  notes: [Note],
  repeats: [Repeat],
  blockage: Blockage,
) -> List<Remedy> {
  others = blockages_in(hand, notes).filter(other => other != blockage)
  trial = Trial { hand, notes, repeats, others }
  at = breaking_note(hand, notes, combine(hand, notes, repeats).choices, blockage)
  found: List<Remedy?> = [trial.unpinning(blockage), trial.best_own_finger(at), trial.lifting(at)]
  found.filter_map(remedy => remedy)
}

// A blockage that's there after the remedy, and isn't one of the others.
fn Trial.left_by(self, remedy: Remedy) -> Blockage? {
  blockages_in(@hand, remedy.tried_on(@hand, @notes)).first_where(left => not @others.has(left))
}

fn Trial.unpinning(self, blockage: Blockage) -> Remedy? {
  enough = try @pins_in_the_way(blockage)

  // A pin that was freed early on may be able to stay, now that later ones are free.
  var freed = enough.sorted()
  for at in enough {
    fewer = freed.filter(other => other != at)
    if @left_by(:unpin(copy fewer)) is none { freed = fewer }
  }

  :unpin(freed)
}

// Freeing a note may only move the blockage along to the next pin, so this follows it.
fn Trial.pins_in_the_way(self, blockage: Blockage) -> List<Int>? {
  var freed = List<Int>(), current = blockage
  loop {
    blamed = pins_to_blame(@hand, Remedy.unpin(copy freed).tried_on(@hand, @notes), current)
    if blamed.is_empty() { return none }
    for at in blamed {
      tried = (copy freed) + [at]
      if @left_by(:unpin(copy tried)) is none { return tried }
    }

    freed.extend(blamed)
    current = @left_by(:unpin(copy freed)) else return freed
  }
}

fn Trial.best_own_finger(self, at: Int) -> Remedy? {
  var helpful = List<Remedy>()
  for place in [at, at - 1] {
    for finger in 1..=5 {
      if @notes[place].a == finger or @notes[place].b == finger { continue }
      remedy: Remedy = :own(place, finger)
      if @left_by(remedy) is none { helpful.push(remedy) }
    }
  }

  helpful.min_by(remedy => @count_marks_after(remedy))
}

fn Trial.count_marks_after(self, remedy: Remedy) -> Int {
  tried = remedy.tried_on(@hand, @notes)
  choices = combine(@hand, tried, @repeats).choices
  marks_in(@hand, tried, choices.map(choice => some(choice.finger))).size
}

// A lift can change the implied fingers around it, and so block another run. That gets a lift too.
// Each is at a step that was still connected, so this ends.
fn Trial.lifting(self, first: Int) -> Remedy {
  var lifts: List<Int> = [first]
  loop {
    remedy: Remedy = :lift(lifts.sorted())
    left = @left_by(remedy) else return remedy
    tried = remedy.tried_on(@hand, @notes)
    lifts.push(breaking_note(@hand, tried, combine(@hand, tried, @repeats).choices, left))
  }
}
