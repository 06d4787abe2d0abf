// Phrases that are connected, so that following one can affect another.
import ../lesson/examples
import ../lesson/likeness { repeats_in }
import ../lesson/passage { Passage }
import ../samples { child, repeating_passages }
import ./model { least_breaking, repeated_notes }
import ./plan { combine }

// The hand doesn't lift between these phrases.
fn in_one_breath(phrases: [(Str, Str, Str)]) -> Passage {
  var passage = Passage {
    hand: child,
    phrases: phrases.map(((tune, a, b)) => examples.phrase(tune, a, b)),
  }

  passage.change_notes((at, note) => note.is_connected = at > 0)
  passage
}

fn fingers_of(passage: Passage) -> List<Finger> {
  combine(passage.hand, passage.notes(), repeats_in(passage)).choices.map(choice => choice.finger)
}

fn fingers_afresh(passage: Passage) -> List<Finger> {
  combine(passage.hand, passage.notes()).choices.map(choice => choice.finger)
}

test "picking a repeat doesn't pull its original along, though that would save a join" {
  var passage = in_one_breath([("C4 D E", "123", "234"), ("C4 D E", "123", "234")])
  expect fingers_of(passage) == [1, 2, 3, 1, 2, 3]
  passage.phrases[1].pick(:edition(:b))
  expect fingers_afresh(passage) == [2, 3, 4, 2, 3, 4]
  expect fingers_of(passage) == [1, 2, 3, 2, 3, 4]
}

test "an original that can't reach its repeat's pin changes at as few notes as it can" {
  var passage = in_one_breath([("C4 D E D", "1232", "2343"), ("C4 D E D", "1232", "2343")])
  expect fingers_of(passage) == [1, 2, 3, 2, 1, 2, 3, 2]
  passage.set_pin(4, :edition(:b))
  expect fingers_of(passage) == [1, 2, 4, 3, 2, 3, 4, 3]
}

test "a repeat differs sooner than put a step out of reach" {
  var passage =
    in_one_breath([("C4 D E", "234", "345"), ("C4 D E", "234", "345"), ("F4", "5", "5")])
  passage.phrases[0].pick(:edition(:b))
  expect fingers_of(passage) == [3, 4, 5, 2, 3, 4, 5]
}

test "a phrase gives way to the repeat after it, even if it has a repeat of its own later" {
  opening = ("C4 D E", "123", "234")
  answer = ("F4 E D", "432", "543")
  var passage = in_one_breath([opening, answer, opening, answer])
  passage.set_connected(3, false)
  passage.phrases[0].pick(:edition(:b))
  expect fingers_afresh(passage) == [2, 3, 4, 4, 3, 2, 1, 2, 3, 4, 3, 2]
  expect fingers_of(passage) == [2, 3, 4, 5, 4, 3, 2, 3, 4, 5, 4, 3]
}

fn count_differences(places: [Int], one: [Finger], other: [Finger]) -> Int {
  places.count(at => one[at] != other[at])
}

test "no fingering has fewer breaks, or with these originals, repeats that differ less" (
  seed: u64,
) {
  for passage in repeating_passages(seed) {
    (chosen, pairs) = (fingers_of(passage), repeated_notes(passage))
    rivals = least_breaking(passage.hand, passage.notes())
    expect rivals.has(chosen)
    differences = rivals
      .filter(rival => pairs.all(((original, _)) => rival[original] == chosen[original]))
      .map(rival => pairs.count(((original, repeat)) => rival[original] != rival[repeat]))
    expect differences.min()
      == pairs.count(((original, repeat)) => chosen[original] != chosen[repeat])
  }
}

fn unpinned_from(passage: Passage, first: Int) -> Passage {
  var unpinned = copy passage
  unpinned.change_notes((at, note) => if at >= first { note.pin = :free })
  unpinned
}

test "pins from its first repeat on move an original no more than the reach demands" (seed: u64) {
  for passage in repeating_passages(seed) {
    chosen = fingers_of(passage)
    var rivals = least_breaking(passage.hand, passage.notes()), settled = List<Int>()
    for repeat in repeats_in(passage) {
      if settled.has(repeat.original) { continue }
      unpinned = unpinned_from(passage, repeat.first)

      // No repeat follows before the first, so its original is fingered as any phrase would be.
      ideal = if settled.is_empty() { fingers_afresh(unpinned) } else { fingers_of(unpinned) }
      places = List.filled_by(repeat.size, i => repeat.original + i)
      if count_differences(settled, chosen, ideal) == 0 {
        expect rivals.map(rival => count_differences(places, rival, ideal)).min()
          == count_differences(places, chosen, ideal)
      }

      rivals.retain(rival => count_differences(places, rival, chosen) == 0)
      settled.append(places)
    }
  }
}

test "where the hand lifts around every repeat, no other phrase changes" (seed: u64) {
  for drawn in repeating_passages(seed) {
    var passage = copy drawn
    for repeat in repeats_in(drawn) {
      passage.set_connected(repeat.first, false)
      passage.set_connected(repeat.first + repeat.size, false)
    }

    (chosen, afresh, pairs) =
      (fingers_of(passage), fingers_afresh(passage), repeated_notes(passage))
    for at, finger in chosen {
      expect finger == afresh[at] or pairs.any(((_, repeat)) => repeat == at)
    }
  }
}
