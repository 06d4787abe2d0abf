// Phrases that are connected, so that following one can affect another.
import ../lesson/examples
import ../lesson/likeness { repeats_in }
import ../lesson/sheet { Sheet }
import ../samples { child, repeating_passages }
import ./model { least_breaking, repeated_notes }
import ./plan { combine }

// The hand doesn't lift between these phrases.
fn in_one_breath(phrases: [(Str, Str, Str)]) -> Sheet {
  var sheet = Sheet {
    hand: child,
    phrases: phrases.map(((tune, a, b)) => examples.phrase(tune, a, b)),
  }

  sheet.change_notes((at, note) => note.is_connected = at > 0)
  sheet
}

fn fingers_of(sheet: Sheet) -> List<Finger> {
  combine(sheet.hand, sheet.notes(), repeats_in(sheet)).choices.map(choice => choice.finger)
}

fn fingers_afresh(sheet: Sheet) -> List<Finger> {
  combine(sheet.hand, sheet.notes()).choices.map(choice => choice.finger)
}

test "picking a repeat doesn't pull its original along, though that would save a join" {
  var sheet = in_one_breath([("C4 D E", "123", "234"), ("C4 D E", "123", "234")])
  expect fingers_of(sheet) == [1, 2, 3, 1, 2, 3]
  sheet.phrases[1].pick(:edition(:b))
  expect fingers_afresh(sheet) == [2, 3, 4, 2, 3, 4]
  expect fingers_of(sheet) == [1, 2, 3, 2, 3, 4]
}

test "an original that can't reach its repeat's pin changes at as few notes as it can" {
  var sheet = in_one_breath([("C4 D E D", "1232", "2343"), ("C4 D E D", "1232", "2343")])
  expect fingers_of(sheet) == [1, 2, 3, 2, 1, 2, 3, 2]
  sheet.set_pin(4, :edition(:b))
  expect fingers_of(sheet) == [1, 2, 4, 3, 2, 3, 4, 3]
}

test "a repeat differs sooner than put a step out of reach" {
  var sheet = in_one_breath([("C4 D E", "234", "345"), ("C4 D E", "234", "345"), ("F4", "5", "5")])
  sheet.phrases[0].pick(:edition(:b))
  expect fingers_of(sheet) == [3, 4, 5, 2, 3, 4, 5]
}

test "a phrase gives way to the repeat after it, even if it has a repeat of its own later" {
  opening = ("C4 D E", "123", "234")
  answer = ("F4 E D", "432", "543")
  var sheet = in_one_breath([opening, answer, opening, answer])
  sheet.set_connected(3, false)
  sheet.phrases[0].pick(:edition(:b))
  expect fingers_afresh(sheet) == [2, 3, 4, 4, 3, 2, 1, 2, 3, 4, 3, 2]
  expect fingers_of(sheet) == [2, 3, 4, 5, 4, 3, 2, 3, 4, 5, 4, 3]
}

fn count_differences(places: [Int], one: [Finger], other: [Finger]) -> Int {
  places.count(at => one[at] != other[at])
}

test "no fingering has fewer breaks, or with these originals, repeats that differ less" (
  seed: u64,
) {
  for sheet in repeating_passages(seed) {
    (chosen, pairs) = (fingers_of(sheet), repeated_notes(sheet))
    rivals = least_breaking(sheet.hand, sheet.notes())
    expect rivals.has(chosen)
    differences = rivals
      .filter(rival => pairs.all(((original, _)) => rival[original] == chosen[original]))
      .map(rival => pairs.count(((original, repeat)) => rival[original] != rival[repeat]))
    expect differences.min()
      == pairs.count(((original, repeat)) => chosen[original] != chosen[repeat])
  }
}

fn unpinned_from(sheet: Sheet, first: Int) -> Sheet {
  var unpinned = copy sheet
  unpinned.change_notes((at, note) => if at >= first { note.pin = :free })
  unpinned
}

test "pins from its first repeat on move an original no more than the reach demands" (seed: u64) {
  for sheet in repeating_passages(seed) {
    chosen = fingers_of(sheet)
    var rivals = least_breaking(sheet.hand, sheet.notes()), settled = List<Int>()
    for repeat in repeats_in(sheet) {
      if settled.has(repeat.original) { continue }
      unpinned = unpinned_from(sheet, repeat.first)

      // No repeat follows before the first, so its original is fingered as any phrase would be.
      ideal = if settled.is_empty() { fingers_afresh(unpinned) } else { fingers_of(unpinned) }
      places = List.filled_by(repeat.size, i => repeat.original + i)
      if count_differences(settled, chosen, ideal) == 0 {
        expect rivals.map(rival => count_differences(places, rival, ideal)).min()
          == count_differences(places, chosen, ideal)
      }

      rivals.retain(rival => count_differences(places, rival, chosen) == 0)
      settled.append(places)
    }
  }
}

test "where the hand lifts around every repeat, no other phrase changes" (seed: u64) {
  for drawn in repeating_passages(seed) {
    var sheet = copy drawn
    for repeat in repeats_in(drawn) {
      sheet.set_connected(repeat.first, false)
      sheet.set_connected(repeat.first + repeat.size, false)
    }

    (chosen, afresh, pairs) = (fingers_of(sheet), fingers_afresh(sheet), repeated_notes(sheet))
    for at, finger in chosen {
      expect finger == afresh[at] or pairs.any(((_, repeat)) => repeat == at)
    }
  }
}
