import ../music/rhythm { Length, Symbol }
import ../rules/hand { Hand, Preset }
import ./examples
import ./phrase { Phrase }
import ./written { WrittenNote, can_be_fingered }

const saved = `{"sheets":[{"title":"茉莉花","pupil":"Hei Tung","name_of_a":"","name_of_b":"Henle",`
  + `"hand":{"side":"left","reach":{"spans":[5,6,8,10,3,4,6,3,4,3,3,2,0]}},"phrases":[{"notes":[`
  + `{"pitch":{"letter":"f","accidental":"sharp","octave":4},"a":1,"b":2,"pin":{"edition":"b"},`
  + `"is_connected":false},`
  + `{"pitch":{"letter":"g","accidental":"natural","octave":4},"b":3,"pin":{"own":4},`
  + `"is_connected":true}],`
  + `"rhythm":[{"note":{"value":"quaver","is_dotted":true}},"bar",`
  + `{"note":{"value":"minim","is_dotted":false}},{"rest":{"value":"minim","is_dotted":false}}]}]}],`
  + `"open":0}`

test "a notebook that was saved by an earlier release is read as it was" {
  var tune = examples.phrase("F#4/8. | G/2 r", "1-", "23")
  tune.set_pin(0, :edition(:b))
  tune.set_pin(1, :own(4))
  left_hand = Hand { side: :left, reach: Preset.small.reach }
  expect json.decode_saved<Notebook>(saved).passages == [
    Passage {
      title: "茉莉花",
      pupil: "Hei Tung",
      name_of_b: "Henle",
      hand: left_hand,
      phrases: [tune],
    },
  ]
}

test "any passage that's saved can be read again" (
  title: Text,
  hand: Hand,
  first: WrittenNote,
  rest: List<(WrittenNote, Length)>,
) {
  notes = [first] + rest.map(pair => pair.0)
  if not can_be_fingered(notes) { return }
  tune = Phrase { notes, rhythm: [Symbol.note(Length {})] + rest.map(pair => Symbol.note(pair.1)) }

  written = Notebook { passages: [Passage { title, hand, phrases: [tune] }] }
  expect json.try_decode<Notebook>(json.encode(written)) == written
}
