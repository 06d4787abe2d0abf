import ../rules/hand { Finger }
import ../samples { child }

// A move in the right hand of a child of 7 to 9, up from middle C.
fn words_for(first: Finger, key: keys.Key, second: Finger) -> Text {
  describe_step(child, Touch { key: 60, finger: first }, Touch { key, finger: second })
}

test words_for {
  1, 62, 4 => "1 to 4 draws the hand in."
  1, 59, 2 => "Finger 2 crosses over the thumb, by 1 key."
  3, 64, 1 => "3 to 1 would cross by 2 keys. The reach is 1½ keys."
  2, 62, 2 => "Finger 2 can’t connect two different keys."
  4, 62, 3 => "Fingers 4 and 3 can’t cross."
  1, 66, 5 => "1 to 5 lies under the hand. The little finger is on a black key."
}

expect describe_remedy(:lift([1, 2])) == "Lift before notes 2 and 3"

expect describe_likeness(Likeness { original: 2, differences: 1 })
  == "Repeats phrase 3, but 1 finger differs"
