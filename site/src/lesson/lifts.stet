// Tells whose lift it is: the teacher's, a rest's or the phrase's.
import ../music/rhythm { Symbol, connections }
import ./written { WrittenNote }

// What comes between a note and the one before it.
type Gap = nothing | rest | phrase_start

// How the hand comes to a note. Her lift is hidden where it would lift anyway.
pub table Approach  | gap: Gap      | is_connected: Bool | is_her_lift: Bool {
  connection        | :nothing      | true               | false
  her_lift          | :nothing      | false              | true
  rest_lift         | :rest         | false              | false
  her_lift_at_rest  | :rest         | false              | true
  her_connection    | :rest         | true               | false
  phrase_lift       | :phrase_start | false              | false
  her_lift_at_start | :phrase_start | false              | true
  phrase_connection | :phrase_start | true               | false
}

// These read a note's approach from its saved fields, and write it back.
table read(gap: Gap, is_connected: Bool, has_hidden_lift: Bool) -> Approach {
  :nothing      | true  | _     => :connection
  :nothing      | false | _     => :her_lift
  :rest         | true  | _     => :her_connection
  :rest         | false | false => :rest_lift
  :rest         | false | true  => :her_lift_at_rest
  :phrase_start | true  | _     => :phrase_connection
  :phrase_start | false | false => :phrase_lift
  :phrase_start | false | true  => :her_lift_at_start
}

pub fn with_approach(note: WrittenNote, approach: Approach) -> WrittenNote {
  claim read(approach.gap, result.is_connected, result.has_hidden_lift) == approach

  has_hidden_lift = approach.is_her_lift and approach.gap != :nothing
  WrittenNote { ..note, is_connected: approach.is_connected, has_hidden_lift }
}

// The approach to each of a phrase's notes.
pub fn approaches_to(notes: [WrittenNote], rhythm: [Symbol]) -> List<Approach> {
  usual = connections(rhythm)
  List.filled_by(notes.size, at => {
    gap: Gap = if at == 0 { :phrase_start } else if usual[at] { :nothing } else { :rest }
    read(gap, notes[at].is_connected, notes[at].has_hidden_lift)
  })
}

// What she gets by connecting a note, or by lifting before it. A lift that she puts before the
// first note is the phrase's, and not that note's.
pub table chosen(gap: Gap, is_connected: Bool) -> Approach {
  :nothing      | true  => :connection
  :nothing      | false => :her_lift
  :rest         | true  => :her_connection
  :rest         | false => :her_lift_at_rest
  :phrase_start | true  => :phrase_connection
  :phrase_start | false => :phrase_lift
}

// A note's approach after an edit, from its earlier one and the one that the form gives it. It's
// the form that says whether the first note is connected.
pub fn carried_over(earlier: Approach, typed: Approach) -> Approach {
  match typed.gap {
    :nothing if earlier.is_her_lift => :her_lift
    :rest if earlier.is_her_lift => :her_lift_at_rest
    :rest if earlier == :her_connection => :her_connection
    :phrase_start if earlier.is_her_lift and not typed.is_connected => :her_lift_at_start
    else => typed
  }
}

// Whether an edit has undone what she chose. `later` is none if it has removed the note.
pub fn is_lost(earlier: Approach, later: Approach?) -> Bool {
  match earlier {
    :her_lift | :her_lift_at_rest => later?.is_her_lift != true
    // The form showed this lift, so if the phrase is now connected, that was her own doing.
    :her_lift_at_start => later?.is_her_lift != true and later != :phrase_connection
    :her_connection => later?.is_connected != true
    :connection | :rest_lift | :phrase_lift | :phrase_connection => false
  }
}

// Carrying over and reporting agree. A note that's still there loses what she chose only by coming
// to start its phrase, when the form says the opposite.
pub proof fn is_lost_only_to_the_form(earlier: Approach, typed: Approach) {
  require typed is :connection | :rest_lift | :phrase_lift | :phrase_connection
  claim is_lost(earlier, carried_over(earlier, typed))
    == ((earlier is :her_lift | :her_lift_at_rest and typed == :phrase_connection)
      or (earlier == :her_connection and typed == :phrase_lift))
}
