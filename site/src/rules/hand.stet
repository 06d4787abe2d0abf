// A pupil's hand, and how far its fingers reach.
import json { Json }

// The thumb is 1 in both hands.
pub type Finger = Int where 1 <= it <= 5

pub const thumb: Finger = 1
pub const little_finger: Finger = 5

pub type Side = right | left

// A reach in halves of a white key. The most is a twelfth, which is beyond nearly every adult.
pub const widest_span = 22
pub type Span = Int where 0 <= it <= widest_span

// The pairs of fingers that the teacher measures, either spread apart or crossed.
pub table Pair | low: Int | high: Int | is_crossed: Bool {
  spread_1_2   | 1        | 2         | false
  spread_1_3   | 1        | 3         | false
  spread_1_4   | 1        | 4         | false
  spread_1_5   | 1        | 5         | false
  spread_2_3   | 2        | 3         | false
  spread_2_4   | 2        | 4         | false
  spread_2_5   | 2        | 5         | false
  spread_3_4   | 3        | 4         | false
  spread_3_5   | 3        | 5         | false
  spread_4_5   | 4        | 5         | false
  crossed_1_2  | 1        | 2         | true
  crossed_1_3  | 1        | 3         | true
  crossed_1_4  | 1        | 4         | true
}

// There's no pair for a finger with itself, or for a crossing that children aren't taught.
pub table pair_of(low: Int, high: Int, is_crossed: Bool) -> Pair? {
  1 | 2 | false => :spread_1_2
  1 | 3 | false => :spread_1_3
  1 | 4 | false => :spread_1_4
  1 | 5 | false => :spread_1_5
  2 | 3 | false => :spread_2_3
  2 | 4 | false => :spread_2_4
  2 | 5 | false => :spread_2_5
  3 | 4 | false => :spread_3_4
  3 | 5 | false => :spread_3_5
  4 | 5 | false => :spread_4_5
  1 | 2 | true  => :crossed_1_2
  1 | 3 | true  => :crossed_1_3
  1 | 4 | true  => :crossed_1_4
  _ | _ | _     => none
}

// The spans are in the order of Pair's rows.
pub data Reach { spans: [Span; 13] }

pub fn Reach.span(self, pair: Pair) -> Span { @spans[Int(pair)] }

pub fn Reach.set(edit self, pair: Pair, span: Span) {
  claim @span(pair) == span
  claim every other: Pair { other == pair or @span(other) == (old self).span(other) }

  @spans[Int(pair)] = span
}

// These are rough places to start from, before a hand has been measured.
pub table Preset | label: Str | reach: Reach {
  small          | "Age 5–6"  | Reach { spans: [5, 6, 8, 10, 3, 4, 6, 3, 4, 3, 3, 2, 0] }
  medium         | "7–9"      | Reach { spans: [6, 7, 9, 12, 4, 6, 8, 3, 6, 3, 4, 3, 2] }
  large          | "10–12"    | Reach { spans: [8, 10, 12, 14, 4, 6, 10, 4, 6, 4, 5, 4, 3] }
  grown          | "Teen"     | Reach { spans: [10, 12, 14, 16, 5, 8, 12, 4, 8, 5, 6, 6, 4] }
}

pub data Hand { side: Side, reach: Reach }
pub Hand is Json
