// A slow model of the tracks, which tries every route.
import ./tracks { Edition, Link, Step }

pub fn every_route(notes: Int) -> List<List<Edition>> {
  List.filled_by(2.pow(notes), bits => {
    List.filled_by(notes, note => if (bits >> note) & 1 == 0 { Edition.a } else { Edition.b })
  })
}

pub fn links_on(steps: [Step], route: [Edition]) -> List<Link> {
  List.filled_by(steps.size, at => steps[at].link(route[at], route[at + 1]))
}

pub fn fewest_closed_links(steps: [Step]) -> Int {
  counts =
    every_route(steps.size + 1).map(route => links_on(steps, route).count(link => not link.is_open))
  counts.min() else panic("there's always a route")
}

// A step on which only the named links are open, as in "aa ab".
pub fn open(names: Str) -> Step {
  Step {
    a_to_a: Link { is_open: names.contains("aa"), effort: 0 },
    a_to_b: Link { is_open: names.contains("ab"), effort: 1 },
    b_to_a: Link { is_open: names.contains("ba"), effort: 1 },
    b_to_b: Link { is_open: names.contains("bb"), effort: 0 },
  }
}
