// Gives notes their stems, beams and flags.
import ../music/rhythm { Symbol, ticks_in_crotchet }
import ./engraving { Head, middle_line }

pub data Stroke { x1: F64, y1: F64, x2: F64, y2: F64 }

// `direction` is -1 on a stem that points up, and 1 on one that points down.
pub data Flag { x: F64, y: F64, direction: F64 }

pub data Stems { uprights: List<Stroke> = [], beams: List<Stroke> = [], flags: List<Flag> = [] }

const stem_length = 28.0
const half_head = 5.0
const beam_gap = 6.5
const steepest_rise = 9.0
const beam_stub = 10.0

pub fn for_line(rhythm: [Symbol], heads: [Head]) -> Stems {
  var stems = Stems {}, start = 0
  for size in group_sizes(rhythm) {
    stems.add_group(heads[start..start + size])
    start += size
  }

  stems
}

// Semiquavers are beamed by the beat and quavers in fours. Any other note is a group by itself.
fn group_sizes(rhythm: [Symbol]) -> List<Int> {
  var sizes = List<Int>(), ticks = 0, is_beam_open = false
  for symbol in rhythm {
    :note(length) = symbol else {
      ticks = if symbol is :rest(silence) { ticks + silence.ticks() } else { 0 }
      is_beam_open = false
      continue
    }

    beams = length.value.beams
    if is_beam_open and beams > 0 { sizes[sizes.size - 1] += 1 } else { sizes.push(1) }
    ticks += length.ticks()
    is_full = ticks % ticks_in_crotchet == 0 and (beams == 2 or sizes[sizes.size - 1] >= 3)
    is_beam_open = beams > 0 and not is_full
  }

  sizes
}

fn Stems.add_group(edit self, heads: [Head]) {
  if heads[0].length.value == :semibreve { return }
  direction = if heads.sum(head => head.y - middle_line) > 0.0 { -1.0 } else { 1.0 }
  tips = line_of_tips(heads, direction)
  for head in heads {
    x = head.x - direction * half_head
    @uprights.push(Stroke { x1: x, y1: head.y, x2: x, y2: tips.y_at(x) })
  }

  if heads.size > 1 { return @add_beams(heads, tips, direction) }
  for level in 0..heads[0].length.value.beams {
    @flags.push(Flag { x: tips.x1, y: tips.y1 - direction * beam_gap * F64(level), direction })
  }
}

// This leans the way that the notes go, and leaves no stem too short.
fn line_of_tips(heads: [Head], direction: F64) -> Stroke {
  (first, last) = (heads[0], heads[heads.size - 1])
  rise = ((last.y - first.y) / 2.0).clamp(-steepest_rise, steepest_rise)
  lean = Stroke { x1: first.x, y1: 0.0, x2: last.x, y2: rise }
  furthest = heads.map(head => direction * (head.y - lean.y_at(head.x))).max() else 0.0
  (shift, y) = (direction * half_head, direction * (furthest + stem_length))
  Stroke { x1: first.x - shift, y1: y, x2: last.x - shift, y2: y + rise }
}

fn Stems.add_beams(edit self, heads: [Head], tips: Stroke, direction: F64) {
  @beams.push(tips)
  for at, head in heads {
    if not is_semiquaver(head) { continue }
    end = if is_semiquaver(heads.get(at + 1)) {
      heads[at + 1].x
    } else {
      if at == 0 { head.x + beam_stub } else { head.x - beam_stub }
    }

    (x1, x2, inward) =
      (head.x - direction * half_head, end - direction * half_head, direction * beam_gap)
    @beams.push(Stroke { x1, y1: tips.y_at(x1) - inward, x2, y2: tips.y_at(x2) - inward })
  }
}

fn is_semiquaver(head: Head?) -> Bool { head is some(found) and found.length.value == :semiquaver }

fn Stroke.y_at(self, x: F64) -> F64 {
  if @x2 <= @x1 { @y1 } else { @y1 + (@y2 - @y1) * (x - @x1) / (@x2 - @x1) }
}
