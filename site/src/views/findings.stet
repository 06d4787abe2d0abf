// What the page has found: where the fingering changes edition, and what that gains.
import fields
import extra/data_table
import ../rules/compare { Mark, marks_in }
import ../rules/hand { Finger }
import ../rules/joins { Join }
import ../state/cursor
import ../state/desk
import ./marks { MarkIcon }

pub view Findings() {
  <section>
    <h2>"Joins"</h2>
    if desk.combined.joins.is_empty() { <p class="muted">"No join is suggested."</p> }
    <ul class="joins">
      for join in desk.combined.joins { <JoinRow join={join}/> }
    </ul>
  </section>
  <Tally/>
}

view JoinRow(join: Join) {
  note = desk.notes.get(join.note) else return

  <li>
    <button class="plain" on.click={cursor.go_to(join.note)}>
      <b class="from-{join.to.name}">"{join.to.other.letter} → {join.to.letter} "</b>
      <span>"Note {join.note + 1}, {note.pitch.name()}, {manner_of(join)}"</span>
    </button>
  </li>
}

fn manner_of(join: Join) -> Str {
  match desk.move_to(join.note) {
    :lift => "as the hand lifts"
    :stretch => "by a stretch"
    :squeeze => "drawing the hand in"
    :thumb_under | :over_thumb => "by a thumb crossing"
    else => "smoothly"
  }
}

data Count { mark: Mark, a: Int, b: Int, combined: Int }
pub Count is fields.Fields

fn count_marks() -> List<Count> {
  in_a = marks_of(desk.notes.map(note => note.a))
  in_b = marks_of(desk.notes.map(note => note.b))
  in_combined = marks_of(desk.combined.choices.map(choice => some(choice.finger)))
  Mark.all.map(mark => Count {
    mark,
    a: in_a.count(found => found == mark),
    b: in_b.count(found => found == mark),
    combined: in_combined.count(found => found == mark),
  })
}

fn marks_of(fingers: [Finger?]) -> List<Mark> { marks_in(desk.passage.hand, desk.notes, fingers) }

view Tally() {
  live columns = [
    data_table.column("mark", "Hard places", sortable: false),
    data_table.column("a", "A", sortable: false, numeric: true),
    data_table.column("b", "B", sortable: false, numeric: true),
    data_table.column("combined", "Combined", sortable: false, numeric: true),
  ]
  live counts = count_marks()
  live table = data_table.table(@counts, count => count.mark.name, @columns)

  <data_table.Table
    class="tally"
    table={@table}
    label="Hard places in each fingering"
    cards={false}
  >
    view cell(count, field) {
      match field {
        "mark" => <span><MarkIcon mark={count.mark}/>{count.mark.label}</span>
        "combined" => <b>"{count.combined}"</b>
        else => "{@table.cell_text(count, field)}"
      }
    }
  </data_table.Table>
}
