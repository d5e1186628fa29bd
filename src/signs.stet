// The sign for the end of each row.
import extra/tui { Run }
import ./floor { Face }
import ./layout { Bay, Layout }
import ./plan { Plan }
import ./rows { Row }
import ./wording

// As much of a subject as can be followed without leaving the row. Its cases are counted from the
// left. The rows are where the subject's books are just before it and just after it.
data Section { subject: Size, cases: List<Size>, from_row: Int?, to_row: Int? }

// Returns the number of the bay's row, if there is a bay and it holds some of the subject.
fn row_holding(subject: Size, bay: read Bay?, layout: Layout) -> Int? {
  found = try bay
  if found.stretches.any(stretch => stretch.subject == subject) {
    layout.row_number(found.face)
  } else {
    none
  }
}

// Returns the sections in the order of their books. A subject has several if it leaves the row and
// comes back.
fn sections_of(row: Row, layout: Layout) -> List<Section> {
  var turns = List<(Size, Size)>()
  for case, face in row.faces {
    if layout.turn_of.get(face) is some(turn) { turns.push((turn, case)) }
  }

  this_row = layout.row_number(row.faces[0])
  var sections = List<Section>()
  for (turn, case) in turns.sorted() {
    subjects = Set.of(layout.bays[turn].stretches.map(stretch => stretch.subject))
    for subject in subjects {
      before = layout.bays[..turn].last_where(bay => not bay.stretches.is_empty())
      after = layout.bays[turn + 1..].first_where(bay => not bay.stretches.is_empty())
      from_row = row_holding(subject, before, layout)
      to_row = row_holding(subject, after, layout)
      if from_row == this_row {
        edit section = sections[sections.size - 1]
        section.cases.push(case)
        section.to_row = to_row
      } else {
        sections.push(Section { subject, cases: [case], from_row, to_row })
      }
    }
  }

  sections
}

// Tells a browser which cases to look in, and where the rest of the subject is.
fn Section.directions(self) -> Text {
  noun = if @cases.size == 1 { "case" } else { "cases" }
  var text = "{noun} {rows.numbers(@cases)}"
  if @from_row is some(row) { text.add(", from row {row}") }
  if @to_row is some(row) { text.add(", continues in row {row}") }
  text
}

const inner_width = 48

// Text that's too long is wrapped, so a sign never cuts a name short.
fn boxed(text: Str, indent: Size = 0) -> List<Text> {
  tui.wrap([Run { text }], inner_width - indent).map(runs => {
    line = " ".repeat(indent) + runs.map(run => run.text).join("").trim_end()
    "│ {line}{" ".repeat(max(inner_width - tui.display_width(line), 0))} │"
  })
}

// Says where to hang a sign.
pub fn caption(left_end: Face) -> Text {
  "For the left end, at {left_end.square.label()}, of the row that faces {left_end.direction.name}:"
}

// Returns the lines of one row's sign, under its caption.
pub fn sign(index: Size, plan: Plan, layout: Layout) -> List<Text> {
  row = layout.rows[index]
  rule = "─".repeat(inner_width + 2)
  var lines: List<Text> = [caption(row.faces[0]), "┌{rule}┐"]
  lines.append(boxed("ROW {index + 1}"))
  lines.push("├{rule}┤")
  sections = sections_of(row, layout)
  if sections.is_empty() { lines.append(boxed("No books in this row")) }
  for of_subject in sections.chunks_by(section => section.subject) {
    lines.append(boxed(plan.subjects[of_subject[0].subject].name))
    for section in of_subject { lines.append(boxed(section.directions(), indent: 4)) }
  }

  lines.push("└{rule}┘")
  lines
}

// Returns all of the signs, and then the summary.
pub fn printout(plan: Plan, layout: Layout) -> Text {
  var text = ""
  for index in 0..layout.rows.size { text.add(sign(index, plan, layout).join("\n") + "\n\n") }

  text + wording.summary(plan, layout)
}
