// The sign for the end of each row.
import extra/tui { Run }
import ./collection { metres }
import ./layout { Layout }
import ./plan { Plan }
import ./rows { Row }

// Returns each subject in the row, in order, with the cases that it's in, counted from the left.
fn contents(row: Row, layout: Layout) -> List<(Size, List<Size>)> {
  var cases_of = Map<Size, List<Size>>()
  for position, face in row.faces {
    bay = layout.bay(face) else continue
    for stretch in bay.stretches {
      cases_of.get_or_insert(stretch.subject, []).push_unique(position)
    }
  }

  cases_of.map((subject, cases) => (subject, cases)).sorted_by(entry => entry.0)
}

// Tells a browser which cases to look in, and where the rest of the subject is.
fn directions(cases: [Size], row: Size, rows_of_subject: [Size]) -> Text {
  noun = if cases.size == 1 { "case" } else { "cases" }
  var text = "{noun} {rows.numbers(cases)}"
  at = rows_of_subject.find(row) else panic("the subject is in this row")
  if rows_of_subject.get(at - 1) is some(previous) { text.add(", from row {previous + 1}") }
  if rows_of_subject.get(at + 1) is some(next) { text.add(", continues in row {next + 1}") }
  text
}

const inner_width = 48

// Text that's too long is wrapped, so a sign never cuts a name short.
fn boxed(text: Str, indent: Size = 0) -> List<Text> {
  tui.wrap([Run { text }], inner_width - indent).map(runs => {
    line = " ".repeat(indent) + runs.map(run => run.text).join("").trim_end()
    "│ {line}{" ".repeat(max(inner_width - tui.display_width(line), 0))} │"
  })
}

// Returns the lines of one row's sign, under a line that says where to hang it.
pub fn sign(index: Size, plan: Plan, layout: Layout) -> List<Text> {
  row = layout.rows[index]
  left_end = row.faces[0]
  rule = "─".repeat(inner_width + 2)
  var lines: List<Text> = [
    "For the left end, at {left_end.square.label()}, of the row that faces {left_end.direction.name}:",
    "┌{rule}┐",
  ]
  lines.append(boxed("ROW {index + 1}"))
  lines.push("├{rule}┤")
  subjects = contents(row, layout)
  if subjects.is_empty() { lines.append(boxed("No books in this row")) }
  for (subject, cases) in subjects {
    lines.append(boxed(plan.subjects[subject].name))
    lines.append(boxed(directions(cases, index, layout.rows_of_subject[subject]), indent: 4))
  }

  lines.push("└{rule}┘")
  lines
}

// Returns all of the signs, and then what none of them lists because it didn't fit.
pub fn printout(plan: Plan, layout: Layout) -> Text {
  var text = ""
  for index in 0..layout.rows.size { text.add(sign(index, plan, layout).join("\n") + "\n\n") }

  text.add("Shelved: {metres(layout.shelved())} m\nOverflow: {metres(layout.overflow())} m\n")
  for at, placement in layout.placements {
    if placement.overflow > 0 {
      text.add("  {plan.subjects[at].name}: {metres(placement.overflow)} m\n")
    }
  }

  text
}
