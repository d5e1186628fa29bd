// The list of what goes on each shelf, for whoever moves the books.
import ./floor { Face }
import ./layout { Bay, Layout, Stretch }
import ./plan { Plan }
import ./signs

// Returns the books on each of the bay's shelves, from the top down.
fn shelves_of(bay: Bay) -> List<List<Stretch>> {
  var shelves = List.filled(bay.shelving.shelves, List<Stretch>())
  for stretch in bay.stretches { shelves[stretch.level].push(stretch) }
  shelves
}

fn heading(face: Face, layout: Layout) -> Text {
  row = layout.row_number(face)
  case = layout.rows[row - 1].faces.find(face) else panic("a face is in its own row")
  "Row {row}, case {case + 1}, at {face.label()}"
}

fn contents(shelf: [Stretch], plan: Plan) -> Text {
  if shelf.is_empty() { return "empty" }
  shelf
    .map(stretch => "{plan.subjects[stretch.subject].name} ({stretch.end - stretch.start} cm)")
    .join(", ")
}

// Returns each face on the path, in the order of their turns, and then the signs' summary.
pub fn printout(plan: Plan, layout: Layout) -> Text {
  var text = ""
  for bay in layout.bays {
    text.add("{heading(bay.face, layout)}\n")
    for level, shelf in shelves_of(bay) {
      text.add("  Shelf {level + 1}: {contents(shelf, plan)}\n")
    }

    text.add("\n")
  }

  text + signs.summary(plan, layout)
}
