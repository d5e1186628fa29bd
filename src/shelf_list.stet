// The list of what goes on each shelf, for whoever moves the books.
import ./floor { Face }
import ./layout { Bay, Layout, Stretch }
import ./plan { Plan }
import ./shelf_rules
import ./wording

spec fn listed_length(shelves: [List<Stretch>], subject: Int) -> Int {
  shelves.sum(shelf => shelf_rules.length_in(shelf, subject))
}

// Returns the books on each of the bay's shelves, from the top down.
fn shelves_of(bay: Bay) -> List<List<Stretch>> {
  claim result.size == bay.shelving.shelves
  claim every level, shelf in result {
    shelf == bay.stretches.filter(stretch => stretch.level == level)
  }

  claim every subject: Int {
    listed_length(result, subject) == shelf_rules.length_in(bay.stretches, subject)
  }

  var shelves = List.filled(bay.shelving.shelves, List<Stretch>())
  for stretch in bay.stretches { shelves[stretch.level].push(stretch) }
  shelves
}

// Returns the shelves of each bay.
fn all_shelves(bays: [Bay]) -> List<List<List<Stretch>>> {
  claim result.size == bays.size
  claim every turn, bay in bays { result[turn] == shelves_of(bay) }
  claim every subject: Int {
    result.sum(shelves => listed_length(shelves, subject))
      == shelf_rules.shelved_length(bays, subject)
  }

  bays.map(bay => shelves_of(bay))
}

// What's listed of each subject, with its overflow, adds up to its length.
pub proof fn list_adds_up(plan: Plan) {
  claim if Layout.of(plan) returns layout and all_shelves(layout.bays) returns listed {
    every at, subject in plan.subjects {
      listed.sum(shelves => listed_length(shelves, at)) + layout.placements[at].overflow
        == subject.length
    }
  }
}

pub fn caption(row: Int, case: Int, face: Face) -> Text {
  "Row {row}, case {case}, at {face.label()}"
}

fn heading(face: Face, layout: Layout) -> Text {
  row = layout.row_number(face)
  case = layout.rows[row - 1].faces.find(face) else panic("a face is in its own row")
  caption(row, case + 1, face)
}

fn contents(shelf: [Stretch], plan: Plan) -> Text {
  if shelf.is_empty() { return "empty" }
  shelf
    .map(stretch => "{plan.subjects[stretch.subject].name} ({stretch.end - stretch.start} cm)")
    .join(", ")
}

// Returns each face on the path, in the order of their turns, and then the summary.
pub fn printout(plan: Plan, layout: Layout) -> Text {
  var text = ""
  for turn, shelves in all_shelves(layout.bays) {
    text.add("{heading(layout.bays[turn].face, layout)}\n")
    for level, shelf in shelves { text.add("  Shelf {level + 1}: {contents(shelf, plan)}\n") }

    text.add("\n")
  }

  text + wording.summary(plan, layout)
}
