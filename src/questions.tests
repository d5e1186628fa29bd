// What tests ask about a plan: how it's laid out, and what's printed for it.
import ./floor { Face }
import ./layout { Layout }
import ./plan { Plan }
import ./shelf_list
import ./signs

// Says where a subject's first book is. Shelves are counted from the top.
pub fn beginning(plan: Plan, subject: Size) -> Text {
  for bay in Layout.of(plan).bays {
    first = bay.stretches.first_where(stretch => stretch.subject == subject) else continue
    return "shelf {first.level + 1} at {bay.face.square.label()}"
  }

  "nowhere"
}

// The subject's pin works, but if it had a single centimetre of books they wouldn't go on that
// face.
pub fn is_pinned_in_vain(plan: Plan, subject: Size) -> Bool {
  var tried = plan
  tried.subjects[subject].length = 1
  layout = Layout.of(tried)
  layout.pins[subject] is :works(turn, _)
    and not layout.bays[turn].stretches.any(stretch => stretch.subject == subject)
}

// Counts the cases back to the row's left end.
pub fn case_number(face: Face, plan: Plan) -> Int {
  if plan.floor.has_face(face.on_left()) { case_number(face.on_left(), plan) + 1 } else { 1 }
}

pub fn overflows(plan: Plan) -> List<Int> {
  Layout.of(plan).placements.map(placement => Int(placement.overflow))
}

pub fn list_of(plan: Plan) -> Text { shelf_list.printout(plan, Layout.of(plan)) }

pub fn signs_of(plan: Plan) -> Text { signs.printout(plan, Layout.of(plan)) }
