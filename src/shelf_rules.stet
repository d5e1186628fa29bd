// The rules of shelving, as they're seen on the real cases. `Layout.of` claims each of them.
//
// They do their own arithmetic, and call none of the code that they judge, so that a slip there
// can't change them too.
import ./floor { Shelving }
import ./layout { Bay }
import ./plan { Plan }

// Each bay is a face of a case on the floor, and has that case's shelves.
pub spec fn are_real_faces(bays: [Bay], plan: Plan) -> Bool {
  every bay in bays {
    plan.floor.cases.get(bay.face.square) is some(case) and case.shelving == bay.shelving
  }
}

pub spec fn keeps_room_to_grow(shelving: Shelving, filled: Int, plan: Plan) -> Bool {
  (shelving.width - filled) * 100 >= shelving.width * plan.settings.growth_percent
}

// The top of a shelf's opening. Level 0 is the top shelf, and the bottom one is 10 cm up.
pub spec fn height_of(shelving: Shelving, level: Int) -> Int {
  10 + (shelving.shelves - level) * shelving.spacing
}

pub spec fn is_within_reach(subject: Int, shelving: Shelving, level: Int, plan: Plan) -> Bool {
  plan.subjects.get(subject) is some(books)
    and (not books.is_childrens or height_of(shelving, level) <= plan.settings.childrens_height)
}

// Books are on shelves that exist, out of the room to grow, and low enough if they're children's.
pub spec fn are_on_allowed_shelves(bays: [Bay], plan: Plan) -> Bool {
  every bay in bays {
    every stretch in bay.stretches {
      stretch.level < bay.shelving.shelves
        and stretch.start < stretch.end
        and keeps_room_to_grow(bay.shelving, stretch.end, plan)
        and is_within_reach(stretch.subject, bay.shelving, stretch.level, plan)
    }
  }
}
