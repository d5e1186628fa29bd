// Decides which of the subjects' pins work, and what's wrong with each.
import ./collection { Subject }
import ./floor { Face }
import ./plan { Plan }
import ./pour
import ./shelf_rules

pub type PinStatus =
  | unpinned
  // The subject starts at the face that has this turn on the path, even if no shelf of that face is
  // low enough for it.
  | works(turn: Size, is_too_high: Bool)
  | off_path
  | out_of_order  // An earlier working pin is on this face, or further along the path.

// What the librarian is warned of, in the order of the warnings.
pub table Trouble | title: Str {
  ignored         | "ignored"
  too_high        | "too high"
}

pub fn PinStatus.trouble(self) -> Trouble? {
  match self {
    :unpinned | :works(_, false) => none
    :works(_, true) => :too_high
    :off_path | :out_of_order => :ignored
  }
}

// Returns none unless there's a pin and it's ignored.
pub fn PinStatus.why_ignored(self) -> Str? {
  match self {
    :unpinned | :works(_, _) => none
    :off_path => "off the path"
    :out_of_order => "out of order"
  }
}

spec fn has_pin_from(statuses: [PinStatus], before: Int, turn: Int) -> Bool {
  any earlier, status in statuses {
    earlier < before and status is :works(taken, _) and taken >= turn
  }
}

// A pin works if its face is on the path, and takes its turn after that of every earlier one that
// works.
pub spec fn are_right(
  statuses: [PinStatus],
  subjects: [Subject],
  turn_of: Map<Face, Size>,
) -> Bool {
  statuses.size <= subjects.size and every at, status in statuses {
    match subjects[at].pin {
      none => status is :unpinned
      some(face) => match turn_of.get(face) {
        none => status is :off_path
        some(turn) if has_pin_from(statuses, at, turn) => status is :out_of_order
        some(turn) => status is :works(found, _) and found == turn
      }
    }
  }
}

pub spec fn are_in_order(statuses: [PinStatus]) -> Bool {
  every at, status in statuses {
    if status is :works(turn, _) { not has_pin_from(statuses, at, turn) }
  }
}

// `latest` is the turn of the last working pin before this one.
fn status_of(subject: Subject, plan: Plan, turn_of: Map<Face, Size>, latest: Size?) -> PinStatus {
  face = subject.pin else return :unpinned
  turn = turn_of.get(face) else return :off_path
  if latest is some(taken) and turn <= taken { return :out_of_order }
  shelving = plan.floor.case_of(face).shelving
  lowest = shelving.top_of(shelving.shelves - 1)
  :works(turn, is_too_high: not pour.is_low_enough(lowest, subject, plan.settings))
}

// Returns one status for each subject.
pub fn check(plan: Plan, turn_of: Map<Face, Size>) -> List<PinStatus> {
  claim result.size == plan.subjects.size and are_right(result, plan.subjects, turn_of)
  claim are_in_order(result)
  claim every at, status in result {
    if status is :works(_, is_too_high) {
      plan.subjects[at].pin is some(face)
        and plan.floor.cases.get(face.square) is some(case)
        and is_too_high == shelf_rules.is_out_of_reach(at, case.shelving, plan)
    }
  }

  var statuses = List<PinStatus>(), latest: Size? = none
  for subject in plan.subjects {
    invariant every status in statuses {
      if status is :works(turn, _) { latest is some(last) and turn <= last }
    }

    invariant if latest is some(last) { has_pin_from(statuses, statuses.size, last) }

    status = status_of(subject, plan, turn_of, latest)
    if status is :works(turn, _) { latest = turn }
    statuses.push(status)
  }

  statuses
}
