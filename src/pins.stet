// Decides which of the subjects' pins work.
import ./collection { Subject }
import ./floor { Face }

pub type PinStatus =
  | unpinned
  | works(turn: Size)  // The subject starts at the face that has this turn on the path.
  | off_path
  | out_of_order  // An earlier working pin is on this face, or further along the path.

// Returns none unless there's a pin and it's ignored.
pub fn PinStatus.problem(self) -> Str? {
  match self {
    :unpinned | :works(_) => none
    :off_path => "off the path"
    :out_of_order => "out of order"
  }
}

pub fn PinStatus.is_ignored(self) -> Bool { @problem() is not none }

spec fn has_pin_from(statuses: [PinStatus], before: Int, turn: Int) -> Bool {
  any earlier, status in statuses {
    earlier < before and status is :works(taken) and taken >= turn
  }
}

// A pin works if its face is on the path, and takes its turn after that of every earlier one that
// works.
pub spec fn are_right(
  statuses: [PinStatus],
  subjects: [Subject],
  turn_of: Map<Face, Size>,
) -> Bool {
  statuses.size <= subjects.size and every at, status in statuses {
    match subjects[at].pin {
      none => status is :unpinned
      some(face) => match turn_of.get(face) {
        none => status is :off_path
        some(turn) if has_pin_from(statuses, at, turn) => status is :out_of_order
        some(turn) => status is :works(found) and found == turn
      }
    }
  }
}

pub spec fn are_in_order(statuses: [PinStatus]) -> Bool {
  every at, status in statuses {
    if status is :works(turn) { not has_pin_from(statuses, at, turn) }
  }
}

// `latest` is the turn of the last working pin before this one.
fn status_of(pin: Face?, turn_of: Map<Face, Size>, latest: Size?) -> PinStatus {
  face = pin else return :unpinned
  turn = turn_of.get(face) else return :off_path
  if latest is some(taken) and turn <= taken { :out_of_order } else { :works(turn) }
}

// Returns one status for each subject.
pub fn check(subjects: [Subject], turn_of: Map<Face, Size>) -> List<PinStatus> {
  claim result.size == subjects.size and are_right(result, subjects, turn_of)
  claim are_in_order(result)

  var statuses = List<PinStatus>(), latest: Size? = none
  for subject in subjects {
    invariant every status in statuses {
      if status is :works(turn) { latest is some(last) and turn <= last }
    }

    invariant if latest is some(last) { has_pin_from(statuses, statuses.size, last) }

    status = status_of(subject.pin, turn_of, latest)
    if status is :works(turn) { latest = turn }
    statuses.push(status)
  }

  statuses
}
