// Decides which of the subjects' pins work.
import ./collection { Subject }
import ./floor { Face }

pub type PinStatus =
  | unpinned
  | works(turn: Size)  // The subject starts at the face that has this turn on the path.
  | off_path
  | out_of_order  // An earlier working pin is on this face, or further along the path.

// Returns none unless there's a pin and it's ignored.
pub fn PinStatus.problem(self) -> Str? {
  match self {
    :unpinned | :works(_) => none
    :off_path => "off the path"
    :out_of_order => "out of order"
  }
}

pub fn PinStatus.is_ignored(self) -> Bool { @problem() is not none }

// `latest` is the turn of the last working pin before this one.
fn status_of(pin: Face?, turn_of: Map<Face, Size>, latest: Size?) -> PinStatus {
  face = pin else return :unpinned
  turn = turn_of.get(face) else return :off_path
  if latest is some(taken) and turn <= taken { :out_of_order } else { :works(turn) }
}

// Returns one status for each subject.
pub fn check(subjects: [Subject], turn_of: Map<Face, Size>) -> List<PinStatus> {
  var statuses = List<PinStatus>(), latest: Size? = none
  for subject in subjects {
    status = status_of(subject.pin, turn_of, latest)
    if status is :works(turn) { latest = turn }
    statuses.push(status)
  }

  statuses
}
