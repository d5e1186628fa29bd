// Puts a layout's troubles into words: its breaks, its overflow and its pins.
import ./breaks { Break }
import ./collection { metres }
import ./floor { Face }
import ./layout { Layout, Stretch }
import ./plan { Plan }

fn books_on(face: Face, layout: Layout) -> [Stretch] {
  (layout.bay(face) else panic("a break is between faces on the path")).stretches
}

pub fn describe_break(found: Break, plan: Plan, layout: Layout) -> Text {
  (from, to) = (layout.row_number(found.from), layout.row_number(found.to))
  rows = if from == to { "along row {from}" } else { "from row {from} to row {to}" }
  trouble = match found.kind {
    :leap(metres) => "A leap of {metres} m {rows}"
    :cut_off => "No way to walk {rows}"
    :backwards => "Row {to} runs from right to left"
  }

  before = (books_on(found.from, layout).last() else panic("it has books")).subject
  after = books_on(found.to, layout)[0].subject
  name = plan.subjects[after].name
  if before == after { "{trouble}, within {name}." } else { "{trouble}, where {name} begins." }
}

// Returns none if the subject has no pin.
pub fn describe_pin(subject: Size, plan: Plan, layout: Layout) -> Text? {
  status = layout.pins[subject]
  if status.why_ignored() is some(reason) {
    start = plan.subjects[subject].start
    return "This pin is {reason}, so the subject uses its start: {start.title}."
  }

  var text = "{metres(try layout.unused_before_pin(subject))} m is unused before this pin."
  if status.trouble() == :too_high { text.add(" Its face has no shelf low enough.") }
  text
}

// Returns the ending of both printouts: how much is shelved, then what didn't fit, and then the
// pins that are too high or ignored.
pub fn summary(plan: Plan, layout: Layout) -> Text {
  var text = "Shelved: {metres(layout.shelved())} m\nOverflow: {metres(layout.overflow())} m\n"
  for at, placement in layout.placements {
    if placement.overflow > 0 {
      text.add("  {plan.subjects[at].name}: {metres(placement.overflow)} m\n")
    }
  }

  for at, subject in plan.subjects {
    face = subject.pin else continue
    trouble = layout.pins[at].trouble() else continue
    text.add("Pin {trouble.title}: {subject.name}, at {face.label()}")
    if layout.pins[at].why_ignored() is some(reason) { text.add(", is {reason}") }
    text.add("\n")
  }

  text
}
