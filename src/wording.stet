// Puts a layout's troubles into words.
import ./breaks { Break }
import ./floor { Face }
import ./layout { Layout, Stretch }
import ./plan { Plan }

fn books_on(face: Face, layout: Layout) -> [Stretch] {
  (layout.bay(face) else panic("a break is between faces on the path")).stretches
}

pub fn describe_break(found: Break, plan: Plan, layout: Layout) -> Text {
  (from, to) = (layout.row_number(found.from), layout.row_number(found.to))
  rows = if from == to { "along row {from}" } else { "from row {from} to row {to}" }
  trouble = match found.kind {
    :leap(metres) => "A leap of {metres} m {rows}"
    :cut_off => "No way to walk {rows}"
    :backwards => "Row {to} runs from right to left"
  }

  before = (books_on(found.from, layout).last() else panic("it has books")).subject
  after = books_on(found.to, layout)[0].subject
  name = plan.subjects[after].name
  if before == after { "{trouble}, within {name}." } else { "{trouble}, where {name} begins." }
}
