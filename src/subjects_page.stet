// The page on which the librarian lists the subjects, in the order that they're shelved.
import extra/term_ui as ui
import ./app { App }
import ./collection { Subject, metres }
import ./palette
import ./pin_warning
import ./pins { PinStatus }
import ./rows
import ./wording

// The later columns take only the room that they need, which leaves the rest for the names.
const columns = [
  ui.TableColumn { title: "", width: :fixed(3) },
  ui.TableColumn { title: "Subject" },
  ui.TableColumn { title: "", width: :at_most(10) },
  ui.TableColumn { title: "Start", width: :fit },
  ui.TableColumn { title: "Fills", width: :at_most(10), align: :right },
  ui.TableColumn { title: "Rows", width: :at_most(12), align: :right },
  ui.TableColumn { title: "Overflow", width: :at_most(10), align: :right },
]

fn start_cell(subject: Subject, status: PinStatus) {
  match (subject.pin, status.trouble()) {
    (some(face), some(trouble)) =>
      ui.label("{palette.pin_mark(trouble)} at {face.label()}", style: palette.trouble)
    (some(face), none) => ui.label("at {face.label()}")
    (none, _) => if subject.start is not :straight_on { ui.label(subject.start.title) }
  }
}

fn cell(app: App, at: Size, column: Size) {
  subject = app.plan.subjects[at]
  overflow = app.layout.placements[at].overflow
  match column {
    0 => ui.label(" {palette.letter(at)} ", style: palette.style(at))
    1 => ui.label(subject.name)
    2 => ui.label(if subject.is_childrens { "children's" } else { "" })
    3 => start_cell(subject, app.layout.pins[at])
    4 => ui.label("{metres(subject.length)} m", align: :right)
    5 => ui.label(rows.numbers(app.layout.rows_of_subject[at]), align: :right)
    else => if overflow > 0 {
      ui.label("{metres(overflow)} m", style: palette.trouble, align: :right)
    }
  }
}

pub fn hint(app: App) -> Text {
  if app.plan.subjects.is_empty() { return "Press a to add the first subject." }
  if wording.describe_pin(app.selected, app.plan, app.layout) is some(text) { return text }
  "The shelves on the path hold {metres(app.layout.capacity())} m, besides their room to grow."
}

pub fn show(edit app: App) {
  ui.panel("Subjects, in shelf order", () => {
    app.selected = ui.table_list(
      "subjects",
      columns,
      app.plan.subjects.size,
      app.selected,
      (at, column) => cell(app, at, column),
    )
  })

  pin_warning.show(app.layout.pins)
  if ui.is_pressed(:char('a'), help: "add") { app.open_new_subject() }
  if app.plan.subjects.is_empty() { return }
  if ui.is_pressed(:char('e'), help: "edit") or ui.is_pressed(:enter) { app.open_subject() }
  if ui.is_pressed(:char('x'), help: "remove") { app.remove_subject() }
  if ui.is_pressed(:char('['), help: "earlier") { app.move_subject(-1) }
  if ui.is_pressed(:char(']'), help: "later") { app.move_subject(1) }
  if ui.is_pressed(:char('p'), help: "pin") { app.start_pinning() }
  if ui.is_pressed(:char('c'), help: "clear the pin") { app.clear_pin() }
}
