// Shows the form that's open, above the page.
import extra/term_ui as ui
import extra/tui { Style }
import ./app { App }
import ./collection { Start }
import ./form { Form }
import ./palette

fn start_choice(edit start: Start) {
  var chosen: Size = Int(start)
  ui.row(gap: 1, () => {
    ui.label("Start ← →")
    ui.tabs("start", Start.all.map(choice => choice.title), edit chosen)
  })

  start = Start.all[chosen]
}

// Returns true when Enter is pressed in one of them.
fn inputs(edit form: Form) -> Bool {
  var is_entered = false
  for edit field in form.fields {
    ui.row(gap: 1, () => {
      ui.label(field.label, width: :fixed(26))
      if ui.text_input(field.label, edit field.text) { is_entered = true }
    })
  }

  if edit form.is_childrens is some(is_childrens) {
    ui.checkbox("childrens", "Children's books (Space)", edit is_childrens)
  }

  if edit form.start is some(start) { start_choice(edit start) }
  is_entered
}

// Enter goes on to a later field that's still blank, so a new subject can be typed straight
// through.
fn next_blank_field(form: Form) -> Size? {
  focused = try form.fields.find_where(field => ui.has_focus(field.label))
  for later in focused + 1..form.fields.size {
    if form.fields[later].text.is_empty() { return later }
  }

  none
}

fn enter(edit app: App, form: Form) {
  if next_blank_field(form) is some(blank) { return ui.focus(form.fields[blank].label) }
  app.submit_form()
  if app.form?.mistake is some(mistake) { ui.focus(form.fields[mistake.field].label) }
}

pub fn show(edit app: App) {
  var form = app.form else return
  ui.dialog("form", copy form.title, width: :fixed(60), () => {
    is_entered = inputs(edit form)
    app.form = form
    ui.text(form.mistake?.message else " ", style: Style { color: :red })
    if ui.is_pressed(:enter) or is_entered { enter(edit app, form) }
    if ui.is_pressed(:escape) { app.form = none }
    ui.label("Enter accepts. Tab moves on. Ctrl-U clears. Esc cancels.", style: palette.faint)
  })
}
