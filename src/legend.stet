// Lists the subjects beside the map, with the rows in which each one landed.
import extra/term_ui as ui
import extra/tui
import ./app { App }
import ./palette
import ./rows

fn entry(app: App, subject: Size) {
  ui.row(gap: 1, () => {
    ui.label("{palette.letter(subject)}", style: palette.style(subject), width: :fixed(1))
    ui.label(app.plan.subjects[subject].name, width: :fill)
    ui.label(tui.truncate(rows.numbers(app.layout.rows_of_subject[subject]), 7))
    if app.layout.placements[subject].overflow > 0 { ui.label("over", style: palette.trouble) }
  })
}

pub fn show(app: App) {
  ui.panel("Subjects and rows", height: :fill, () => {
    if app.plan.subjects.is_empty() { return ui.text("Press 2 to add them.", style: palette.faint) }
    ui.scroll_list("legend", app.plan.subjects.size, takes_focus: false, at => entry(app, at))
  })
}
