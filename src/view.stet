// The whole screen, and the keys that work on every page.
import extra/term_ui as ui
import extra/tui { Style }
import ./app { App, Page }
import ./collection { metres }
import ./floor_page
import ./form_dialog
import ./palette
import ./signs_page
import ./subjects_page

fn totals(app: App) {
  overflow = app.layout.overflow()
  ui.label("{metres(app.layout.shelved())} m shelved")
  if overflow > 0 {
    ui.label("{metres(overflow)} m overflow", style: palette.trouble)
  }

  breaks = app.layout.breaks.size
  if breaks > 0 {
    ui.label(breaks.with_noun("break", "breaks"), style: palette.trouble)
  }
}

fn top_line(app: App) {
  ui.row(gap: 2, () => {
    ui.row(
      () => for page in Page.all {
        ui.label(" {page.key} {page.title} ", style: Style { reverse: page == app.page })
      }
    )
    ui.spacer()
    totals(app)
  })
}

fn status_line(app: App) {
  if not app.notice.is_empty() {
    for line in app.notice.lines() { ui.label(line, style: Style { color: :yellow, bold: true }) }
    return
  }

  ui.label(match app.page {
    :floor => floor_page.hint(app)
    :subjects => subjects_page.hint(app)
    :signs => signs_page.hint(app)
  })
}

fn common_keys(edit app: App) {
  for page in Page.all {
    if ui.is_pressed(:char(page.key)) { app.page = page }
  }

  if ui.is_pressed(:char('u'), help: "undo") { app.undo() }
  if ui.is_pressed(:char('U'), help: "redo") { app.redo() }
  if ui.is_pressed(:char('o'), help: "options") { app.open_settings() }
  if ui.is_pressed(:char('q'), help: "quit") { ui.quit() }
}

// This runs again after every key or timer, so change the state only inside a handler.
pub fn show(edit app: App) {
  ui.intercept_keys(_ => {
    app.notice.clear()
    false
  })

  top_line(app)
  match app.page {
    :floor => floor_page.show(edit app)
    :subjects => subjects_page.show(edit app)
    :signs => signs_page.show(edit app)
  }

  if app.mode is :arranging { common_keys(edit app) }
  if not app.save_problem.is_empty() { ui.label(app.save_problem, style: palette.trouble) }
  status_line(app)
  ui.key_help()
  form_dialog.show(edit app)
}
