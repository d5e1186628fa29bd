// The whole screen, and the keys that work on every page.
import extra/term_ui as ui
import extra/tui { Style }
import ./app { App }
import ./floor_page

fn status_line(app: App) {
  if app.notice.is_empty() {
    ui.label(floor_page.hint(app))
  } else {
    ui.label(app.notice, style: Style { color: :yellow, bold: true })
  }
}

// This runs again after every key or timer, so change the state only inside a handler.
pub fn show(edit app: App) {
  ui.intercept_keys(_ => {
    app.notice.clear()
    false
  })

  floor_page.show(edit app)
  status_line(app)
  if ui.is_pressed(:char('q'), help: "quit") { ui.quit() }
  ui.key_help()
}
