// The whole screen, and the keys that work on every page.
import extra/term_ui as ui
import ./app { App }
import ./floor_page

// This runs again after every key or timer, so change the state only inside a handler.
pub fn show(edit app: App) {
  floor_page.show(edit app)
  if ui.is_pressed(:char('q'), help: "quit") { ui.quit() }
  ui.key_help()
}
