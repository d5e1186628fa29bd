// The page that shows the signs as they'll be printed.
import extra/term_ui as ui
import ./app { App }
import ./signs

pub fn hint(app: App) -> Text {
  if app.layout.rows.is_empty() { return "There are no rows yet. Press 1 to place some cases." }
  "{app.layout.rows.size.with_noun("sign", "signs")}. The arrows scroll."
}

pub fn show(edit app: App) {
  ui.panel("Signs", padding: (1, 0), () => ui.scroll_list("signs", app.layout.rows.size, row => {
    for line in signs.sign(row, app.plan, app.layout) { ui.label(line) }
    ui.label("")
  }))

  if ui.is_pressed(:char('p'), help: "print to a file") { app.wanted_printout = :signs }
  if ui.is_pressed(:char('s'), help: "shelf list") { app.wanted_printout = :shelf_list }
}
