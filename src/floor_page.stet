// The page on which the librarian arranges the room.
import extra/term_ui as ui
import extra/tui { Key }
import ./app { App }
import ./floor_map
import ./front_view
import ./grid { Direction }
import ./legend
import ./pin_warning

table keys_for(direction: Direction) -> [Key; 2] {
  :north => [:up, :char('k')]
  :east  => [:right, :char('l')]
  :south => [:down, :char('j')]
  :west  => [:left, :char('h')]
}

fn pressed_direction() -> Direction? {
  for direction in Direction.all {
    for key in keys_for(direction) {
      if ui.is_pressed(key) { return direction }
    }
  }

  none
}

fn arranging_keys(edit app: App) {
  if pressed_direction() is some(direction) { app.move_cursor(direction) }
  if ui.is_pressed(:char('s'), help: "single") { app.place_case(is_double_sided: false) }
  if ui.is_pressed(:char('d'), help: "double") { app.place_case(is_double_sided: true) }
  if ui.is_pressed(:char('r'), help: "turn") { app.turn_case() }
  if ui.is_pressed(:char('m'), help: "move") { app.pick_up_case() }
  if ui.is_pressed(:char('e'), help: "shelves") { app.open_shelving() }
  if ui.is_pressed(:char('x'), help: "remove") { app.remove_case() }
  if ui.is_pressed(:char('p'), help: "path") { app.start_drawing() }
  if ui.is_pressed(:char('c'), help: "cut the path") { app.cut_path() }
  if ui.is_pressed(:char('n'), help: "next break") { app.visit_break() }
}

fn drawing_keys(edit app: App) {
  if pressed_direction() is some(direction) { app.draw_step(direction) }
  if ui.is_pressed(:backspace, help: "step back") { app.erase_step() }
  if ui.is_pressed(:enter, help: "finish") or ui.is_pressed(:escape) or ui.is_pressed(:char('p')) {
    app.resume_arranging()
  }
}

fn carrying_keys(edit app: App) {
  if pressed_direction() is some(direction) { app.move_cursor(direction) }
  if ui.is_pressed(:enter, help: "put down") or ui.is_pressed(:char('m')) { app.put_down_case() }
  if ui.is_pressed(:escape, help: "cancel") { app.resume_arranging() }
}

fn pinning_keys(edit app: App) {
  if pressed_direction() is some(direction) { app.move_cursor(direction) }
  if ui.is_pressed(:tab, help: "next face") { app.choose_next_face() }
  if ui.is_pressed(:enter, help: "pin") { app.pin_subject() }
  if ui.is_pressed(:escape, help: "cancel") { app.stop_pinning() }
}

// The name comes last, since a long one is cut short.
fn pinning_hint(app: App) -> Text {
  name = app.plan.subjects[app.selected].name
  face = app.chosen_face() else return "Move to a face with the arrows, to pin {name}."
  "At {face.label()}, Enter pins {name}."
}

// Returns what the status line says when there's no notice.
pub fn hint(app: App) -> Text {
  if app.mode is :pinning(_) { return pinning_hint(app) }
  if app.mode is :drawing {
    return "Walk with the arrows, and keep the shelves on your left hand."
  }

  if app.mode is :carrying(from) { return "Carry the case from {from.label()} with the arrows." }
  if app.plan.floor.cases.is_empty() {
    return "Move with the arrows, and place a case with s or d."
  }

  if app.plan.floor.path.is_empty() {
    return "Press p in front of the first case to draw the path."
  }

  var troubles = List<Text>()
  missed = app.layout.faces_off_path()
  if missed > 0 {
    troubles.push("The path misses {missed.with_noun("face", "faces")} (░).")
  }

  if not app.layout.breaks.is_empty() {
    troubles.push("Browsers lose the thread at the red marks.")
  }

  troubles.join(" ")
}

const side_width = 26

pub fn show(edit app: App) {
  room = app.plan.floor.room
  ui.row(height: :fill, () => {
    ui.panel("{room.width} × {room.depth} m, at {app.cursor.label()}", () => {
      ui.canvas((edit frame) => floor_map.draw(edit frame, app))
    })

    ui.column(width: :fixed(side_width), () => {
      pin_warning.show(app.layout.pins)  // Here it takes no room from the map.
      legend.show(app)
      front_view.show(app)
    })
  })

  match app.mode {
    :arranging => arranging_keys(edit app)
    :drawing => drawing_keys(edit app)
    :carrying(_) => carrying_keys(edit app)
    :pinning(_) => pinning_keys(edit app)
  }
}
