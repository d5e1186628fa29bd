// Draws the faces at the cursor as a reader sees them, shelf by shelf.
import extra/term_ui as ui
import extra/tui { Frame }
import ./app { App }
import ./floor { Face }
import ./grid { Direction }
import ./layout { Bay }
import ./palette

// Returns the faces of the case at the cursor, or else those that look onto that square.
fn faces_at_cursor(app: App) -> List<Face> {
  is_on_case = app.case_at_cursor() is not none
  Direction.all
    .map(direction => Face {
      square: if is_on_case { app.cursor } else { app.cursor.step(direction.opposite()) },
      direction,
    })
    .filter(face => app.plan.floor.has_face(face))
}

// Every stretch gets at least one column, unless a later one needs it too.
fn draw_books(edit frame: Frame, bay: Bay) {
  for stretch in bay.stretches {
    first = stretch.start * frame.columns / bay.shelving.width
    end = max(stretch.end * frame.columns / bay.shelving.width, first + 1)
    letters = "{palette.letter(stretch.subject)}".repeat(end - first)
    frame.put(first, stretch.level, letters, palette.style(stretch.subject))
  }
}

fn draw_face(edit frame: Frame, app: App, face: Face) {
  bay = app.layout.bay(face)
  empty_shelf = (if bay is none { "░" } else { "_" }).repeat(frame.columns)
  for level in 0..app.plan.floor.case_of(face).shelving.shelves {
    frame.put(0, level, empty_shelf, palette.faint)
  }

  if bay is some(filled) { draw_books(edit frame, filled) }
}

pub fn show(app: App) {
  faces = faces_at_cursor(app)
  shelves = faces.map(face => app.plan.floor.case_of(face).shelving.shelves).max() else return
  ui.panel("From the front", height: :fit, () => ui.row(gap: 1, () => {
    for face in faces {
      ui.column(width: :fill, () => {
        ui.label("Row {app.layout.row_number(face)} {face.direction.name}")
        ui.canvas(height: :fixed(shelves), (edit frame) => draw_face(edit frame, app, face))
      })
    }
  }))
}
