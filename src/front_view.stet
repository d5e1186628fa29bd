// Draws the faces at the cursor as a reader sees them, shelf by shelf.
import extra/term_ui as ui
import extra/tui { Frame, Style }
import ./app { App }
import ./floor { Face }
import ./layout { Bay }
import ./palette

// Every stretch gets at least one column, unless a later one needs it too.
fn draw_books(edit frame: Frame, bay: Bay) {
  for stretch in bay.stretches {
    first = stretch.start * frame.columns / bay.shelving.width
    end = max(stretch.end * frame.columns / bay.shelving.width, first + 1)
    letters = "{palette.letter(stretch.subject)}".repeat(end - first)
    frame.put(first, stretch.level, letters, palette.style(stretch.subject))
  }
}

fn draw_face(edit frame: Frame, app: App, face: Face) {
  bay = app.layout.bay(face)
  empty_shelf = (if bay is none { "░" } else { "_" }).repeat(frame.columns)
  for level in 0..app.plan.floor.case_of(face).shelving.shelves {
    frame.put(0, level, empty_shelf, palette.faint)
  }

  if bay is some(filled) { draw_books(edit frame, filled) }
}

fn full_label(app: App, face: Face) -> Text {
  "Row {app.layout.row_number(face)} {face.direction.name}"
}

fn short_label(app: App, face: Face) -> Text {
  "{app.layout.row_number(face)}{face.direction.name.first_bytes(1).upper_ascii()}"
}

const gap = 1

// Shares out the columns that the gaps leave, as evenly as it can.
fn face_widths(columns: Size, count: Size) -> List<Size> {
  room = max(columns - gap * (count - 1), 0)
  List.filled_by(count, at => room * (at + 1) / count - room * at / count)
}

fn side_by_side(app: App, faces: [Face], shelves: Size, columns: Size) {
  widths = face_widths(columns, faces.size)
  var all_fit = true
  for at, face in faces {
    if full_label(app, face).size > widths[at] { all_fit = false }
  }

  ui.row(
    gap: gap,
    () => for at, face in faces {
      ui.column(width: :fixed(widths[at]), () => {
        label = if all_fit { full_label(app, face) } else { short_label(app, face) }
        ui.label(label, style: Style { reverse: app.chosen_face() == face })
        ui.canvas(height: :fixed(shelves), (edit frame) => draw_face(edit frame, app, face))
      })
    },
  )
}

pub fn show(app: App) {
  faces = app.faces_at_cursor()
  shelves = faces.map(face => app.plan.floor.case_of(face).shelving.shelves).max() else return
  ui.panel("From the front", height: :fit, () => {
    ui.with_size(height: :fit, (columns, _) => side_by_side(app, faces, shelves, columns))
  })
}
