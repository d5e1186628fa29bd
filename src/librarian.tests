// A librarian at a terminal, for tests of the screen.
import extra/term_ui as ui
import ./app { App }
import ./plan { Plan }
import ./view

// What a terminal sends for these keys.
pub const up = "\x1b[A"
pub const down = "\x1b[B"
pub const right = "\x1b[C"
pub const left = "\x1b[D"
pub const end_key = "\x1b[F"

// `highlighted` is the part of the screen that's in reverse video.
pub data Librarian { app: App, session: ui.Session, screen: Text = "", highlighted: Text = "" }

pub fn Librarian.new(take plan: Plan = Plan.new(), size: (Int, Int) = (80, 24)) -> Librarian {
  var librarian = Librarian { app: App.new(plan), session: ui.Session.new(size) }
  librarian.press("")
  librarian
}

pub fn Librarian.press(edit self, keys: Str) {
  @session.send_keys(keys, uses_alt: false)
  frame = @session.render((edit provider) => with ui.View = edit provider { view.show(edit @app) })
  @screen = frame.text()
  @highlighted = ui.highlighted_text(frame)
}

pub fn Librarian.line_with(self, text: Str) -> Text {
  @screen.lines().first_where(line => line.contains(text)) else panic("no {text} in {@screen}")
}

// Returns the two rows of the map that show these squares, as long as the map isn't scrolled.
pub fn Librarian.tiles(self, x: Size, y: Size, count: Size = 1) -> List<Text> {
  lines = @screen.lines()
  border = lines.find_where(line => line.contains(" m, at ")) else panic("there's no map")
  lines[border + 1 + y * 2..][..2].map(line => {
    line.char_list()[1 + x * 4..][..count * 4].map(char => "{char}").join("")
  })
}

// Returns the keys that replace a form's first fields with these answers, and accept it.
pub fn answers(texts: [Str]) -> Text { texts.map(text => "\x15{text}").join("\t") + "\r" }

pub fn after(keys: Str) -> Librarian {
  var librarian = Librarian.new()
  librarian.press(keys)
  librarian
}
