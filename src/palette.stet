// Each subject has a color, and a letter for terminals and eyes that can't tell the colors apart.
// Both repeat in a long list, but neighbours always differ.
import extra/tui { Style }
import ./pins { Trouble }

const letters = "abcdefghijklmnopqrstuvwxyzABCDEFGHIJKLMNOPQRSTUVWXYZ"

// Light colors, on which black is easy to read. Red is kept for trouble.
const backgrounds: [u8; 11] = [75, 215, 114, 183, 221, 80, 218, 149, 111, 180, 152]

pub const trouble = Style { color: :red, bold: true }
pub const faint = Style { dim: true }

pub table pin_mark(wrong: Trouble?) -> Char {
  none            => '◆'
  some(:too_high) => '▲'
  some(:ignored)  => '×'
}

pub fn letter(subject: Size) -> Char { Char(letters[subject % letters.size]) }

pub fn style(subject: Size) -> Style {
  Style { color: :numbered(16), background: :numbered(backgrounds[subject % backgrounds.size]) }
}
