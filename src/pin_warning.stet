// The line that the Floor and Subjects pages show while any pin is ignored.
import extra/term_ui as ui
import ./layout { Layout }
import ./palette

pub fn show(layout: Layout) {
  ignored = layout.pins.count(status => status.is_ignored())
  if ignored == 0 { return }
  ui.label(
    "{ignored.with_noun("pin", "pins")} ignored ({palette.ignored_pin})",
    style: palette.trouble,
  )
}
