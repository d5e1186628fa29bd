// The lines that the Floor and Subjects pages show while any pin is too high or ignored.
import extra/term_ui as ui
import ./palette
import ./pins { PinStatus, Trouble }

pub fn show(statuses: [PinStatus]) {
  for trouble in Trouble.all {
    count = statuses.count(status => status.trouble() == trouble)
    if count == 0 { continue }
    warning = "{count.with_noun("pin", "pins")} {trouble.title} ({palette.pin_mark(trouble)})"
    ui.label(warning, style: palette.trouble)
  }
}
