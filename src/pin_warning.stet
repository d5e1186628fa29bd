// The lines that the Floor and Subjects pages show while any pin is too high or ignored.
import extra/term_ui as ui
import ./layout { Layout }
import ./palette
import ./plan { Plan }

fn warn(count: Int, trouble: Str, mark: Char) {
  if count == 0 { return }
  ui.label("{count.with_noun("pin", "pins")} {trouble} ({mark})", style: palette.trouble)
}

pub fn show(plan: Plan, layout: Layout) {
  var too_high = 0
  for at in 0..plan.subjects.size {
    if layout.is_pin_too_high(at, plan) { too_high += 1 }
  }

  warn(layout.pins.count(status => status.is_ignored()), "ignored", palette.ignored_pin)
  warn(too_high, "too high", palette.too_high_pin)
}
