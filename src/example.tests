import ./layout { Layout }

test "the example has one leap, a little overflow and no face that's missed" {
  layout = Layout.of(plan())
  expect layout.breaks.map(found => found.kind) == [:leap(9)]
  expect layout.overflow() == 122 and layout.faces_off_path() == 0
}
