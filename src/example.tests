import ./layout { Layout }
import ./questions { overflows }
import ./rows

test "the example has one leap, a little overflow and no face that's missed" {
  layout = Layout.of(plan())
  expect layout.breaks.map(found => found.kind) == [:leap(9)]
  expect layout.overflow() == 122 and layout.faces_off_path() == 0
}

test "the picture books stay in their corner, whether Fiction is weeded or grows" {
  var branch = plan()
  expect Layout.of(branch).shelved() == 16848 and branch.subjects[7].pin?.label() == "5,9 north"

  branch.subjects[0].length = 4652
  weeded = Layout.of(branch)
  expect rows.numbers(weeded.rows_of_subject[7]) == "6" and weeded.unused_before_pin(7) == 100
  expect weeded.overflow() == 122

  branch.subjects[0].length = 5052
  expect rows.numbers(Layout.of(branch).rows_of_subject[6]) == "5"
  expect overflows(branch) == [0, 0, 0, 0, 0, 0, 300, 0, 0, 122]
}
