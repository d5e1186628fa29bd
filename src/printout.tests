test "numbers are those that a printout would have, however large the room" {
  expect Kind.shelf_list.may_replace("Row 9900, case 100, at 100,100 west")
  expect Kind.signs.may_replace("For the left end, at 100,10, of the row that faces east:\r\n")
  row = each("0", "01", "-1", "+1", "", "9".repeat(30))
  expect not Kind.shelf_list.may_replace("Row {row}, case 1, at 1,1 south\n")
}

test "a summary is only a first line if nothing is shelved" {
  kind = each(Kind.all)
  expect kind.may_replace("Shelved: 0 m\r\nOverflow: 2 m\r\n")
  expect not kind.may_replace(each("Shelved: 2 m\n", "Shelved: 0 m\r\r\n", "\nShelved: 0 m", "\n"))
}
