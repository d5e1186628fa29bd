import ./librarian { after, answers }

test "a case's shelves are changed, and the next case is the same" {
  librarian = after("se" + answers(["3", "60", "40"]) + "ls")
  expect librarian.app.case_at_cursor()?.shelving == Shelving { shelves: 3, width: 60, spacing: 40 }
}

test "a number that's out of range changes nothing" {
  librarian = after("se" + answers(["3", each("9", "101", "9e1", "99999999999999999999")]))
  expect librarian.screen.contains("Type a whole number from 10 to 100.")
  expect librarian.app.case_at_cursor()?.shelving == Shelving {}
}

test "there are no shelves to change on open floor" {
  expect after("e").screen.contains("Put the cursor on a case")
}

test "new options pour the collection again" {
  var librarian = after("sjp\r2aTales\t9\t \r")
  expect librarian.screen.contains("2.88 m shelved")
  librarian.press("o" + answers(["0", "70"]))
  expect librarian.screen.contains("1.8 m shelved  7.2 m overflow")
}

test "the room shrinks only as far as its cases and its path" {
  keys = each("llsho", "llp\rho")
  expect after(keys + answers(["20", "130", "4", "2"])).screen.contains("from 3 to 100")
  expect after(keys + answers(["20", "130", "4", "3"])).screen.contains("3 × 9 m")
}

test "the cursor stays in a room that shrinks" {
  expect after("llljjjo" + answers(["20", "130", "4", "2", "1"])).screen.contains("2 × 1 m, at 2,1")
}
