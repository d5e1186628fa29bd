import ./collection { Start }
import ./librarian { Librarian, after }

const up = "\x1b[A"
const right = "\x1b[C"
const left = "\x1b[D"

fn listed(librarian: Librarian) -> Text {
  librarian.app.plan.subjects.map(subject => "{subject.name}={subject.length}").join(" ")
}

test "a subject is typed in, and what doesn't fit is reported" {
  librarian = after("sjp\r2aArt\r5.5\r")
  expect listed(librarian) == "Art=550"
  expect librarian.line_with("Art").words().list()
    == ["│", "a", "Art", "5.5", "m", "1", "1.18", "m", "│"]
  expect librarian.line_with("Floor").contains("4.32 m shelved  1.18 m overflow")
}

test "a new subject goes after the selected one" {
  expect listed(after("2aA\r1\raC\r3\r{up}aB\r2\r")) == "A=100 B=200 C=300"
}

test "a subject is marked as children's" {
  expect after("2aTales\t3\t \r").app.plan.subjects[0].is_childrens
}

test "a subject is changed, or left alone after Esc" {
  expect listed(after("2aArt\r1\res\t0\r")) == "Arts=1000"
  expect listed(after("2aArt\r1\res\t0\x1b")) == "Art=100"
}

test "a bad length stays in the form, to be corrected" {
  var librarian = after("2aArt\r{each("-1", "1.234", "ten", "1000000.01", "")}\r")
  expect listed(librarian) == "" and librarian.screen.contains("Type metres")
  librarian.press("\x152\r")
  expect listed(librarian) == "Art=200"
}

test "a blank name is refused, and the focus goes back to it" {
  expect listed(after("2a \r1\rLaw\r")) == "Law=100"
}

test "subjects are moved as far as the ends of the list" {
  expect listed(after("2aA\r1\raB\r2\raC\r3\r[[[")) == "C=300 A=100 B=200"
  expect listed(after("2aA\r1\raB\r2\r{up}]]")) == "B=200 A=100"
}

test "subjects are removed until there are none" {
  expect listed(after("2aA\r1\raB\r2\rx")) == "A=100"
  expect listed(after("2aA\r1\raB\r2\rxxxe[")) == ""
}

test "a start is chosen in the form, and shown in the list" {
  steps = each(0..4)
  librarian = after("2aArt\t1\t\t{right.repeat(steps)}\r")
  expect librarian.app.plan.subjects[0].start == Start.all[steps]
  expect librarian.line_with("Art").words().list().join(" ")
    == "│ a Art {["", "new shelf ", "new case ", "new row "][steps]}1 m 1 m │"
}

test "the form shows every start, and which one is chosen" {
  librarian = after("2a\t\t\t{right}")
  expect librarian.line_with("Start ←").contains("straight on   new shelf   new case   new row")
  expect librarian.highlighted.contains("new shelf") and librarian.highlighted.count("new") == 1
}

test "a start stays with a subject that's edited or moved, and a change of it can be undone" {
  var librarian = after("2aA\r1\raB\t2\t\t{right}{right}\res\r[")
  expect listed(librarian) == "Bs=200 A=100"
  expect librarian.app.plan.subjects.map(subject => subject.start) == [:new_case, :straight_on]
  librarian.press("e\t\t\t{left}\r")
  expect librarian.line_with("Bs").contains("new shelf")
  librarian.press("u")
  expect librarian.line_with("Bs").contains("new case")
}
