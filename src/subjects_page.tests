import ./collection { Start }
import ./fixtures { south, two_rows }
import ./floor { Case, Face, Floor }
import ./grid { Room, Square }
import ./librarian { Librarian, after, down, left, right, up }
import ./questions { beginning }
import ./sketch { plan_of }

fn listed(librarian: Librarian) -> Text {
  librarian.app.plan.subjects.map(subject => "{subject.name}={subject.length}").join(" ")
}

test "a subject is typed in, and what doesn't fit is reported" {
  librarian = after("sjp\r2aArt\r5.5\r")
  expect listed(librarian) == "Art=550"
  expect librarian.line_with("Art").words().list()
    == ["│", "a", "Art", "5.5", "m", "1", "1.18", "m", "│"]
  expect librarian.line_with("Floor").contains("4.32 m shelved  1.18 m overflow")
}

test "a new subject goes after the selected one" {
  expect listed(after("2aA\r1\raC\r3\r{up}aB\r2\r")) == "A=100 B=200 C=300"
}

test "a subject is marked as children's" {
  expect after("2aTales\t3\t \r").app.plan.subjects[0].is_childrens
}

test "a subject is changed, or left alone after Esc" {
  expect listed(after("2aArt\r1\res\t0\r")) == "Arts=1000"
  expect listed(after("2aArt\r1\res\t0\x1b")) == "Art=100"
}

test "a bad length stays in the form, to be corrected" {
  var librarian = after("2aArt\r{each("-1", "1.234", "ten", "1000000.01", "")}\r")
  expect listed(librarian) == "" and librarian.screen.contains("Type metres")
  librarian.press("\x152\r")
  expect listed(librarian) == "Art=200"
}

test "a blank name is refused, and the focus goes back to it" {
  expect listed(after("2a \r1\rLaw\r")) == "Law=100"
}

test "subjects are moved as far as the ends of the list" {
  expect listed(after("2aA\r1\raB\r2\raC\r3\r[[[")) == "C=300 A=100 B=200"
  expect listed(after("2aA\r1\raB\r2\r{up}]]")) == "B=200 A=100"
}

test "subjects are removed until there are none" {
  expect listed(after("2aA\r1\raB\r2\rx")) == "A=100"
  expect listed(after("2aA\r1\raB\r2\rxxxe[")) == ""
}

test "a start is chosen in the form, and shown in the list" {
  steps = each(0..4)
  librarian = after("2aArt\t1\t\t{right.repeat(steps)}\r")
  expect librarian.app.plan.subjects[0].start == Start.all[steps]
  expect librarian.line_with("Art").words().list().join(" ")
    == "│ a Art {["", "new shelf ", "new case ", "new row "][steps]}1 m 1 m │"
}

test "the form shows every start, and which one is chosen" {
  librarian = after("2a\t\t\t{right}")
  expect librarian.line_with("Start ←").contains("straight on   new shelf   new case   new row")
  expect librarian.highlighted.contains("new shelf") and librarian.highlighted.count("new") == 1
}

test "a start stays with a subject that's edited or moved, and a change of it can be undone" {
  var librarian = after("2aA\r1\raB\t2\t\t{right}{right}\res\r[")
  expect listed(librarian) == "Bs=200 A=100"
  expect librarian.app.plan.subjects.map(subject => subject.start) == [:new_case, :straight_on]
  librarian.press("e\t\t\t{left}\r")
  expect librarian.line_with("Bs").contains("new shelf")
  librarian.press("u")
  expect librarian.line_with("Bs").contains("new case")
}

test "a pin is listed, and selecting it says how much is unused before it" {
  var plan = two_rows([1000, 200, 300])
  plan.subjects[2].pin = south(7)
  var librarian = Librarian.new(plan)
  librarian.press("2")
  expect librarian.line_with(" C ").contains(" at 7,1 south ")
  expect not librarian.screen.contains("unused") and not librarian.screen.contains("ignored")
  librarian.press(down + down)
  expect librarian.screen.contains("9.6 m is unused before this pin")
}

test "an ignored pin is marked and warned of, until a change of order makes it work" {
  var plan = two_rows([100, 100, 100])
  plan.subjects[1].pin = south(5)
  plan.subjects[2].start = :new_case
  plan.subjects[2].pin = south(2)
  var librarian = Librarian.new(plan)
  expect librarian.screen.contains("1 pin ignored (×)")
  librarian.press("2" + down + down)
  expect librarian.screen.contains("1 pin ignored (×)")
  expect librarian.line_with(" C ").contains("× at 2,1 south")
  expect not librarian.line_with(" B ").contains("×")
  expect librarian.screen.contains(
    "This pin is out of order, so the subject uses its start: new case."
  )

  librarian.press("[")
  expect librarian.screen.contains("3.32 m is unused before this pin")
  expect not librarian.screen.contains("ignored") and not librarian.screen.contains("×")
  librarian.press(down)
  expect librarian.screen.contains("7.64 m is unused before this pin")
  librarian.press("1")
  expect not librarian.screen.contains("ignored")
}

test "the longest pin fits in 80 columns, beside a name and large lengths" {
  corner = Square { x: 99, y: 99 }
  var floor = Floor.new(Room { width: 100, depth: 100 })
  floor.place(corner, Case { facing: :north, is_double_sided: false })
  var plan = plan_of(floor, [("Picture books", 9_999_999)])
  plan.subjects[0].is_childrens = true
  plan.subjects[0].pin = Face { square: corner, direction: :north }
  var librarian = Librarian.new(plan)
  librarian.press("2")
  expect librarian.line_with("Picture").words().list().join(" ")
    == "│ a Picture books children's × at 100,100 north 99999.99 m 99999.99 m │"
}

// There's a double-sided case at 2,3, and B is about to be pinned. The cursor is at 2,3.
fn pinning_b() -> Librarian {
  var librarian = Librarian.new(two_rows([100, 100]))
  librarian.press("ljjd2{down}p")
  librarian
}

test "where there's no face Enter only says so, and Esc goes back with nothing changed" {
  var librarian = pinning_b()
  before = copy librarian.app.plan
  librarian.press("{right.repeat(6)}{down}")
  expect librarian.screen.contains("m, at 8,4") and librarian.screen.contains("to pin B.")
  librarian.press("\t\r")
  expect librarian.screen.contains("There's no face here")
    and librarian.screen.contains("m, at 8,4")
  librarian.press(each("", "hhhhhhk") + "\x1b")
  expect librarian.app.plan == before and librarian.highlighted.contains(" B ")
  expect librarian.screen.contains("Subjects, in shelf order")
}

test "Tab chooses among the faces in the front view, and Enter pins to the chosen one" {
  var librarian = pinning_b()
  librarian.press(up)
  for (label, face) in [("Row 2 north", "2,3 north"), ("Row 1 south", "2,1 south")] {
    expect librarian.highlighted.contains(label) and librarian.highlighted.count("Row") == 1
    expect librarian.screen.contains("At {face}, Enter pins B.")
    librarian.press("\t")
  }

  librarian.press("\r")
  expect librarian.line_with(" B ").contains("at 2,3 north") and librarian.app.form is none
  expect librarian.screen.contains("7.64 m is unused before this pin")
  expect beginning(librarian.app.plan, 1) == "shelf 1 at 2,3"
}

test "the choice starts again where the cursor moves to" {
  var librarian = pinning_b()
  librarian.press("\tkl\r")
  expect librarian.app.plan.subjects[1].pin == south(3)
}

test "while a face is being chosen, the other keys leave the plan alone" {
  var librarian = pinning_b()
  before = copy librarian.app.plan
  librarian.press("xsrmpcuo3q")
  expect librarian.app.plan == before and librarian.screen.contains("Enter pins B.")
}

test "c clears a pin, and pinning and clearing are each one step of undo" {
  var librarian = pinning_b()
  unpinned = copy librarian.app.plan
  librarian.press("\t\r")
  pinned = copy librarian.app.plan
  expect pinned.subjects[1].pin?.label() == "2,3 south"
  librarian.press("cc")
  expect librarian.app.plan == unpinned and librarian.screen.contains("This subject has no pin.")
  librarian.press("u")
  expect librarian.app.plan == pinned
  librarian.press("u")
  expect librarian.app.plan == unpinned
}

test "there's nothing to pin in an empty list" { expect after("2pc").app.page is :subjects }
