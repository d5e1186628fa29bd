import ./librarian { Librarian }
import ./sketch { furnished, plan_of, sketch, walk }

test "a face is shown from its front, with its room to grow on the right" {
  var floor = sketch([".", "^"])
  walk(edit floor, 0, 0, "")
  librarian = Librarian.new(plan_of(floor, [("A", 102), ("B", 15)]))
  expect librarian.screen.contains("│aaaaaaaaaaaaaaaaaaa_____│")
  expect librarian.screen.contains("│aaaaaaaabbbb____________│")
}

test "both faces of a case are shown, even one that's off the path" {
  var floor = sketch(["=", "."])
  walk(edit floor, 0, 1, "")
  librarian = Librarian.new(plan_of(floor, [("A", 500)]))
  expect librarian.line_with("north").contains("south")
  expect librarian.screen.contains("░ aaa")
}

test "at a column to a centimetre, a face shows each book on its own shelf" (seed: u64) {
  app = App.new(furnished(seed))
  for bay in app.layout.bays {
    var frame = Frame.new((bay.shelving.width, bay.shelving.shelves))
    draw_face(edit frame, app, bay.face)
    var expected = List.filled(bay.shelving.shelves, Text(""))
    for stretch in bay.stretches {
      expected[stretch.level].add(
        "{palette.letter(stretch.subject)}".repeat(stretch.end - stretch.start)
      )
    }

    expect frame.text().trim_end()
      == expected.map(books => books.pad_end(bay.shelving.width, '_')).join("\n")
  }
}
