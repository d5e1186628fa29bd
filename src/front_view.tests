import ./librarian { Librarian }
import ./sketch { furnished, plan_of, sketch, walk }

test "a face is shown from its front, with its room to grow on the right" {
  var floor = sketch([".", "^"])
  walk(edit floor, 0, 0, "")
  librarian = Librarian.new(plan_of(floor, [("A", 102), ("B", 15)]))
  expect librarian.screen.contains("│aaaaaaaaaaaaaaaaaaa_____│")
  expect librarian.screen.contains("│aaaaaaaabbbb____________│")
}

test "both faces of a case are shown, even one that's off the path" {
  var floor = sketch(["=", "."])
  walk(edit floor, 0, 1, "")
  librarian = Librarian.new(plan_of(floor, [("A", 500)]))
  expect librarian.line_with("north").contains("south")
  expect librarian.screen.contains("░ aaa")
}

test "at a column to a centimetre, a face shows each book on its own shelf" (seed: u64) {
  app = App.new(furnished(seed))
  for bay in app.layout.bays {
    var frame = Frame.new((bay.shelving.width, bay.shelving.shelves))
    draw_face(edit frame, app, bay.face)
    var expected = List.filled(bay.shelving.shelves, Text(""))
    for stretch in bay.stretches {
      expected[stretch.level].add(
        "{palette.letter(stretch.subject)}".repeat(stretch.end - stretch.start)
      )
    }

    expect frame.text().trim_end()
      == expected.map(books => books.pad_end(bay.shelving.width, '_')).join("\n")
  }
}

// Returns what stands above each face's shelves.
fn label_line(librarian: Librarian) -> Text {
  lines = librarian.screen.lines()
  title = lines.find_where(line => line.contains("From the front")) else panic("it isn't shown")
  parts = lines[title + 1].split_text("│").list()
  parts[parts.size - 2].words().list().join(" ")
}

fn standing_at(rows: [Str], x: Int, y: Int) -> Librarian {
  var floor = sketch(rows)
  walk(edit floor, x, y, "")
  var librarian = Librarian.new(plan_of(floor, []))
  librarian.press("l".repeat(x) + "j".repeat(y))
  librarian
}

test "labels that don't fit are shortened to the row's number and an initial" {
  expect label_line(standing_at([".v.", ">.<", ".^."], 1, 1)) == "4N 1E 2S 3W"
  expect label_line(standing_at([".v.", "..<", ".^."], 1, 1)) == "3N 1S 2W"
}

test "labels that fit are given in full" {
  expect label_line(standing_at([".v.", "...", "..."], 1, 1)) == "Row 1 south"
  expect label_line(standing_at([".v.", "...", ".^."], 1, 1)) == "Row 2 north Row 1 south"
}
