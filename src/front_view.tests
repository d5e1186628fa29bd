import ./collection { Subject }
import ./fixtures { two_rows }
import ./floor { Case, Floor }
import ./generators { plan_with_rows }
import ./grid { Direction, Room, Square }
import ./librarian { Librarian }
import ./sketch { plan_of, sketch, walk }

test "a face is shown from its front, with its room to grow on the right" {
  var floor = sketch([".", "^"])
  walk(edit floor, 0, 0, "")
  librarian = Librarian.new(plan_of(floor, [("A", 102), ("B", 15)]))
  expect librarian.screen.contains("│aaaaaaaaaaaaaaaaaaa_____│")
  expect librarian.screen.contains("│aaaaaaaabbbb____________│")
}

test "both faces of a case are shown, even one that's off the path" {
  var floor = sketch(["=", "."])
  walk(edit floor, 0, 1, "")
  librarian = Librarian.new(plan_of(floor, [("A", 500)]))
  expect librarian.line_with("north").contains("south")
  expect librarian.screen.contains("░ aaa")
}

test "at a column to a centimetre, a face shows each book on its own shelf" (seed: u64) {
  app = App.new(plan_with_rows(seed))
  for bay in app.layout.bays {
    var frame = Frame.new((bay.shelving.width, bay.shelving.shelves))
    draw_face(edit frame, app, bay.face)
    var expected = List.filled(bay.shelving.shelves, Text(""))
    for stretch in bay.stretches {
      expected[stretch.level].add(
        "{palette.letter(stretch.subject)}".repeat(stretch.end - stretch.start)
      )
    }

    expect frame.text().trim_end()
      == expected.map(books => books.pad_end(bay.shelving.width, '_')).join("\n")
  }
}

// Returns the words on a line of the front view, where line 1 has the labels.
fn words_on_line(librarian: Librarian, number: Size) -> List<Text> {
  lines = librarian.screen.lines()
  title = lines.find_where(line => line.contains("From the front")) else panic("it isn't shown")
  parts = lines[title + number].split_text("│").list()
  parts[parts.size - 2].words().map(word => Text(word))
}

fn label_line(librarian: Librarian) -> Text { words_on_line(librarian, 1).join(" ") }

fn standing_at(rows: [Str], x: Int, y: Int) -> Librarian {
  var floor = sketch(rows)
  walk(edit floor, x, y, "")
  var librarian = Librarian.new(plan_of(floor, []))
  librarian.press("l".repeat(x) + "j".repeat(y))
  librarian
}

test "labels that don't fit are shortened to the row's number and an initial" {
  expect label_line(standing_at([".v.", ">.<", ".^."], 1, 1)) == "4N 1E 2S 3W"
  expect label_line(standing_at([".v.", "..<", ".^."], 1, 1)) == "3N 1S 2W"
}

test "labels that fit are given in full" {
  expect label_line(standing_at([".v.", "...", "..."], 1, 1)) == "Row 1 south"
  expect label_line(standing_at([".v.", "...", ".^."], 1, 1)) == "Row 2 north Row 1 south"
}

test "whichever faces are shown, each label is whole, and in full if they all fit" {
  chosen = each(1..16)  // This has a bit for each direction.
  faces = Direction.all
    .filter(way => (chosen >> Int(way)) & 1 == 1)
    .map(way => Face { square: Square { x: 1, y: 1 }.step(way.opposite()), direction: way })

  // The path passes some other rows first, so that the numbers have up to three digits.
  rows_before = each(0, 8, 98)
  var floor = Floor.new(Room { width: 24, depth: 20 })
  for face in faces {
    floor.place(face.square, Case { facing: face.direction, is_double_sided: false })
  }

  for at in 0..rows_before {
    (x, y) = (4 + at % 10 * 2, at / 10 * 2)
    floor.place(Square { x, y }, Case { facing: :south, is_double_sided: false })
    walk(edit floor, x, y + 1, "")
  }

  walk(edit floor, 1, 1, "")
  var librarian = Librarian.new(plan_of(floor, []), size: (each(80, 25), 24))
  librarian.press("lj")
  numbers = faces.map(face => librarian.app.layout.row_number(face))
  full = List.filled_by(faces.size, at => "Row {numbers[at]} {faces[at].direction.name}")
  short = List.filled_by(
    faces.size,
    at => "{numbers[at]}{["N", "E", "S", "W"][Int(faces[at].direction)]}",
  )
  shelves = words_on_line(librarian, 2)
  all_fit = List.filled_by(faces.size, at => full[at].size <= shelves[at].size).all(fits => fits)
  expect label_line(librarian) == (if all_fit { full } else { short }).join(" ")
}

test "the letters start again after Z, from the front and on the map" {
  var plan = two_rows([])
  plan.subjects = List.filled_by(53, at => Subject {
    name: "Subject {at}",
    length: if at < 51 { 0 } else { 216 },
  })

  librarian = Librarian.new(plan)
  for shelf in 0..6 {
    letter = if shelf < 3 { "Z" } else { "a" }
    expect words_on_line(librarian, 2 + shelf) == [letter.repeat(19) + "_____"]
  }

  expect librarian.tiles(0, 0)[1] == "1Zaa"
}
