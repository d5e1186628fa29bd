import ./collection { max_length }
import ./settings { GrowthPercent }

// These subjects all go straight on, so a shelf's level and row make no difference.
fn lone_shelf(width: ShelfWidth, top: Int) -> Shelf { Shelf { width, top, level: 0, row: 0 } }

const low = lone_shelf(100, 130)
const high = lone_shelf(100, 131)

fn adult(length: Length) -> Subject { Subject { name: "Adult", length } }
fn childrens(length: Length) -> Subject { Subject { name: "Young", length, is_childrens: true } }

fn pour_unpinned(shelves: [Shelf], subjects: [Subject], settings: Settings) -> List<Placement> {
  pour(shelves, subjects, subjects.map(_ => Bounds { pin: none, end: shelves.size }), settings)
}

// Writes each subject as its pieces and then its overflow.
fn poured(shelves: [Shelf], subjects: [Subject], settings: Settings = Settings {}) -> List<Text> {
  pour_unpinned(shelves, subjects, settings).map(placement => {
    placement.pieces.map(piece => "{piece.shelf}:{piece.start}-{piece.end} ").join("")
      + "+{placement.overflow}"
  })
}

test "subjects share a shelf, and run on to the next when it has only room to grow" {
  expect poured([high, low], [adult(50), adult(50), adult(70)])
    == ["0:0-50 +0", "0:50-80 1:0-20 +0", "1:20-80 +10"]
}

test "room to grow is rounded up" {
  narrow = lone_shelf(90, 40)
  expect poured([narrow], [adult(90)], Settings { growth_percent: 25 }) == ["0:0-67 +23"]
}

test "children's books skip the high shelves, which later subjects don't go back to" {
  expect poured([high, low, high, low], [adult(10), childrens(100), adult(70)])
    == ["0:0-10 +0", "1:0-80 3:0-20 +0", "3:20-80 +10"]
}

test "children's books that fit nowhere leave the shelves to the next subject" {
  expect poured([high], [childrens(30), adult(30)]) == ["+30", "0:0-30 +0"]
}

test "with no shelves everything overflows, and an empty subject takes no room" {
  expect poured([], [adult(max_length)]) == ["+{max_length}"]
  expect poured([low], [adult(0), adult(5)]) == ["+0", "0:0-5 +0"]
}

type SmallLength = Int where 0 <= it <= 200

// The model lays out every centimetre that may hold books, and hands them out one at a time.
test "pouring matches shelving one centimetre at a time" (
  sizes: List<(ShelfWidth, Bool)>,
  amounts: List<(SmallLength, Bool)>,
  growth_percent: GrowthPercent,
) {
  shelves = sizes.map(((width, is_high)) => lone_shelf(width, if is_high { 131 } else { 130 }))
  subjects = amounts.map(((length, is_childrens)) => Subject { name: "S", length, is_childrens })
  var slots = List<(Int, Int)>()
  for index, shelf in shelves {
    for offset in 0..shelf.width {
      if (offset + 1) * 100 <= shelf.width * (100 - growth_percent) { slots.push((index, offset)) }
    }
  }

  placements = pour_unpinned(shelves, subjects, Settings { growth_percent, childrens_height: 130 })
  var next = 0
  for at, subject in subjects {
    var expected = List<(Int, Int)>(), actual = List<(Int, Int)>()
    first_free = next
    for slot in first_free..slots.size {
      if expected.size < subject.length and not (subject.is_childrens and sizes[slots[slot].0].1) {
        expected.push(slots[slot])
        next = slot + 1
      }
    }

    for piece in placements[at].pieces {
      for offset in piece.start..piece.end { actual.push((piece.shelf, offset)) }
    }

    expect actual == expected and placements[at].overflow == subject.length - expected.size
  }
}
