// A small branch library to try things on. It has one leap, and too many children's books.
import ./collection { Subject }
import ./floor { Case, Face, Floor, Shelving }
import ./grid { Direction, Room, Square }
import ./plan { Plan }

const childrens_corner = Face { square: Square { x: 4, y: 8 }, direction: :north }

const subjects: List<Subject> = [
  Subject { name: "Fiction", length: 4752 },
  Subject { name: "000-299 Ideas", length: 1250 },
  Subject { name: "300 Society", length: 1800 },
  Subject { name: "500 Science", length: 1400 },
  Subject { name: "600 Technology", length: 2100 },
  Subject { name: "700 Arts", length: 1650 },
  Subject { name: "900 History", length: 2168 },
  Subject { name: "Picture books", length: 800, is_childrens: true, pin: childrens_corner },
  Subject { name: "Junior fiction", length: 600, is_childrens: true },
  Subject { name: "Junior facts", length: 450, is_childrens: true },
]

const start = Square { x: 1, y: 1 }

const legs: List<(Direction, Int)> = [
  (:east, 10),
  (:west, 6),
  (:south, 2),
  (:east, 6),
  (:west, 6),
  (:south, 2),
  (:east, 6),
  (:south, 2),
  (:west, 10),
  (:north, 2),
]

pub fn plan() -> Plan {
  var floor = Floor.new(Room {})
  for x in 1..=11 {
    floor.place(Square { x, y: 0 }, Case { facing: :south, is_double_sided: false })
  }

  for x in 6..=11 {
    for y in [2, 4] {
      floor.place(Square { x, y }, Case { facing: :south, is_double_sided: true })
    }
  }

  low_case = Case { facing: :north, is_double_sided: false, shelving: Shelving { shelves: 3 } }
  for x in 1..=4 { floor.place(Square { x, y: 8 }, low_case) }
  for y in 5..=7 {
    floor.place(Square { x: 0, y }, Case { facing: :east, is_double_sided: false })
  }

  _ = floor.extend_path(start)
  var at = start
  for (direction, metres) in legs {
    for _ in 0..metres {
      at = at.step(direction)
      if not floor.extend_path(at) { panic("the example's path is on open floor") }
    }
  }

  Plan { floor, subjects }
}
