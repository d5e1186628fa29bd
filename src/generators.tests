// Generates plans for tests, from drawn values or from a seed.
import random
import ./collection { Length, Start, Subject }
import ./floor { Case, Floor, Shelving }
import ./grid { Direction, Room, Square }
import ./plan { Plan }
import ./settings { GrowthPercent, Settings }

// A generated floor is 6 by 5 m, so that cases and steps often meet. Its squares are numbered in
// reading order.
pub type SquareNumber = Int where 0 <= it < 30

pub type Amount = Int where 0 <= it <= 1000
pub type LowHeight = Int where 0 <= it <= 250

pub data Scatter {
  cases: List<(SquareNumber, Direction, Bool, Shelving)>,
  strokes: List<(SquareNumber, List<Direction>)>,
  subjects: List<(Amount, Bool)>,
  growth_percent: GrowthPercent,
  childrens_height: LowHeight,
}

fn square_of(number: SquareNumber) -> Square { Square { x: number % 6, y: number / 6 } }

pub fn Scatter.floor(self) -> Floor {
  var floor = Floor.new(Room { width: 6, depth: 5 })
  for (number, facing, is_double_sided, shelving) in @cases {
    floor.place(square_of(number), Case { facing, is_double_sided, shelving })
  }

  for (number, moves) in @strokes {
    var at = square_of(number)
    _ = floor.extend_path(at)
    for move in moves {
      if floor.extend_path(at.step(move)) { at = at.step(move) }
    }
  }

  floor
}

pub fn Scatter.plan(self) -> Plan {
  var subjects = List<Subject>()
  for at, (length, is_childrens) in @subjects {
    subjects.push(Subject { name: "Subject {at}", length, is_childrens })
  }

  settings = Settings { growth_percent: @growth_percent, childrens_height: @childrens_height }
  Plan { floor: @floor(), subjects, settings }
}

fn any_direction(edit rng: random.Rng) -> Direction { Direction.all[rng.below(4)] }

fn add_row(edit floor: Floor, edit rng: random.Rng) {
  facing = any_direction(edit rng)
  var at = square_of(rng.below(30))
  for _ in 0..1 + rng.below(5) {
    shelving = Shelving {
      width: 10 + rng.below(20),
      shelves: 1 + rng.below(3),
      spacing: 10 * (1 + rng.below(6)),
    }

    if floor.room.has(at) {
      floor.place(at, Case { facing, is_double_sided: rng.below(3) > 0, shelving })
    }

    at = at.step(facing.left())
  }
}

// It starts in front of a face, and mostly keeps straight on.
fn add_stroke(edit floor: Floor, edit rng: random.Rng) {
  faces = floor.faces()
  face = faces[rng.below(faces.size)]
  var at = face.front(), heading = face.direction.turned(if rng.below(2) == 0 { 1 } else { 3 })
  if not floor.extend_path(at) { return }
  for _ in 0..rng.below(10) {
    has_moved = floor.extend_path(at.step(heading))
    if has_moved { at = at.step(heading) }
    if not has_moved or rng.below(5) == 0 { heading = any_direction(edit rng) }
  }
}

// A Scatter seldom has two cases side by side, or a path that passes them. This has rows of small
// cases, a path that goes along them either way and wanders, and about enough books to fill them.
pub fn plan_with_rows(seed: u64) -> Plan {
  var rng = random.new(seed), floor = Floor.new(Room { width: 6, depth: 5 })
  for _ in 0..2 + rng.below(4) { add_row(edit floor, edit rng) }
  for _ in 0..2 + rng.below(6) { add_stroke(edit floor, edit rng) }

  var subjects = List<Subject>()
  for at in 0..1 + rng.below(6) {
    length = Length(rng.below([1, 20, 150, 400][rng.below(4)]))
    subjects.push(Subject { name: "Subject {at}", length, is_childrens: rng.below(3) == 0 })
  }

  settings = Settings {
    growth_percent: rng.below(50),
    childrens_height: 10 * rng.below(15),
    longest_walk: 1 + rng.below(5),
  }

  Plan { floor, subjects, settings }
}

// A plan with rows, but with more and smaller subjects that are told where to start.
pub fn plan_with_starts_and_pins(seed: u64) -> Plan {
  var plan = plan_with_rows(seed), rng = random.new(~seed)
  faces = plan.floor.faces()
  plan.subjects = List.filled_by(1 + rng.below(9), at => Subject {
    name: "Subject {at}",
    length: Length(rng.below([1, 20, 60, 150][rng.below(4)])),
    is_childrens: rng.below(3) == 0,
    start: Start.all[rng.below(4)],
    pin: if rng.below(3) == 0 { faces[rng.below(faces.size)] } else { none },
  })

  plan
}

// A plan with starts and pins that's mostly children's books, with a height near that of the bottom
// shelves.
pub fn plan_for_children(seed: u64) -> Plan {
  var plan = plan_with_starts_and_pins(seed), rng = random.new(seed ^ 1)
  plan.settings.childrens_height = 10 * (2 + rng.below(5)) - rng.below(2)
  for edit subject in plan.subjects { subject.is_childrens = rng.below(4) > 0 }
  plan
}
