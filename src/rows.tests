import ./generators { Scatter, plan_with_rows }
import ./layout { Layout }
import ./sketch { plan_of, sketch, walk }

fn described(floor: Floor) -> List<Text> {
  Layout.of(plan_of(floor, [])).rows.map(row => {
    "{row.faces[0].direction.name} " + row.faces.map(face => face.square.label()).join(" ")
  })
}

test "a row runs from the reader's left, whichever way it faces" {
  expect described(sketch(["=="])) == ["south 1,1 2,1", "north 2,1 1,1"]
  expect described(sketch(["|", "|"])) == ["west 1,1 1,2", "east 1,2 1,1"]
}

test "a gap or a case that faces away ends a row" {
  expect described(sketch(["v=.v^"])) == ["south 1,1 2,1", "north 2,1", "south 4,1", "north 5,1"]
}

test "rows are numbered along the path" {
  var floor = sketch(["v.v.v", "....."])
  walk(edit floor, 4, 1, "ww")
  expect described(floor) == ["south 5,1", "south 3,1", "south 1,1"]
}

test "every face is in exactly one row" (scatter: Scatter) {
  floor = scatter.floor()
  faces = find(floor, Map()).flat_map(row => row.faces)
  expect faces.all(face => floor.has_face(face)) and Set.of(faces).size == faces.size
  expect faces.size == floor.cases.values().sum(case => if case.is_double_sided { 2 } else { 1 })
}

test "rows are whole, run from left to right, and are numbered as the path reaches them" (
  seed: u64,
) {
  plan = plan_with_rows(seed)
  layout = Layout.of(plan)
  for face in plan.floor.faces() {
    faces = layout.rows[layout.row_number(face) - 1].faces
    at = faces.find(face) else panic("it isn't in its row")
    expect faces.get(at + 1)
      == if plan.floor.has_face(face.on_right()) { face.on_right() } else { none }
  }

  reached = Set.of(layout.bays.map(bay => layout.row_number(bay.face))).keys()
  expect reached == List.filled_by(reached.size, at => at + 1)
}

test "a subject's rows are just those that hold some of it" (seed: u64) {
  plan = plan_with_rows(seed)
  layout = Layout.of(plan)
  for subject in 0..plan.subjects.size {
    bays = layout.bays.filter(bay => bay.stretches.any(stretch => stretch.subject == subject))
    expected = Set.of(bays.map(bay => layout.row_number(bay.face))).keys()
    expect layout.rows_of_subject[subject].map(row => row + 1) == expected
  }
}

expect numbers([4, 0, 2, 1]) == "1-3, 5" and numbers([]) == ""
