import ./collection { Subject }
import ./generators { Scatter }
import ./sketch { plan_of, sketch, walk }

test "a case fills from the top shelf down, and each shelf from the left" {
  var floor = sketch(["vv", ".."])
  walk(edit floor, 0, 1, "e")
  layout = Layout.of(plan_of(floor, [("Art", 100), ("Law", 342)]))
  expect layout.bays[0].stretches[..3] == [
    Stretch { subject: 0, level: 0, start: 0, end: 72 },
    Stretch { subject: 0, level: 1, start: 0, end: 28 },
    Stretch { subject: 1, level: 1, start: 28, end: 72 },
  ]
  expect layout.bays[1].stretches == [Stretch { subject: 1, level: 0, start: 0, end: 10 }]
  expect layout.capacity() == 864 and layout.overflow() == 0
}

test "a face that the path doesn't pass holds nothing" {
  var floor = sketch(["vv", ".."])
  walk(edit floor, 0, 1, "")
  layout = Layout.of(plan_of(floor, [("Art", 500)]))
  expect layout.bays.size == 1 and layout.overflow() == 68
}

test "children's books start on the highest shelf that's wholly within the height" {
  var floor = sketch(["v", "."])
  walk(edit floor, 0, 1, "")
  var plan = Plan { floor, subjects: [Subject { name: "Tales", length: 10, is_childrens: true }] }
  expect Layout.of(plan).bays[0].stretches[0].level == 2
  plan.settings.childrens_height = 129
  expect Layout.of(plan).bays[0].stretches[0].level == 3
  plan.settings.childrens_height = 39
  expect Layout.of(plan).overflow() == 10
}

test "the books on the real cases are in order, within reach and all accounted for" (
  scatter: Scatter,
) {
  plan = scatter.plan()
  layout = Layout.of(plan)
  var shelved = List.filled(plan.subjects.size, 0), last_subject = 0
  for bay in layout.bays {
    shelving = plan.floor.case_of(bay.face).shelving
    var last_end = (0, 0)
    for stretch in bay.stretches {
      expect stretch.subject >= last_subject and (stretch.level, stretch.start) >= last_end
      expect stretch.start == 0 or (stretch.level, stretch.start) == last_end
      expect stretch.level < shelving.shelves
      expect stretch.end * 100 <= shelving.width * (100 - plan.settings.growth_percent)
      height = 10 + (shelving.shelves - stretch.level) * shelving.spacing
      expect not plan.subjects[stretch.subject].is_childrens
        or height <= plan.settings.childrens_height
      shelved[stretch.subject] += stretch.end - stretch.start
      last_subject = stretch.subject
      last_end = (stretch.level, stretch.end)
    }
  }

  for at, subject in plan.subjects {
    expect shelved[at] + layout.placements[at].overflow == subject.length
  }
}
