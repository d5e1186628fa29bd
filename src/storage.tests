import sim
import system { FakeDisk }
import tasks
import ./generators { Scatter, plan_with_starts_and_pins }
import ./layout { Layout }
import ./signs

with Fs, Disk, FileInfo, FileControl = FakeDisk.new()

fn numbered(number: u8) -> Plan {
  var plan = Plan.new()
  plan.settings.childrens_height = number
  plan
}

fn on_disk() -> Plan { Storage.open("plan.json").plan }

test "a plan reads back as it was saved" (scatter: Scatter) {
  var storage = Storage.open("plan.json")
  storage.save("plan.json", scatter.plan())
  expect on_disk() == scatter.plan()
}

test "starts and pins read back as they were saved" (seed: u64) {
  var storage = Storage.open("plan.json")
  storage.save("plan.json", plan_with_starts_and_pins(seed))
  expect on_disk() == plan_with_starts_and_pins(seed)
}

// It has every part of the format from before starts and pins, and nothing at its default.
// `stet test --thorough` damages it.
const sample = `
  {
    "floor": {
      "room": {"width": 2, "depth": 3},
      "cases": [[
        {"x": 1, "y": 1},
        {"facing": "north", "is_double_sided": true, "shelving": {"width": 80, "shelves": 4, "spacing": 25}}
      ]],
      "path": [{"x": 1, "y": 0}, {"x": 0, "y": 0}, {"x": 1, "y": 2}]
    },
    "subjects": [{"name": "Contes illustrés", "length": 300, "is_childrens": true}],
    "settings": {"growth_percent": 25, "childrens_height": 60, "longest_walk": 3}
  }
  `

test "a plan that's been written out by hand is read in full" {
  Fs.files["plan.json"] = copy sample.bytes
  plan = on_disk()
  layout = Layout.of(plan)

  // Each face has two shelves that are low enough, and each of those takes 60 cm.
  expect signs.printout(plan, layout).ends_with("Overflow: 0.6 m\n  Contes illustrés: 0.6 m\n")
  expect layout.breaks.map(found => found.kind) == [:leap(4)]
}

fn sample_with_pin(direction: Str) -> Text {
  pin = `{"square": {"x": 1, "y": 1}, "direction": "WAY"}`.replace("WAY", direction)
  sample.replace(`"length": 300`, `"length": 300, "start": "new_row", "pin": ` + pin)
}

test "a start and a pin are read from a file, unless the pin's face doesn't exist" {
  Fs.files["plan.json"] = sample_with_pin("south").into_bytes()
  subject = on_disk().subjects[0]
  expect subject.start is :new_row and subject.pin?.label() == "2,2 south"

  Fs.files["plan.json"] = sample_with_pin("east").into_bytes()
  message = {
    _ = on_disk()
    ""
  } catch e {
    "{e}"
  }

  expect message.contains("has a pin on a face that doesn't exist")
}

test "of two runs that save at once, one wins and the other is told" {
  opened = Storage.open("plan.json")
  is_saved = tasks.map_index(2, run => {
    var storage = copy opened
    storage.save("plan.json", numbered(u8(run))) catch ChangedElsewhere {} { return false }
    true
  })

  expect is_saved.count(it_is => it_is) == 1
  expect is_saved[on_disk().settings.childrens_height]
}

test "a change that couldn't be saved needs no disk once it's undone" {
  var storage = Storage.open("plan.json")
  storage.save("plan.json", numbered(1))
  Fs.denied = ["plan.json"]
  expect storage.save("plan.json", numbered(2)) fails io.Error { .. }
  Fs.denied = []
  Fs.free_bytes = 0
  storage.save("plan.json", numbered(1))
  expect on_disk() == numbered(1) and not storage.needs_saving(numbered(1))
}

test "whatever fails, the file holds a whole plan, and the next save works" {
  var storage = Storage.open("plan.json")
  storage.save("plan.json", numbered(1))
  simulate(() => {
    for number in 2..=3 {
      storage.save("plan.json", numbered(u8(number))) catch _ {}
    }
  })

  expect 1 <= on_disk().settings.childrens_height <= 3
  storage.save("plan.json", numbered(1))
  Disk.restart(Sim.below(9))
  expect on_disk() == numbered(1)
}

fn has_the_sample() -> Bool {
  ["plan.json", "plan.json.before-1"].any(name => Fs.files.get(name) == sample.bytes)
}

test "whatever fails, the plan that was opened is in a file, and it's copied just once" {
  io.save("plan.json", sample)
  var storage = Storage.open("plan.json")
  always(has_the_sample, () => {
    simulate(() => {
      for number in 1..=2 {
        storage.save("plan.json", numbered(u8(number))) catch _ {}
      }
    })

    storage.save("plan.json", numbered(3))
    Disk.restart(Sim.below(9))
  })

  expect on_disk() == numbered(3)
  expect Fs.files.keys().filter(name => name.starts_with("plan.json.")) == ["plan.json.before-1"]
}

test "a power cut at any point leaves the plan that was opened, and no half of a copy" {
  io.save("plan.json", sample)
  var storage = Storage.open("plan.json")
  Disk.power_loss_after = each(0..24)
  storage.save("plan.json", numbered(1)) catch _ {}
  Disk.restart(each(0..10))
  expect has_the_sample()
  if Fs.files.get("plan.json.before-1") is some(kept) { expect kept == sample.bytes }
}
