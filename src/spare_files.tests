// Which spare files a run leaves beside the plan. Who may use them is in permissions.tests.
import json
import sockets { FakeSignals }
import system { FakeDisk, FakeEnv, FakeLog, FakeStdin, FakeStdout }
import tasks
import unix { FakeTerminal }
import ./example
import ./librarian { after }
import ./machine {
  has_logged, has_printed_a_plan, main_with, plan_in, put_plan, shows_not_saved, spare_files,
}
import ./main
import ./plan { Plan }

with Env = FakeEnv { vars: Map(), arguments: ["plan.json"] },
  Fs, Disk, FileInfo, FileControl = FakeDisk.new(),
  Log = FakeLog.new(),
  Signals = FakeSignals.new(),
  Stdin = FakeStdin { input: [], stays_open: true },
  Stdout, Console = FakeStdout.new(),
  Terminal = FakeTerminal.new()

// ## FILE.before-N

test "the plan as it was opened is kept, by a run that changes it and no other" {
  run_as_written()
  Env.arguments = ["--example", "plan.json"]
  Stdin.after(1s, "q")
  expect main.main() == 0 and spare_files() == []
  opened = copy Fs.files["plan.json"]

  Env.arguments = ["plan.json"]
  Stdin.after(1s, "jln23")
  Stdin.after(3s, "q")
  expect main.main() == 0 and spare_files() == [] and Log.lines == []

  Stdin.after(1s, "jlc")
  Stdin.after(3s, "s")
  Stdin.after(5s, "q")
  expect main.main() == 0
    and has_logged("plan.json.before-1")
    and plan_in("plan.json").floor.path.is_empty()
  expect spare_files() == ["plan.json.before-1"] and Fs.files["plan.json.before-1"] == opened

  Env.arguments = ["--print", "plan.json.before-1"]
  expect main.main() == 0 and Stdout.out.contains("Shelved: 168.48 m")
  expect Stdout.out.contains("Overflow: 1.22 m")
}

test "each run's copy takes the lowest free number" {
  run_as_written()
  put_plan(Plan.new())
  for number in [1, 3] {
    Fs.files["plan.json.before-{number}"] = "text {number}".into_bytes()
  }

  for (keys, name) in [("sq", "plan.json.before-2"), ("xq", "plan.json.before-4")] {
    opened = copy Fs.files["plan.json"]
    Stdin.after(1s, keys)
    expect main.main() == 0 and has_logged(name) and Fs.files.get(name) == opened
  }

  for number in [1, 3] {
    expect Fs.files["plan.json.before-{number}"] == "text {number}".bytes
  }
}

test "on a disk that stays full, the file is as it was and there's no spare one" {
  run_as_written()
  put_plan(example.plan())
  Fs.free_bytes = 0
  Stdin.after(1s, "jlc")
  Stdin.after(3s, "q")
  expect main_with(2s, () => { expect shows_not_saved() }) == 1 and has_printed_a_plan()
  expect Fs.files["plan.json"] == json.encode(example.plan()).bytes and spare_files() == []
  expect not has_logged("as it was opened")
}

test "the file is left alone until its copy can be written" {
  run_as_written()
  put_plan(example.plan())
  opened = copy Fs.files["plan.json"]
  if each(true, false) { Fs.free_bytes = 0 } else { Fs.denied = ["plan.json.before-1"] }
  Stdin.after(1s, "jlc")
  Stdin.after(5s, "q")
  exit_code = main_with(3s, () => {
    expect shows_not_saved() and Fs.files["plan.json"] == opened
    Fs.free_bytes = 1_000_000
    Fs.denied = []
    _ = tasks.sleep(600ms)
    expect not shows_not_saved()
  })

  expect exit_code == 0 and plan_in("plan.json").floor.path.is_empty()
  expect spare_files() == ["plan.json.before-1"] and Fs.files["plan.json.before-1"] == opened
}

test "a copy that something else removes is reported, and not made again" {
  run_as_written()
  put_plan(Plan.new())
  Stdin.after(1s, "s")
  Stdin.after(3s, "ldq")
  expect main_with(2s, () => _ = Fs.files.swap_remove("plan.json.before-1")) == 0
  expect has_logged("plan.json.before-1")
    and has_logged("changed or removed")
    and spare_files() == []
}

// ## FILE.unsaved-N

test "work that can't be saved goes beside its file, at q and when the terminal is closed" {
  run_as_written()
  put_plan(Plan.new())
  Stdin.after(2s, "s")
  Stdin.after(3s, "q")
  expect main_with(1s, () => put_plan(example.plan())) == 1
  expect has_logged("plan.json.unsaved-1") and not has_printed_a_plan()
  expect plan_in("plan.json.unsaved-1") == after("s").app.plan
    and plan_in("plan.json") == example.plan()

  put_plan(Plan.new())
  Stdin.after(2s, "d")
  Signals.after(3s, :hup)
  _ = main_with(1s, () => put_plan(example.plan()))
  expect Signals.exit_signal == :hup and has_logged("plan.json.unsaved-2")
  expect plan_in("plan.json.unsaved-2") == after("d").app.plan
    and plan_in("plan.json") == example.plan()
  expect plan_in("plan.json.unsaved-1") == after("s").app.plan
}
