// How a run starts and ends. The other tests of a whole run are in saving.tests, spare_files.tests,
// permissions.tests, printing.tests, replacing.tests and endings.tests.
import json
import sockets { FakeSignals }
import system { FakeDisk, FakeEnv, FakeLog, FakeStdin, FakeStdout }
import tasks
import unix { FakeTerminal }
import ./fixtures { two_rows }
import ./librarian { down }
import ./machine {
  expect_told, has_logged, main_with, open_branch, plan_in, put_plan, shows, spare_files,
}
import ./older_plan { older_plan, older_printout }
import ./questions { signs_of }

with Env = FakeEnv { vars: Map(), arguments: ["plan.json"] },
  Fs, Disk, FileInfo, FileControl = FakeDisk.new(),
  Log = FakeLog.new(),
  Signals = FakeSignals.new(),
  Stdin = FakeStdin { input: [], stays_open: true },
  Stdout, Console = FakeStdout.new(),
  Terminal = FakeTerminal.new()

// ## Options

test "the example starts a new plan, but never replaces one" {
  run_as_written()
  Env.arguments = ["--example", "plan.json"]
  Stdin.after(1s, "lxq")
  expect main() == 0 and plan_in("plan.json").subjects == example.plan().subjects
  expect main() == 1 and has_logged("already has a plan") and plan_in("plan.json") != example.plan()
}

test "--print needs a plan, but no terminal" {
  run_as_written()
  Terminal.attached = false
  Env.arguments = ["--print", "plan.json"]
  expect main() == 1 and has_logged("no plan to print")
  put_plan(example.plan())
  expect main() == 0 and Stdout.out == signs_of(example.plan())
}

test "--print can't be given with --signs" {
  run_as_written()
  opened = open_branch()
  Env.arguments = ["--print", "branch.json", "--signs", "out.txt"]
  expect main() == 2 and has_logged("--print writes to standard output, so leave out --signs")
  expect Stdout.out == [] and Fs.files.keys() == ["branch.json"]
  expect Fs.files["branch.json"] == opened
}

// ## Opening a plan

test "a file that isn't a sound plan is left alone" {
  run_as_written()
  good = json.encode(example.plan())
  text = each(
    "shopping list",
    "",
    good.replace(`"width":13`, `"width":3`),
    good.replace(`"path":[{"x":1,"y":1}`, `"path":[{"x":1,"y":0}`),
    good.replace(`"path":[{"x":1`, `"path":[{"x":9223372036854775807`),
    good.replace(`"length":800`, `"length":-1`),
    good.replace("Fiction", `\u001b[2J`),
    good.replace("is_childrens", "is_children"),
    good.replace("straight_on", "sideways"),
    good.replace(
      `"length":1250`,
      `"length":1250,"pin":{"square":{"x":0,"y":0},"direction":"south"}`,
    ),
    good.replace(
      `"length":1250`,
      `"length":1250,"pin":{"square":{"x":1,"y":0},"direction":"north"}`,
    ),
  )
  Fs.files["plan.json"] = copy text.bytes
  expect main() == 1 and has_logged("can't read the plan") and Fs.files["plan.json"] == text
}

test "each page has its hint, and keys that only look or are refused leave the file alone" {
  run_as_written()
  opened = open_branch()
  steps = [
    ("2", "The shelves on the path hold 25.92 m, besides their room to grow."),
    ("3", "2 signs. The arrows scroll."),
    ("1m", "Carry the case from 1,1 with the arrows."),
    ("\x1b", "m, at 1,1"),
    ("jjm", "Put the cursor on a case, to move it."),
    ("c", "Put the cursor on the path, to erase it from there to its end."),
  ]
  for at, (keys, _) in steps { Stdin.after(1s + 1s * at, keys) }
  Stdin.after(1s + 1s * steps.size, "q")
  exit_code = main_with(
    500ms,
    () => for (_, notice) in steps {
      _ = tasks.sleep(1s)
      expect shows(notice)
    },
  )

  expect exit_code == 0 and Fs.files.keys() == ["branch.json"] and Fs.files["branch.json"] == opened
}

test "a pin outlasts a new name and the run, until its side of the case is taken away" {
  run_as_written()
  put_plan(two_rows([100, 100]))
  Stdin.after(1s, "ljjd2{down}pk\res\rq")
  expect main() == 0 and plan_in("plan.json").subjects[1].name == "Bs"
  expect plan_in("plan.json").subjects[1].pin?.label() == "2,3 north"

  expect_told("ljjs", "Pin cleared: Bs, at 2,3 north")
  expect plan_in("plan.json").subjects[1].pin is none
}

test "an older plan has no starts or pins, prints as it did, and is left as it was" {
  run_as_written()
  Fs.files["plan.json"] = copy older_plan.bytes
  expect plan_in("plan.json").subjects
    .all(subject => subject.start is :straight_on and subject.pin is none)
  Env.arguments = ["--print", "plan.json"]
  expect main() == 0 and Stdout.out == older_printout.bytes

  Env.arguments = ["plan.json"]
  Stdin.after(1s, "2e\r")
  Stdin.after(3s, "q")
  expect main() == 0 and Fs.files["plan.json"] == older_plan.bytes and spare_files() == []
}

// ## The terminal

test "it says so if there's no terminal" {
  Terminal.attached = false
  expect main() == 1 and has_logged("can't use the terminal")
}

test "q quits, and the terminal is put back" {
  // If the q were lost, the program would rightly keep running.
  run_as_written()
  Stdin.after(1s, "s")
  Stdin.after(2s, "q")
  expect main() == 0 and Terminal.mode is :normal
  expect Stdout.out.contains("████")
}

test "Ctrl-C isn't a success, but the plan is saved" {
  run_as_written()
  Stdin.after(1s, "s\x03")
  expect main() == 130 and plan_in("plan.json").floor.cases.size == 1
}

test "after SIGTERM the terminal is put back, and the next run carries on" {
  run_as_written()  // If the signal were lost, the program would rightly keep running.
  Stdin.after(900ms, "s")
  Signals.after(1s, :term)
  _ = main()
  expect Terminal.mode is :normal and Signals.exit_signal == :term

  Stdin.after(1s, "ldq")
  expect main() == 0 and plan_in("plan.json").floor.cases.size == 2
}
