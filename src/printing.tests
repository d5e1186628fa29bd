// What p and s write, where it goes, and what the screen then says.
import json
import sockets { FakeSignals }
import system { FakeDisk, FakeEnv, FakeLog, FakeStdin, FakeStdout }
import tasks
import unix { FakeTerminal }
import ./example
import ./fixtures { two_rows }
import ./machine { expect_told, main_with, open_branch, plan_in, put_plan, shows }
import ./main
import ./plan { Plan }
import ./questions { list_of, signs_of }

with Env = FakeEnv { vars: Map(), arguments: ["plan.json"] },
  Fs, Disk, FileInfo, FileControl = FakeDisk.new(),
  Log = FakeLog.new(),
  Signals = FakeSignals.new(),
  Stdin = FakeStdin { input: [], stays_open: true },
  Stdout, Console = FakeStdout.new(),
  Terminal = FakeTerminal.new()

// ## The signs

test "p writes the signs to a file" {
  run_as_written()
  Env.arguments = ["--example", "plan.json"]
  expect_told("3p", "The signs are in signs.txt.")
  expect Fs.files["signs.txt"] == signs_of(example.plan())
}

// ## The shelf list

test "s writes the shelf list, which isn't a change to the plan or a step of undo" {
  run_as_written()
  opened = open_branch()
  Stdin.after(1s, "3s")
  Stdin.after(3s, "u")
  Stdin.after(5s, "q")
  exit_code = main_with(2s, () => {
    expect shows("The shelf list is in branch.txt.") and shows("s shelf list") and shows("q quit")
    _ = tasks.sleep(2s)
    expect shows("There's nothing to undo.")
  })

  expect exit_code == 0 and Fs.files["branch.txt"] == list_of(two_rows([100, 100]))
  expect Fs.files["branch.json"] == opened and Log.lines == []
  expect Fs.files.keys().sorted() == ["branch.json", "branch.txt"]
}

test "each shelf list replaces the last, and is of the plan on the screen at that key" {
  run_as_written()
  _ = open_branch()
  Stdin.after(1s, "3s")
  Stdin.after(2s, "1jc3su")
  Stdin.after(4s, "sq")
  exit_code = main_with(3s, () => {
    expect Fs.files["branch.txt"] == "Shelved: 0 m\nOverflow: 2 m\n  A: 1 m\n  B: 1 m\n".bytes
  })

  expect exit_code == 0 and Fs.files["branch.txt"] == list_of(two_rows([100, 100]))
}

test "s writes no shelf list on another page, or in a form" {
  run_as_written()
  _ = open_branch()
  Stdin.after(1s, each("s", "2s", "3os\x7f\r", "3p"))
  Stdin.after(2s, "q")
  expect main.main() == 0 and not Fs.files.has("branch.txt")
}

test "if the shelf list can't be written the screen says why, and the plan is still saved" {
  run_as_written()
  name = each("branch", "a long way down/".repeat(6) + "branch")
  _ = open_branch("{name}.json")
  Fs.folders["{name}.txt"] = true
  Stdin.after(1s, "3s")
  Stdin.after(3s, "1x")
  Stdin.after(5s, "q")
  exit_code = main_with(2s, () => {
    expect shows("The shelf list wasn't written: it's a folder ({name.first_bytes(6)}")
  })

  expect exit_code == 0 and json.decode_saved<Plan>(Fs.files["{name}.json"]).floor.cases.size == 5
}

test "on a full disk the last shelf list is left whole" {
  run_as_written()
  _ = open_branch()
  Fs.files["branch.txt"] = list_of(example.plan()).into_bytes()
  Fs.free_bytes = 100
  expect_told("3s", "The shelf list wasn't written: the disk is full (branch.txt)")
  expect Fs.files["branch.txt"] == list_of(example.plan())
}

// ## The shelf list's name

test "the shelf list is beside the plan, with .txt in place of the name's last dot and the rest" {
  run_as_written()
  (name, list) = each(
    ("plans/branch.v2.json", "plans/branch.v2.txt"),
    ("old.plans/branch", "old.plans/branch.txt"),
    ("branch.", "branch.txt"),
    (".branch.json", ".branch.txt"),
    ("plans/.branch", "plans/.txt"),
  )
  _ = open_branch(name)
  expect_told("3s", "The shelf list is in {list}.")
  expect Fs.files.get(list) == list_of(two_rows([100, 100])) and Fs.files.size == 2
}

test "if no plan is named, the shelf list is floor-plan.txt" {
  run_as_written()
  Env.arguments = []
  Stdin.after(1s, "3sq")
  expect main.main() == 0 and Fs.files.keys() == ["floor-plan.txt"]
  expect Fs.files["floor-plan.txt"] == "Shelved: 0 m\nOverflow: 0 m\n".bytes
}

test "a path that doesn't end in a name has no shelf list" {
  run_as_written()
  (name, reason) = each(
    ("nowhere/..", "the plan has no file name"),
    ("nowhere/.", "the path or the operation is invalid (nowhere/..…"),
  )
  Env.arguments = [name]
  expect_told("3s", "The shelf list wasn't written: {reason}")
  expect Fs.files.is_empty()
}

// ## Why a printout wasn't written

test "a folder is named first for the signs, and last for the shelf list" {
  run_as_written()
  _ = open_branch()
  Env.arguments = ["branch.json", "--signs", "out"]
  for name in ["out", "branch.txt"] { Fs.folders[name] = true }
  expect_told("3p", `The signs weren't written: "out": it's a folder`)
  expect_told("3s", "The shelf list wasn't written: it's a folder (branch.txt)")
}

test "the plan's own file is named for the shelf list, and not for the signs" {
  run_as_written()
  opened = open_branch("branch.txt")
  Env.arguments = ["branch.txt", "--signs", "branch.txt"]
  expect_told("3p", "The signs weren't written: that's the plan's own file")
  expect_told("3s", "The shelf list wasn't written: that's the plan's own file (branch.txt)")
  expect Fs.files["branch.txt"] == opened
}

test "another plan's file is named for the shelf list, and not for the signs" {
  run_as_written()
  _ = open_branch()
  Env.arguments = ["branch.json", "--signs", "branch.txt"]
  put_plan(example.plan(), "branch.txt")
  expect_told("3p", "The signs weren't written: that file holds another plan")
  expect_told("3s", "The shelf list wasn't written: that file holds another plan (branch.txt)")
  expect plan_in("branch.txt") == example.plan()
}
