// Who may use the files that a run makes.
import file_details
import io
import json
import sockets { FakeSignals }
import system { FakeDisk, FakeEnv, FakeLog, FakeStdin, FakeStdout }
import unix { FakeTerminal, Metadata }
import ./example
import ./librarian { after }
import ./machine { main_with, open_branch, plan_in, put_plan }
import ./main
import ./plan { Plan }

with Env = FakeEnv { vars: Map(), arguments: ["plan.json"] },
  Fs, Disk, FileInfo, FileControl = FakeDisk.new(),
  Log = FakeLog.new(),
  Signals = FakeSignals.new(),
  Stdin = FakeStdin { input: [], stays_open: true },
  Stdout, Console = FakeStdout.new(),
  Terminal = FakeTerminal.new()

type Rights = Int where 0 <= it <= 7

// The program runs as root or as the librarian, in a group with the same number.
table Id    | number: Int {
  root      | 0
  librarian | 1000
  colleague | 1001
}

fn metadata_of(name: Str) -> Metadata {
  file_details.metadata("./{name}", follow: true) else panic("there's no {name}")
}

fn mode_of(name: Str) -> Int? { file_details.metadata("./{name}", follow: true)?.mode }

fn rights_to(file: Metadata, user: Id, groups: [Id]) -> Int {
  if file.user == user.number { return file.mode / 64 % 8 }
  if groups.any(group => group.number == file.group) { file.mode / 8 % 8 } else { file.mode % 8 }
}

// ## Spare files

test "a plan's copy is as private as the plan, and its printouts aren't" {
  run_as_written()
  (mode, of_copy) = each((0o600, 0o600), (0o640, 0o640), (0o644, 0o644), (0o664, 0o644))
  _ = open_branch()
  file_details.chmod("branch.json", mode)
  Stdin.after(1s, "x3spq")
  expect main.main() == 0 and mode_of("branch.json") == mode
  expect mode_of("branch.json.before-1") == of_copy
  expect mode_of("branch.txt") == 0o644 and mode_of("signs.txt") == 0o644
}

test "unsaved work is as private as the plan was when it was opened, if it had a file" {
  run_as_written()
  had_file = each(true, false)
  if had_file { io.save_private("plan.json", json.encode(Plan.new())) }
  Stdin.after(2s, "sq")
  exit_code = main_with(1s, () => {
    put_plan(example.plan())
    file_details.chmod("plan.json", if had_file { 0o644 } else { 0o600 })
  })

  expect exit_code == 1 and mode_of("plan.json.unsaved-1") == if had_file { 0o600 } else { 0o644 }
}

test "spare files keep out everyone whom the plan did, and are otherwise as open as any new file" (
  rights: [Rights; 3],
  owner: Id,
  group: Id,
  is_root: Bool,
) {
  run_as_written()
  set_time_limit(120s)
  Fs.default_umask = each(0o002, 0o022, 0o077)
  Fs.ignores_modes = true
  put_plan(Plan.new())
  file_details.chown("plan.json", owner.number, group.number)
  file_details.chmod("plan.json", rights[0] * 64 + rights[1] * 8 + rights[2])
  opened = metadata_of("plan.json")
  runner = if is_root { Id.root } else { Id.librarian }
  (Fs.user, Fs.group) = (runner.number, runner.number)

  Stdin.after(2s, "sq")
  exit_code = main_with(1s, () => {
    io.remove("plan.json")
    io.save("plan.json", json.encode(example.plan()))
  })

  memberships: List<List<Id>> = [[], [runner], [group], [runner, group]]
  new_file = metadata_of("plan.json")
  expect exit_code == 1 and new_file.mode == 0o666 & ~Fs.default_umask
  for spare in [metadata_of("plan.json.before-1"), metadata_of("plan.json.unsaved-1")] {
    for user in Id.all.filter(id => id != runner or id == owner) {
      for groups in memberships {
        expect rights_to(spare, user, groups) & ~rights_to(opened, user, groups) == 0
      }
    }

    expect spare.mode & ~new_file.mode == 0
    if is_root or (owner == runner and (group == runner or rights[1] == rights[2])) {
      expect spare.mode == opened.mode & new_file.mode
    }
  }
}

// ## A plan whose file has gone

test "a plan whose file is removed is written again, as private as it was" {
  run_as_written()
  (mode, again) = each((0o600, 0o600), (0o640, 0o640), (0o664, 0o644))
  name: Path = each("plan.json", "linked.json")
  io.save(name, json.encode(Plan.new()))
  file_details.chmod(name, mode)
  if not io.exists("plan.json") { file_details.make_symlink(name, "plan.json") }
  Stdin.after(2s, "s")
  Stdin.after(4s, "ldq")
  expect main_with(each(1s, 3s), () => io.remove(name)) == 0
  expect plan_in(name) == after("sld").app.plan and mode_of("plan.json") == again
}

test "a read-only plan whose file is removed can be saved from then on" {
  run_as_written()
  put_plan(Plan.new())
  file_details.chmod("plan.json", 0o400)
  Stdin.after(1s, "s")
  Stdin.after(4s, "ldq")
  expect main_with(2s, () => io.remove("plan.json")) == 0
  expect plan_in("plan.json") == after("sld").app.plan and mode_of("plan.json") == 0o600
}
