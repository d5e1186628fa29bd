// When the plan is saved, and what happens if it can't be.
import file_details
import io
import sockets { FakeSignals }
import system { FakeDisk, FakeEnv, FakeLog, FakeStdin, FakeStdout }
import tasks
import unix { FakeTerminal }
import ./endings { Ending }
import ./example
import ./fixtures { two_rows }
import ./librarian { after }
import ./machine {
  expect_told, has_logged, has_printed_a_plan, main_with, plan_in, put_plan, shows_not_saved,
  spare_files,
}
import ./main
import ./session { time_to_stop }

with Env = FakeEnv { vars: Map(), arguments: ["plan.json"] },
  Fs, Disk, FileInfo, FileControl = FakeDisk.new(),
  Log = FakeLog.new(),
  Signals = FakeSignals.new(),
  Stdin = FakeStdin { input: [], stays_open: true },
  Stdout, Console = FakeStdout.new(),
  Terminal = FakeTerminal.new()

// What the librarian, and the rest of the world, can do while the program runs.
table Event    | keys: Str {
  place_case   | "sl"
  undo         | "u"
  replace_file | ""
  remove_file  | ""
  fill_disk    | ""
  free_disk    | ""
}

fn plan_after(events: [Event]) -> Plan { after(events.map(event => event.keys).join("")).app.plan }

fn is_replaced_after(events: [Event]) -> Bool {
  events.last_where(event => event is :replace_file | :remove_file) == :replace_file
}

// Gives each event a second, which is time for a save, and then looks at the screen and the file.
fn play(events: [Event]) {
  for at, event in events {
    was_warned = shows_not_saved()
    match event {
      :place_case | :undo => {}
      :replace_file => put_plan(example.plan())
      :remove_file => _ = Fs.files.swap_remove("plan.json")
      :fill_disk => Fs.free_bytes = 0
      :free_disk => Fs.free_bytes = 1_000_000
    }

    _ = tasks.sleep(1s)
    so_far = events[..at + 1]
    if was_warned and not shows_not_saved() { expect plan_in("plan.json") == plan_after(so_far) }
    if shows_not_saved() { expect is_replaced_after(so_far) or Fs.free_bytes == 0 }
    if is_replaced_after(so_far) { expect plan_in("plan.json") == example.plan() }
  }
}

// ## While all goes well

test "no file is made until there's something to keep" {
  run_as_written()
  Stdin.after(2s, "lq")
  expect main.main() == 0 and not Fs.files.has("plan.json")
}

test "a change is saved in about half a second, even while the keys keep coming" {
  run_as_written()
  for at in 0..10 { Stdin.after(1s + 100ms * at, "sl") }
  Stdin.after(3s, "q")
  expect main_with(1600ms, () => { expect Fs.files.has("plan.json") }) == 0
}

test "a plan is saved through a link, and its copy and its list go beside the link" {
  run_as_written()
  io.make_folders("kept")
  put_plan(two_rows([100, 100]), "kept/real.json")
  file_details.make_symlink("kept/real.json", "branch.json")
  Env.arguments = ["branch.json"]
  expect_told("x3s", "The shelf list is in branch.txt.")
  expect file_details.link_target("branch.json") == "kept/real.json"
  expect plan_in("kept/real.json").floor.cases.size == 5 and io.list_names("kept") == ["real.json"]
  expect io.list_names(".") == ["branch.json", "branch.json.before-1", "branch.txt", "kept"]
}

// ## When the disk is full

test "a plan that can't be saved is reported at once, and printed at the end" {
  run_as_written()
  Fs.free_bytes = 0
  Stdin.after(1s, "s")
  Stdin.after(3s, "q")
  expect main.main() == 1 and Stdout.out.contains("Not saved")
  expect Stdout.out.contains(`"is_double_sided":false`)
}

test "a save that failed is tried again without being asked" {
  run_as_written()
  Fs.free_bytes = 0
  Stdin.after(1s, "s")
  Stdin.after(5s, "q")
  exit_code = main_with(3s, () => {
    expect Stdout.out.contains("Not saved")
    Fs.free_bytes = 1_000_000
    _ = tasks.sleep(600ms)
    expect Fs.files.has("plan.json") and not shows_not_saved()
  })

  expect exit_code == 0 and plan_in("plan.json").floor.cases.size == 1
}

// ## When something else has the file

test "a file that something else has changed is kept, and so is this run's plan" {
  run_as_written()
  Stdin.after(1s, "s")
  Stdin.after(3s, "ld")
  Stdin.after(5s, "q")
  exit_code = main_with(2s, () => put_plan(example.plan()))
  expect exit_code == 1 and has_logged("something else has changed the file")
  expect plan_in("plan.json") == example.plan()
    and plan_in("plan.json.unsaved-1") == after("sld").app.plan
}

test "a file that's replaced after the last change is reported, even if a later one is undone" {
  run_as_written()
  Stdin.after(1s, "s")
  if each(false, true) {
    Stdin.after(3s, "ld")
    Stdin.after(4s, "u")
  }

  Stdin.after(5s, "q")
  exit_code = main_with(2s, () => put_plan(example.plan()))
  expect exit_code == 1 and has_logged("something else has changed the file")
  expect plan_in("plan.json") == example.plan()
    and plan_in("plan.json.unsaved-1") == after("s").app.plan
}

test "a file that's removed after the last change is written again" {
  run_as_written()
  Stdin.after(1s, "s")
  Stdin.after(3s, "q")
  expect main_with(2s, () => _ = Fs.files.swap_remove("plan.json")) == 0
  expect plan_in("plan.json").floor.cases.size == 1
}

test "another run that's stuck in a save doesn't take this run's work down with it" {
  run_as_written()
  Stdin.after(2s, "s")
  closed_at = each(2100ms, 3s, 10s)
  Signals.after(closed_at, :hup)
  _ = main_with(1s, () => io.update("plan.json", _ => {
    // By then this run would have been killed.
    _ = tasks.sleep(closed_at + time_to_stop - 1s)
    expect io.exists("plan.json.unsaved-1")
    json.encode(example.plan()).into_bytes()
  }))

  expect plan_in("plan.json.unsaved-1") == after("s").app.plan
}

test "keys still work promptly while another run is stuck in a save" {
  run_as_written()
  Stdin.after(2s, "s")
  Stdin.after(6s, "ldq")
  exit_code = main_with(1s, () => io.update("plan.json", _ => {
    _ = tasks.sleep(6s)
    expect plan_in("plan.json.unsaved-1") == after("sld").app.plan
    json.encode(example.plan()).into_bytes()
  }))

  expect exit_code == 1
}

// ## Any of those, in any order

test "whatever happens, the plans that were opened and made are in files, or the librarian is told" (
  drawn: List<Event>,
  ending: Ending,
  had_file: Bool,
) {
  run_as_written()
  set_time_limit(120s)
  events = drawn.first_items(12)
  if had_file { put_plan(Plan.new()) }
  opened = copy Fs.files.get("plan.json")

  // The events begin after a second, by when the program has opened the file.
  for at, event in events {
    if not event.keys.is_empty() { Stdin.after(1100ms + 1s * at, event.keys) }
  }

  end = 1100ms + 1s * events.size
  if ending.signal is some(signal) {
    Signals.after(end, signal)
  } else {
    Stdin.after(end, ending.keys)
  }

  exit_code = main_with(1s, () => play(events))
  expect Signals.exit_signal == ending.signal
  if is_replaced_after(events) { expect plan_in("plan.json") == example.plan() }
  has_copy = Fs.files.has("plan.json.before-1")
  expect has_logged("as it was opened") == has_copy
  if has_copy {
    expect events.has(:place_case) and Fs.files.get("plan.json.before-1") == opened
  } else if had_file and events.has(:place_case) {
    expect Fs.files.get("plan.json") == opened or (exit_code == 1 and Fs.free_bytes == 0)
  }

  others = spare_files().filter(name => name != "plan.json.before-1")
  if exit_code != 1 {
    expect exit_code == if ending is :quit { 0 } else { 130 }
    expect others == [] and not has_printed_a_plan()
    if events.has(:place_case) { expect plan_in("plan.json") == plan_after(events) }
  } else if Fs.free_bytes == 0 {
    expect events.has(:place_case) and others == []
    expect Stdout.out.contains(json.encode(plan_after(events)))
  } else {
    expect events.has(:place_case) and is_replaced_after(events) and not has_printed_a_plan()
    expect others == ["plan.json.unsaved-1"] and has_logged("plan.json.unsaved-1")
    expect plan_in("plan.json.unsaved-1") == plan_after(events)
  }
}
