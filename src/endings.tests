// These tests run the real main as a process on a simulated machine, where a signal can kill it.
import json
import unix { SignalKind }
import server/scenarios {
  HostProcess, read_file, read_file_bytes, set_disk_fault, start_command, wait, write_file,
}
import ./example
import ./librarian { after }
import ./main
import ./plan { Plan }

// The ways for a run to end, with the key or the signal for each.
pub table Ending | keys: Str | signal: SignalKind? {
  quit           | "q"       | none
  ctrl_c         | "\x03"    | none
  stop           | ""        | :term
  hang_up        | ""        | :hup
}

fn Ending.ask_of(self, program: HostProcess) {
  if @signal is some(signal) { program.signal(signal) } else { program.type_text(@keys) }
}

fn plan_in_scene(name: Str) -> Plan? { json.decode_saved<Plan>(try read_file_bytes(name)) }

test "no request to stop cuts a slow save short, whenever it comes" with scenarios {
  set_time_limit(120s)
  (first, is_replaced, delay) = (each(Ending.all), each(false, true), 150ms * each(0..8))
  opened = json.encode(Plan.new())
  scenarios.run(main.main, autostart: false, files: [("plan.json", opened.bytes)], () => {
    program = start_command("plan.json", has_terminal: true)
    wait(1s)
    if is_replaced { write_file("plan.json", json.encode(example.plan())) }
    set_disk_fault(:slow(100ms))
    program.type_text("s")
    wait(delay + 1ms)
    first.ask_of(program)

    // Someone who's impatient asks again, while the last save is going on.
    wait(30ms)
    program.signal(:hup)
    wait(30ms)
    program.signal(:term)
    expect program.wait_for_exit(10s) is not none
    set_disk_fault(:ok)
    expect plan_in_scene("plan.json")
      == if is_replaced { example.plan() } else { after("s").app.plan }
    expect plan_in_scene("plan.json.unsaved-1")
      == if is_replaced { after("s").app.plan } else { none }
    expect read_file_bytes("plan.json.before-1") == opened.bytes
    expect read_file_bytes("plan.json.before-2") is none
    expect program.stderr().contains("plan.json.before-1")
  })
}

type SyncMs = Int where 20 <= it <= 100
type Tenths = Int where 1 <= it <= 40

fn subjects_saved() -> Int { plan_in_scene("plan.json")?.subjects.size else 0 }

// There are no cases, so every subject is listed as overflow.
fn subjects_printed() -> Int { read_file("signs.txt")?.count("Art") else 0 }

// Keys take no time here, so these are slowed by printing the signs to a slow disk. The signs also
// tell how far the program has got.
test "while keys are waiting, a change is saved within a second, and outlasts any ending" (
  adds: [Bool; 40],
  sync_ms: SyncMs,
  tenths: Tenths,
  ending: Ending,
) with scenarios {
  set_time_limit(120s)
  add = "2aArt\r1\r"
  scenarios.run(main.main, autostart: false, () => {
    program = start_command("plan.json", has_terminal: true)
    wait(1s)
    set_disk_fault(:slow(Duration.from_ms(sync_ms)))
    program.type_text(add + adds.map(is_added => if is_added { add + "3p" } else { "3p" }).join(""))

    var printed = List<Int>()
    for tenth in 0..tenths {
      wait(100ms)
      printed.push(subjects_printed())
      if tenth >= 10 { expect subjects_saved() >= printed[tenth - 10] }
    }

    ending.ask_of(program)
    expect program.wait_for_exit(if ending.signal is none { 60s } else { 1s }) is not none
    expect subjects_saved() >= subjects_printed() and program.stderr() == ""
    if ending.signal is none {
      expect subjects_saved() == 1 + adds.count(is_added => is_added)
    }
  })
}
