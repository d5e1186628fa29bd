// These tests run the real main as a process on a simulated machine, where a signal can kill it.
import json
import unix { SignalKind }
import server/scenarios {
  HostProcess, read_file_bytes, set_disk_fault, start_command, wait, write_file,
}
import ./example
import ./librarian { after }
import ./main
import ./plan { Plan }

// The ways for a run to end, with the key or the signal for each.
pub table Ending | keys: Str | signal: SignalKind? {
  quit           | "q"       | none
  ctrl_c         | "\x03"    | none
  stop           | ""        | :term
  hang_up        | ""        | :hup
}

fn Ending.ask_of(self, program: HostProcess) {
  if @signal is some(signal) { program.signal(signal) } else { program.type_text(@keys) }
}

fn plan_in_scene(name: Str) -> Plan? { json.decode_saved<Plan>(try read_file_bytes(name)) }

test "no request to stop cuts a slow save short, whenever it comes" with scenarios {
  set_time_limit(120s)
  (first, is_replaced, delay) = (each(Ending.all), each(false, true), 150ms * each(0..8))
  opened = json.encode(Plan.new())
  scenarios.run(main.main, autostart: false, files: [("plan.json", opened.bytes)], () => {
    program = start_command("plan.json", has_terminal: true)
    wait(1s)
    if is_replaced { write_file("plan.json", json.encode(example.plan())) }
    set_disk_fault(:slow(100ms))
    program.type_text("s")
    wait(delay + 1ms)
    first.ask_of(program)

    // Someone who's impatient asks again, while the last save is going on.
    wait(30ms)
    program.signal(:hup)
    wait(30ms)
    program.signal(:term)
    expect program.wait_for_exit(10s) is not none
    set_disk_fault(:ok)
    expect plan_in_scene("plan.json")
      == if is_replaced { example.plan() } else { after("s").app.plan }
    expect plan_in_scene("plan.json.unsaved-1")
      == if is_replaced { after("s").app.plan } else { none }
    expect read_file_bytes("plan.json.before-1") == opened.bytes
    expect read_file_bytes("plan.json.before-2") is none
    expect program.stderr().contains("plan.json.before-1")
  })
}
