// shelf-flow [FILE]
//
// Plans how a library's collection flows through its bookcases, and keeps the plan in FILE.
import cli
import error
import file_details
import io
import json
import screen_io { ScreenIo }
import sockets
import terminal
import extra/term_ui as ui
import ./app { App }
import ./example
import ./layout { Layout }
import ./signs
import ./spare { Spare }
import ./storage { Storage }
import ./view

// Plans how a library's collection flows through its bookcases.
data Options {
  file: cli.File?,   // where the plan is kept (default: floor-plan.json)
  example: Bool,     // start a new plan from a small branch library
  signs: cli.File?,  // where p writes the signs (default: signs.txt)
  print: Bool,       // print the signs and the overflow, and don't open the screen
} where not print or signs is none, "--print writes to standard output, so leave out --signs"

Options is cli.Cli { file as "FILE" }

// The limits can't say which files it changes, so this says how. Nothing removes or renames one.
claim never uses files except [files.read, io.update, io.save, Spare.write]

// How long the program has to finish after a signal such as SIGTERM.
const time_to_stop = 5s
const save_interval = 500ms

type Failure { message: LogLine }

data Paths { plan: Path, signs: Path }

type State { app: App, storage: Storage }

fn tell(message: LogLine) { Log.line("shelf-flow: {message}") }

// The librarian can carry on after a failure, and the save is tried again.
fn autosave(path: Path, edit state: State) {
  if state.storage.needs_saving(state.app.plan) and ui.every("save", save_interval) {
    state.app.save_problem.clear()
    state.storage.save(path, state.app.plan) catch e { state.app.save_problem = "Not saved: {e}" }
  }
}

// The plan may have no file yet, so this also compares the places where each would be saved.
fn Paths.lead_to_one_file(self) -> Bool {
  io.is_same_file(@plan, @signs)
    or io.is_within(file_details.resolve_link(@signs), file_details.resolve_link(@plan))
}

fn write_signs(paths: Paths, state: State) {
  if paths.lead_to_one_file() { fail error.other("that's the plan's own file") }
  if storage.holds_plan(paths.signs) { fail error.other("that file holds another plan") }
  io.save(paths.signs, signs.printout(state.app.plan, state.app.layout))
}

fn print_if_asked(paths: Paths, edit state: State) {
  if not replace(edit state.app.wants_printout, false) { return }
  write_signs(paths, state) catch e {
    state.app.notice = "The signs weren't written: {e}"
    return
  }

  state.app.notice = "The signs are in {paths.signs.display()}."
}

// Takes over the terminal, runs the view until it ends, and then puts the terminal back.
fn run_on_screen(paths: Paths, edit state: State) -> ui.Ending {
  (ending, received) = terminal.full_screen(time_to_stop, screen => with ScreenIo = screen.io() {
    ui.run(edit state, (edit draft, edit provider) => with ui.View = edit provider {
      view.show(edit draft.app)
      autosave(paths.plan, edit draft)
      print_if_asked(paths, edit draft)
    })
  }) catch e {
    fail Failure { message: "can't use the terminal: {e}" }
  }

  // If a signal stopped the program, it exits by that signal once main has returned.
  if received is some(signal) { Signals.exit_with_signal(signal) }
  ending
}

// If the plan can't be put in its own file, this says where it is instead, and returns false.
fn last_save(path: Path, edit state: State) -> Bool {
  state.storage.save(path, state.app.plan) catch e {
    unsaved = storage.set_aside(path, state.app.plan) catch second {
      Console.print(json.encode(state.app.plan))
      tell("can't save the plan, so it's printed above: {e}; {second}")
      return false
    }

    tell("can't save the plan, so it's in {unsaved.display()}: {e}")
    return false
  }

  true
}

fn name_copy(original: Spare) {
  name = (original.path else return).display()

  // A file that can't be looked at just now is taken to be as this run left it.
  is_on_disk = original.is_on_disk() catch _ { original.is_written }
  if is_on_disk {
    tell("the plan as it was opened is in {name}")
  } else if original.is_written {
    tell("the plan as it was opened was in {name}, which something else has changed or removed")
  }
}

fn edit_plan(paths: Paths, take state: State) -> u8 {
  // The screen still gets these signals, but one that comes later mustn't kill the last save.
  sockets.ignore_signals([:term, :int, :hup, :quit], () => {
    ending = run_on_screen(paths, edit state)
    is_saved = last_save(paths.plan, edit state)
    if state.storage.original is some(original) { name_copy(original) }
    match ending {
      _ if not is_saved => 1
      :quit => 0
      :interrupted => 130  // as a shell reports Ctrl-C
    }
  })
}

fn run(options: Options) -> u8 {
  paths = Paths {
    plan: if options.file is some(file) { file.path() } else { "floor-plan.json" },
    signs: if options.signs is some(file) { file.path() } else { "signs.txt" },
  }

  storage = Storage.open(paths.plan) catch e {
    fail Failure { message: "can't read the plan: {e}" }
  }

  if options.example and storage.has_file() {
    fail Failure { message: "that file already has a plan, so name a new one for --example" }
  }

  plan = if options.example { example.plan() } else { storage.plan }
  if not options.print {
    return edit_plan(paths, State { app: App.new(plan), storage })
  }

  if not (options.example or storage.has_file()) {
    fail Failure { message: "there's no plan to print in {paths.plan.display()}" }
  }

  io.write_stdout(signs.printout(plan, Layout.of(plan))) catch e {
    fail Failure { message: "can't print the signs: {e}" }
  }

  0
}

fn main() -> u8 {
  options = cli.read<Options>("shelf-flow") catch e { return cli.report(e) }
  run(options) catch failure {
    tell(failure.message)
    1
  }
}
