// shelf-flow [FILE]
//
// Plans how a library's collection flows through its bookcases, and keeps the plan in FILE.
import cli
import io
import json
import screen_io { ScreenIo }
import terminal
import extra/term_ui as ui
import ./app { App }
import ./example
import ./storage { Storage }
import ./view

// Plans how a library's collection flows through its bookcases.
data Options {
  file: cli.File?,  // where the plan is kept (default: floor-plan.json)
  example: Bool,    // start a new plan from a small branch library
}

Options is cli.Cli { file as "FILE" }

// How long the program has to finish after a signal such as SIGTERM.
const time_to_stop = 5s
const save_interval = 500ms

type Failure { message: LogLine }

type State { app: App, storage: Storage }

// The librarian can carry on after a failure, and the save is tried again.
fn autosave(path: Path, edit state: State) {
  if not state.storage.needs_saving(state.app.plan) { return state.app.save_problem.clear() }
  if ui.every("save", save_interval) {
    state.storage.save(path, state.app.plan) catch e { state.app.save_problem = "Not saved: {e}" }
  }
}

// Takes over the terminal, runs the view until it ends, and then puts the terminal back.
fn run_on_screen(path: Path, edit state: State) -> ui.Ending {
  (ending, received) = terminal.full_screen(time_to_stop, screen => with ScreenIo = screen.io() {
    ui.run(edit state, (edit draft, edit provider) => with ui.View = edit provider {
      view.show(edit draft.app)
      autosave(path, edit draft)
    })
  }) catch e {
    fail Failure { message: "can't use the terminal: {e}" }
  }

  // If a signal stopped the program, it exits by that signal once main has returned.
  if received is some(signal) { Signals.exit_with_signal(signal) }
  ending
}

fn run(options: Options) -> u8 {
  path: Path = if options.file is some(file) { file.path() } else { "floor-plan.json" }
  storage = Storage.open(path) catch e { fail Failure { message: "can't read the plan: {e}" } }
  if options.example and storage.has_file() {
    fail Failure { message: "that file already has a plan, so name a new one for --example" }
  }

  var state = State {
    app: App.new(if options.example { example.plan() } else { storage.plan }),
    storage,
  }

  ending = run_on_screen(path, edit state)
  state.storage.save(path, state.app.plan) catch e {
    Console.print(json.encode(state.app.plan))
    fail Failure { message: "can't save the plan, so it's printed above: {e}" }
  }

  match ending {
    :quit => 0
    :interrupted => 130  // as a shell reports Ctrl-C
  }
}

fn main() -> u8 {
  options = cli.read<Options>("shelf-flow") catch e { return cli.report(e) }
  run(options) catch failure { io.report(1, "shelf-flow: {failure.message}") }
}
