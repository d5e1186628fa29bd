// shelf-flow [FILE]
//
// Plans how a library's collection flows through its bookcases, and keeps the plan in FILE.
import cli
import io
import screen_io { ScreenIo }
import sockets
import system { Setting }
import tasks
import terminal
import extra/term_ui as ui
import ./access { Access }
import ./app { App }
import ./example
import ./layout { Layout }
import ./printout { Printer }
import ./report { Failure, tell }
import ./saving { Saver }
import ./signs
import ./spare { Spare }
import ./storage { Storage }
import ./view

// Plans how a library's collection flows through its bookcases.
data Options {
  file: cli.File?,   // where the plan is kept (default: floor-plan.json)
  example: Bool,     // start a new plan from a small branch library
  signs: cli.File?,  // where p writes the signs (default: signs.txt)
  print: Bool,       // print the signs and the overflow, and don't open the screen
} where not print or signs is none, "--print writes to standard output, so leave out --signs"

Options is cli.Cli { file as "FILE" }

// The limits can't say which files it changes, so this says how. Nothing removes or renames one.
claim never uses files except [files.read, io.update, Printer.write, Spare.write, Access.save_new]

// How long the program has to finish after a signal such as SIGTERM.
pub const time_to_stop = 5s

type State { app: App, saver: Saver }

// Takes over the terminal, runs the view until it ends, and then puts the terminal back.
fn run_on_screen(printer: Printer, edit state: State) -> ui.Ending {
  (ending, received) = terminal.full_screen(time_to_stop, screen => with ScreenIo = screen.io() {
    ui.run(edit state, (edit draft, edit provider) => with ui.View = edit provider {
      // ui.run only notices a signal between batches of keys, and one can outlast `time_to_stop`.
      if not tasks.yield_now() { return ui.quit() }
      draft.saver.autosave(edit draft.app)
      view.show(edit draft.app)
      if draft.app.wanted_printout.take() is some(kind) {
        draft.app.notice = printer.print(kind, draft.app.plan, draft.app.layout)
      }
    })
  }) catch e {
    fail Failure { message: "can't use the terminal: {e}" }
  }

  // If a signal stopped the program, it exits by that signal once main has returned.
  Signals.exit_with_signal(received else return ending)
  :interrupted
}

fn edit_plan(printer: Printer, take state: State) -> u8 {
  // The screen still gets these signals, but one that comes later mustn't kill the last save.
  sockets.ignore_signals([:term, :int, :hup, :quit], () => {
    ending = run_on_screen(printer, edit state)
    is_saved = state.saver.finish(state.app.plan)
    match ending {
      _ if not is_saved => 1
      :quit => 0
      :interrupted => 130  // as a shell reports Ctrl-C
    }
  })
}

fn run(options: Options) -> u8 {
  plan_name: Setting = if options.file is some(file) { file.setting() } else { "floor-plan.json" }
  path: Path = "{plan_name}"
  storage = Storage.open(path) catch e { fail Failure { message: "can't read the plan: {e}" } }

  if options.example and storage.has_file() {
    fail Failure { message: "that file already has a plan, so name a new one for --example" }
  }

  plan = if options.example { example.plan() } else { storage.plan }
  if not options.print {
    state = State { app: App.new(plan), saver: Saver.new(path, storage) }
    signs_path: Path = if options.signs is some(file) { file.path() } else { "signs.txt" }
    printer = Printer.new(plan_name, signs_path)
    return edit_plan(printer, state)
  }

  if not (options.example or storage.has_file()) {
    fail Failure { message: "there's no plan to print in {path.display()}" }
  }

  io.write_stdout(signs.printout(plan, Layout.of(plan))) catch e {
    fail Failure { message: "can't print the signs: {e}" }
  }

  0
}

fn main() -> u8 {
  options = cli.read<Options>("shelf-flow") catch e { return cli.report(e) }
  run(options) catch failure {
    tell(failure.message)
    1
  }
}
