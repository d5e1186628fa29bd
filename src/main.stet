// shelf-flow [FILE]
//
// Plans how a library's collection flows through its bookcases, and keeps the plan in FILE.
import cli
import io
import system { Setting }
import ./access { Access }
import ./app { App }
import ./example
import ./layout { Layout }
import ./printout { Printer }
import ./report { Failure, tell }
import ./saving { Saver }
import ./session { Session }
import ./signs
import ./spare { Spare }
import ./storage { Storage }

// Plans how a library's collection flows through its bookcases.
data Options {
  file: cli.File?,   // where the plan is kept (default: floor-plan.json)
  example: Bool,     // start a new plan from a small branch library
  signs: cli.File?,  // where p writes the signs (default: signs.txt)
  print: Bool,       // print the signs and the overflow, and don't open the screen
} where not print or signs is none, "--print writes to standard output, so leave out --signs"

Options is cli.Cli { file as "FILE" }

// The limits can't say which files it changes, so this says how. Nothing removes or renames one.
claim never uses files except [files.read, io.update, Printer.write, Spare.write, Access.save_new]

fn run(options: Options) -> u8 {
  plan_name: Setting = if options.file is some(file) { file.setting() } else { "floor-plan.json" }
  path: Path = "{plan_name}"
  storage = Storage.open(path) catch e { fail Failure { message: "can't read the plan: {e}" } }

  if options.example and storage.has_file() {
    fail Failure { message: "that file already has a plan, so name a new one for --example" }
  }

  plan = if options.example { example.plan() } else { storage.plan }
  if not options.print {
    signs_path: Path = if options.signs is some(file) { file.path() } else { "signs.txt" }
    var session = Session { app: App.new(plan), saver: Saver.new(path, storage) }
    return session.run(Printer.new(plan_name, signs_path))
  }

  if not (options.example or storage.has_file()) {
    fail Failure { message: "there's no plan to print in {path.display()}" }
  }

  io.write_stdout(signs.printout(plan, Layout.of(plan))) catch e {
    fail Failure { message: "can't print the signs: {e}" }
  }

  0
}

fn main() -> u8 {
  options = cli.read<Options>("shelf-flow") catch e { return cli.report(e) }
  run(options) catch failure {
    tell(failure.message)
    1
  }
}
