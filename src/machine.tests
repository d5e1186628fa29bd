// Helpers for the tests that run the real main, on a fake disk and terminal. Time is simulated, so
// waiting takes no time.
import json
import sockets { FakeSignals }
import system { FakeDisk, FakeEnv, FakeLog, FakeStdin, FakeStdout }
import tasks
import unix { FakeTerminal }
import extra/tui
import ./fixtures { two_rows }
import ./main
import ./plan { Plan }
import ./storage { Storage }

// A file can only reach the fields of fakes that it provides itself, so each one that uses these
// helpers repeats this.
with Env = FakeEnv { vars: Map(), arguments: ["plan.json"] },
  Fs, Disk, FileInfo, FileControl = FakeDisk.new(),
  Log = FakeLog.new(),
  Signals = FakeSignals.new(),
  Stdin = FakeStdin { input: [], stays_open: true },
  Stdout, Console = FakeStdout.new(),
  Terminal = FakeTerminal.new()

// ## Files

pub fn put_plan(plan: Plan, name: Str = "plan.json") {
  Fs.files[name] = json.encode(plan).into_bytes()
}

pub fn plan_in(path: Path) -> Plan { Storage.open(path).plan }

// Names a plan in which A and B are 1 m each, and returns what its file holds.
pub fn open_branch(name: Str = "branch.json") -> List<u8> {
  Env.arguments = [name]
  put_plan(two_rows([100, 100]), name)
  copy Fs.files[name]
}

pub fn spare_files() -> List<Text> { Fs.files.keys().filter(name => name != "plan.json").sorted() }

// ## What the librarian is told

fn screen() -> Text {
  var pane = tui.Pane.new(80, 24, 0)
  _ = pane.push(Stdout.out)
  pane.frame(0).text()
}

pub fn shows(text: Str) -> Bool { screen().contains(text) }

pub fn shows_not_saved() -> Bool { shows("Not saved") }

pub fn has_logged(text: Str) -> Bool { Log.lines.any(line => line.contains(text)) }

pub fn has_printed_a_plan() -> Bool { Stdout.out.contains(`"is_double_sided"`) }

// ## Running the program

// Runs the program, and returns its exit code. `act` happens while it's running.
pub fn main_with(delay: Duration, act: concurrent fn()) -> u8 {
  (exit_code, _) = tasks.all(
    () => main.main(),
    () => {
      _ = tasks.sleep(delay)
      act()
    },
  )

  exit_code
}

// Runs the program with these keys, and expects this to be a whole line of the screen after them.
// It then quits, which has to succeed.
pub fn expect_told(keys: Str, notice: Str) {
  Stdin.after(1s, keys)
  Stdin.after(3s, "q")
  expect main_with(2s, () => { expect screen().lines().has(notice) }) == 0
}
