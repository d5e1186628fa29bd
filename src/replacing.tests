// Which files a printout replaces, and which it leaves alone.
import file_details
import json
import sockets { FakeSignals }
import system { FakeDisk, FakeEnv, FakeLog, FakeStdin, FakeStdout, Setting }
import unix { FakeTerminal }
import ./example
import ./fixtures { two_rows }
import ./generators { plan_with_starts_and_pins }
import ./librarian { after }
import ./machine { expect_told, open_branch, plan_in, put_plan }
import ./main
import ./older_plan { older_printout }
import ./questions { list_of, signs_of }

with Env = FakeEnv { vars: Map(), arguments: ["plan.json"] },
  Fs, Disk, FileInfo, FileControl = FakeDisk.new(),
  Log = FakeLog.new(),
  Signals = FakeSignals.new(),
  Stdin = FakeStdin { input: [], stays_open: true },
  Stdout, Console = FakeStdout.new(),
  Terminal = FakeTerminal.new()

// What the name of the signs' file, or of the shelf list's, leads to.
table Target      | may_be_replaced: Bool {
  nothing         | true
  old_printout    | true
  other_json      | false
  another_plan    | false
  link_to_another | false
  own_name        | false
  link_to_own     | false
  linked_from_own | false
}

fn set_up(target: Target, name: Setting, old_printout: [u8]) {
  match target {
    :nothing | :own_name => {}
    :old_printout => Fs.files[name] = copy old_printout
    :other_json => Fs.files[name] = copy `{"floor":2}`.bytes
    :another_plan => put_plan(example.plan(), name)
    :link_to_another => {
      put_plan(example.plan(), "other.json")
      file_details.make_symlink("other.json", "{name}")
    }
    :link_to_own => file_details.make_symlink("plan.json", "{name}")
    :linked_from_own => file_details.make_symlink("{name}", "plan.json")
  }
}

fn list_refused(name: Str) -> Text {
  "The shelf list wasn't written: that file holds something else ({name})"
}

fn signs_refused(name: Str) -> Text {
  "The signs weren't written: that file holds something else ({name})"
}

// ## A slow model

fn is_count(word: Str) -> Bool {
  word.parse_digits(10) is not none and not word.starts_with("0")
}

fn is_square(word: Str) -> Bool {
  word.split(',').list() is [x, y] and is_count(x) and is_count(y)
}

fn is_before(mark: Str, word: Str, is_right: fn(Str) -> Bool) -> Bool {
  is_right(word.strip_suffix(mark) else return false)
}

fn is_direction(word: Str) -> Bool { word is "north" | "east" | "south" | "west" }

// The librarian's rule, a word at a time.
fn may_replace(file: [u8], is_list: Bool) -> Bool {
  if file.is_empty() { return true }
  line = file.cut('\n').0.utf8() else return false
  match (line.strip_suffix("\r") else line).split(' ').list() {
    ["Shelved:", "0", "m"] => true
    ["Row", row, "case", case, "at", square, way] => is_list
      and is_before(",", row, is_count)
      and is_before(",", case, is_count)
      and is_square(square)
      and is_direction(way)
    ["For", "the", "left", "end,", "at", square, "of", "the", "row", "that", "faces", way] =>
      not is_list and is_before(",", square, is_square) and is_before(":", way, is_direction)
    else => false
  }
}

// A change to a file's first line. Places are counted back from its end, and wrap around.
type Slip = insert(back: u8, u8) | remove(back: u8) | cut_short(back: u8) | carriage_return

fn Slip.apply(self, edit file: List<u8>) {
  end = file.find_or_end('\n')
  match self {
    :insert(back, byte) => file.insert(end - Int(back) % (end + 1), byte)
    :remove(back) => if end > 0 { _ = file.remove(end - 1 - Int(back) % end) }
    :cut_short(back) => file.truncate(end - Int(back) % (end + 1))
    :carriage_return => file.insert(end, '\r')
  }
}

// ## Plans

test "the signs never replace the plan" {
  run_as_written()
  Env.arguments = ["--example", "plan.json", "--signs", "./plan.json"]
  Stdin.after(each(1ms, 1s), "3p")
  Stdin.after(2s, "q")
  expect main.main() == 0
    and plan_in("plan.json") == example.plan()
    and Stdout.out.contains("own file")
}

test "--signs given a plan, as if it were --print, doesn't destroy it" {
  run_as_written()
  put_plan(example.plan(), "branch.json")
  Env.arguments = ["--signs", "branch.json"]
  expect_told("3p", "The signs weren't written: that file holds another plan")
  expect Fs.files["branch.json"] == json.encode(example.plan()).bytes
}

test "the signs don't take the place of a plan that has no file yet" {
  run_as_written()
  Env.arguments = ["signs.txt"]
  Stdin.after(1s, "3p")
  Stdin.after(2s, "1sq")
  expect main.main() == 0 and plan_in("signs.txt").floor.cases.size == 1
}

test "the signs replace old signs but no plan, whether or not this one is saved yet" {
  run_as_written()
  target = each(Target.all)
  set_up(target, "out", signs_of(example.plan()))
  Env.arguments = ["plan.json", "--signs", if target is :own_name { "./plan.json" } else { "out" }]
  before = each("", "s")
  Stdin.after(1s, "{before}3p")
  Stdin.after(2s, "1ldq")
  expect main.main() == 0 and plan_in("plan.json") == after("{before}ld").app.plan
  expect Stdout.out.contains("weren't written") != target.may_be_replaced
  if target.may_be_replaced {
    expect Fs.files["out"] == signs_of(after(before).app.plan)
  } else if target is :another_plan | :link_to_another {
    expect plan_in("out") == example.plan()
  }
}

test "the signs don't replace a plan, even one that lacks its last byte" {
  run_as_written()
  whole = open_branch()
  Env.arguments = ["branch.json", "--signs", "other.json"]
  (other, notice) = each(
    (copy whole[..whole.size - 1], signs_refused("other.json")),
    (whole, Text("The signs weren't written: that file holds another plan")),
  )
  Fs.files["other.json"] = other
  expect_told("3p", notice)
  expect Fs.files["other.json"] == other
}

test "the shelf list replaces an old list but no plan, whether or not this one is saved yet" {
  run_as_written()
  target = each(Target.all)
  set_up(target, "plan.txt", list_of(example.plan()))
  path: Path = if target is :own_name { "plan.txt" } else { "plan.json" }
  Env.arguments = [path.display()]
  before = each("", "s")
  Stdin.after(1s, "{before}3s")
  Stdin.after(2s, "1ldq")
  expect main.main() == 0 and plan_in(path) == after("{before}ld").app.plan
  expect Stdout.out.contains("wasn't written") != target.may_be_replaced
  if target.may_be_replaced {
    expect Fs.files["plan.txt"] == list_of(after(before).app.plan)
  } else if target is :another_plan | :link_to_another {
    expect plan_in("plan.txt") == example.plan()
  }
}

// ## Other files

test "the shelf list doesn't replace notes, or those that a link leads to" {
  run_as_written()
  _ = open_branch()
  name = each("branch.txt", "notes")
  Fs.files[name] = copy each("my notes", "Row 1, case 1 needs a new shelf").bytes
  if name == "notes" { file_details.make_symlink("notes", "branch.txt") }
  before = copy Fs.files
  expect_told("3s", list_refused("branch.txt"))
  expect Fs.files == before
}

test "each printout replaces an empty file, and then itself" {
  run_as_written()
  _ = open_branch()
  Fs.files["branch.txt"] = []
  expect_told("3s", "The shelf list is in branch.txt.")
  expect Fs.files["branch.txt"] == list_of(two_rows([100, 100]))

  Fs.files["signs.txt"] = copy each("", older_printout).bytes
  expect_told("3pp", "The signs are in signs.txt.")
  expect Fs.files["signs.txt"] == signs_of(two_rows([100, 100]))
}

test "the list and the signs don't replace each other" {
  run_as_written()
  name = each("signs", "branch")
  _ = open_branch("{name}.json")
  if name == "branch" { Env.arguments = ["branch.json", "--signs", "branch.txt"] }
  if each(true, false) {
    expect_told("3ps", list_refused("{name}.txt"))
    expect Fs.files["{name}.txt"] == signs_of(two_rows([100, 100]))
  } else {
    expect_told("3sp", signs_refused("{name}.txt"))
    expect Fs.files["{name}.txt"] == list_of(two_rows([100, 100]))
  }
}

test "the signs replace a list of nothing, which then doesn't replace them" {
  run_as_written()
  _ = open_branch("signs.json")
  expect_told("jc3s", "The shelf list is in signs.txt.")
  pathless = plan_in("signs.json")
  expect pathless.floor.path.is_empty() and Fs.files["signs.txt"].starts_with("Shelved: 0 m\n")

  expect_told("3p", "The signs are in signs.txt.")
  expect Fs.files["signs.txt"] == signs_of(pathless)
  expect_told("3s", list_refused("signs.txt"))
  expect Fs.files["signs.txt"] == signs_of(pathless)
}

// The file is some plan's printout from one of its paragraphs on, perhaps with a slip or two.
test "a printout replaces just the files that are empty, or begin as its own kind does" (
  seed: u64,
  was_list: Bool,
  paragraph: u8,
  slips: [Slip?; 2],
  is_linked: Bool,
) {
  run_as_written()
  set_time_limit(120s)
  other = plan_with_starts_and_pins(seed)
  earlier = if was_list { list_of(other) } else { signs_of(other) }
  paragraphs = earlier.split_text("\n\n").map(text => Text(text))
  var file = paragraphs[Int(paragraph) % paragraphs.size..].join("\n\n").into_bytes()
  for slip in slips { (slip else continue).apply(edit file) }

  _ = open_branch("signs.json")
  branch = plan_in("signs.json")
  name = if is_linked { "elsewhere" } else { "signs.txt" }
  if is_linked { file_details.make_symlink("elsewhere", "signs.txt") }
  for is_list in [true, false] {
    Fs.files[name] = file
    (keys, printed, written, refused) = if is_list {
      ("3s", list_of(branch), "The shelf list is in signs.txt.", list_refused("signs.txt"))
    } else {
      ("3p", signs_of(branch), "The signs are in signs.txt.", signs_refused("signs.txt"))
    }

    is_replaced = may_replace(file, is_list)
    expect_told(keys, if is_replaced { Text(written) } else { refused })
    expect Fs.files[name] == if is_replaced { printed.into_bytes() } else { file }
  }
}
