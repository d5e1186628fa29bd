import file_details
import system { FakeDisk }
import tasks

with Fs, Disk, FileInfo, FileControl = FakeDisk.new()

// A plan that had a file has its spare files written in another way.
fn any_access() -> Access? {
  if each(true, false) { return none }
  io.save("opened", "")
  access = Access.of(io.open("opened").handle)
  io.remove("opened")
  access
}

fn write_unsaved(text: Str, access: Access?) -> Path {
  var unsaved = Spare.new(:unsaved, copy text.bytes, access)
  unsaved.write("plan")
}

type Occupant = file | empty_file | folder | link | broken_link

test "a spare file takes the lowest free number, and leaves whatever has the others" {
  access = any_access()
  Fs.files["plan"] = copy "plan".bytes
  Fs.files["plan.unsaved-3"] = copy "third".bytes
  match each(Occupant.all) {
    :file => Fs.files["plan.unsaved-1"] = copy "new".bytes
    :empty_file => Fs.files["plan.unsaved-1"] = []
    :folder => io.make_folders("plan.unsaved-1")
    :link => file_details.make_symlink("plan", "plan.unsaved-1")
    :broken_link => file_details.make_symlink("/tmp/nowhere", "plan.unsaved-1")
  }

  var expected = copy Fs.files
  for name in ["plan.unsaved-2", "plan.unsaved-4"] {
    expect write_unsaved("new", access).display() == "./{name}"
    expected[name] = copy "new".bytes
    expect Fs.files == expected
  }
}

test "runs that write at once each get a file of their own" {
  access = any_access()
  paths = tasks.map_index(3, run => write_unsaved("run {run}", access))
  for run, path in paths { expect io.read_text(path) == "run {run}" }
  expect Fs.files.keys().sorted() == ["plan.unsaved-1", "plan.unsaved-2", "plan.unsaved-3"]
}

test "a disk that fills up part of the way leaves no file" {
  access = any_access()
  Fs.free_bytes = each(0..5)
  expect write_unsaved("whole", access) fails io.Error { reason: :full, .. }
  expect Fs.files.is_empty()
}

test "a try that fails once the file has its name isn't followed by a second file" {
  var original = Spare.new(:before, copy "plan".bytes, any_access())
  Fs.syncs_before_failure = 1
  expect original.write("plan") fails io.Error { .. }
  expect original.is_on_disk() and not original.is_written
  Fs.syncs_before_failure = none
  expect original.write("plan").display() == "./plan.before-1" and Fs.files.size == 1
}

test "a disk that ignores modes gets no spare file that it would leave too open" {
  io.save("plan", "plan")
  mode = each(0o755, 0o600)
  file_details.chmod("plan", mode)
  access = Access.of(io.open("plan").handle)
  Fs.fixed_mode = 0o755
  if mode == 0o755 {
    expect io.read_text(write_unsaved("new", access)) == "new"
  } else {
    if each(false, true) { FileControl.chmod_in.answer_next(:failed(:denied)) }
    expect write_unsaved("new", access) fails io.Error { reason: :unsupported, .. }
    expect Fs.files.keys() == ["plan"]
  }
}

test "a folder that can't be listed still takes a spare file, which is private" {
  io.make_folders("drop")
  io.save("drop/plan", "plan")
  var unsaved = Spare.new(:unsaved, copy "new".bytes, Access.of(io.open("drop/plan").handle))
  file_details.chmod("drop", 0o300)
  path = unsaved.write("drop/plan")
  expect io.read_text(path) == "new" and file_details.metadata(path, follow: true)?.mode == 0o600
}

test "root gives a spare file the plan's owner and group, even if the group may do more" {
  (Fs.default_umask, Fs.ignores_modes) = (0o002, true)
  mode = each(0o640, 0o020)
  io.save("plan", "plan")
  file_details.chown("plan", 1001, 1000)
  file_details.chmod("plan", mode)
  path = write_unsaved("new", Access.of(io.open("plan").handle))
  made = file_details.metadata(path, follow: true) else panic("it was written")
  expect (made.user, made.group, made.mode) == (1001, 1000, mode)
}
