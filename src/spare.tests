import file_details
import system { FakeDisk }
import tasks

with Fs, Disk, FileInfo, FileControl = FakeDisk.new()

fn write_unsaved(text: Str) -> Path {
  var unsaved = Spare.new(:unsaved, copy text.bytes)
  unsaved.write("plan")
}

type Occupant = file | empty_file | folder | link | broken_link

test "a spare file takes the lowest free number, and leaves whatever has the others" {
  Fs.files["plan"] = copy "plan".bytes
  Fs.files["plan.unsaved-3"] = copy "third".bytes
  match each(Occupant.all) {
    :file => Fs.files["plan.unsaved-1"] = copy "new".bytes
    :empty_file => Fs.files["plan.unsaved-1"] = []
    :folder => io.make_folders("plan.unsaved-1")
    :link => file_details.make_symlink("plan", "plan.unsaved-1")
    :broken_link => file_details.make_symlink("/tmp/nowhere", "plan.unsaved-1")
  }

  var expected = copy Fs.files
  for name in ["plan.unsaved-2", "plan.unsaved-4"] {
    expect write_unsaved("new").display() == "./{name}"
    expected[name] = copy "new".bytes
    expect Fs.files == expected
  }
}

test "runs that write at once each get a file of their own" {
  paths = tasks.map_index(3, run => write_unsaved("run {run}"))
  for run, path in paths { expect io.read_text(path) == "run {run}" }
  expect Fs.files.keys().sorted() == ["plan.unsaved-1", "plan.unsaved-2", "plan.unsaved-3"]
}

test "a disk that fills up part of the way leaves no file" {
  Fs.free_bytes = each(0..5)
  expect write_unsaved("whole") fails io.Error { reason: :full, .. }
  expect Fs.files.is_empty()
}

test "a try that fails once the file has its name isn't followed by a second file" {
  var original = Spare.new(:before, copy "plan".bytes)
  Fs.syncs_before_failure = 1
  expect original.write("plan") fails io.Error { .. }
  expect original.is_on_disk() and not original.is_written
  Fs.syncs_before_failure = none
  expect original.write("plan").display() == "./plan.before-1" and Fs.files.size == 1
}
