import file_details
import system { FakeDisk }
import tasks

with Fs, Disk, FileInfo, FileControl = FakeDisk.new()

type Occupant = file | empty_file | folder | link | broken_link

test "a spare file takes the lowest free number, and leaves whatever has the others" {
  Fs.files["plan"] = copy "plan".bytes
  Fs.files["plan.unsaved-3"] = copy "third".bytes
  match each(Occupant.all) {
    :file => Fs.files["plan.unsaved-1"] = copy "new".bytes
    :empty_file => Fs.files["plan.unsaved-1"] = []
    :folder => io.make_folders("plan.unsaved-1")
    :link => file_details.make_symlink("plan", "plan.unsaved-1")
    :broken_link => file_details.make_symlink("/tmp/nowhere", "plan.unsaved-1")
  }

  var expected = copy Fs.files
  for name in ["plan.unsaved-2", "plan.unsaved-4"] {
    expect write("plan", :unsaved, "new").display() == "./{name}"
    expected[name] = copy "new".bytes
    expect Fs.files == expected
  }
}

test "runs that write at once each get a file of their own" {
  paths = tasks.map_index(3, run => write("plan", :unsaved, "run {run}"))
  for run, path in paths { expect io.read_text(path) == "run {run}" }
  expect Fs.files.keys().sorted() == ["plan.unsaved-1", "plan.unsaved-2", "plan.unsaved-3"]
}

test "a disk that fills up part of the way leaves no file" {
  Fs.free_bytes = each(0..5)
  expect write("plan", :unsaved, "whole") fails io.Error { reason: :full, .. }
  expect Fs.files.is_empty()
}
