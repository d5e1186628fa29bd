// Writes spare files beside the plan's own, with names such as branch.json.before-1.
import io
import ./access { Access }

pub type Kind =
  | before   // The plan's file as it was opened.
  | unsaved  // A plan that couldn't be saved.

// One spare file, which may take several tries to write.
pub type Spare {
  kind: Kind,
  // The screen copies its state for every key, so this is shared.
  contents: Frozen<List<u8>>,
  // That of the plan's file as it was opened, or none if there was no file.
  access: Access?,
  // The last name that was tried. A try that fails may still have made the file.
  pub readonly path: Path? = none,
  pub readonly is_written: Bool = false,
}

pub fn Spare.new(kind: Kind, take contents: List<u8>, take access: Access?) -> Spare {
  Spare { kind, contents: Frozen.of(contents), access }
}

pub fn Spare.is_on_disk(self) -> Bool {
  @path is some(path) and io.stat(path)?.kind == :file and io.read(path) == @contents.value
}

fn Spare.save_as(self, path: Path) {
  claim if succeeds { io.save_new returned _ or Access.save_new returned _ }

  match @access {
    some(access) => access.save_new(path, @contents.value)
    none => io.save_new(path, @contents.value)
  }
}

// Takes the lowest number whose name is free.
fn Spare.create(edit self, beside: Path) {
  claim if succeeds { Spare.save_as returned _ }

  var number = 0
  loop {
    number += 1
    path: Path = "{beside}.{@kind.name}-{number}"
    if io.exists(path) { continue }
    @path = path
    @save_as(path) catch io.Error { reason: :exists, .. } { continue }
    return
  }
}

// Returns the file's path. However often this is called, it makes only one file.
pub fn Spare.write(edit self, beside: Path) -> Path {
  // It can't replace or remove anything, or leave part of a file.
  claim never uses files except [files.read, io.save_new, Access.save_new, io.sync_parent]
  claim if (old @access) is not none { io.save_new never called }
  claim if succeeds { @is_written }
  claim if succeeds and not old @is_written {
    Spare.save_as returned _ or Spare.is_on_disk returned true
  }

  claim if old @is_written { io.save_new never called and Access.save_new never called }

  if not @is_written {
    if @is_on_disk() { io.sync_parent(beside) } else { @create(beside) }
    @is_written = true
  }

  @path else panic("a spare file that's written has a name")
}
