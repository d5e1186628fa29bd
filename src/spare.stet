// Writes spare files beside the plan's own, with names such as branch.json.unsaved-1.
import io

pub type Kind = unsaved

// Takes the lowest number whose name is free, and returns the new file's path.
pub fn write(beside: Path, kind: Kind, contents: [u8]) -> Path {
  // It can't replace or remove anything, or leave part of a file.
  claim never uses files except [io.save_new]

  var number = 0
  loop {
    number += 1
    path: Path = "{beside}.{kind.name}-{number}"
    io.save_new(path, contents) catch io.Error { reason: :exists, .. } { continue }
    return path
  }
}
