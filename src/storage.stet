// Keeps the plan in a file.
import io
import json
import ./plan { Plan }

// What this run knows of the file.
pub type Storage {
  // The plan that was last read or saved.
  pub readonly plan: Plan,
  // What the file held when it was last read or saved, or none if there was no file.
  contents: List<u8>?,
  // A save that fails may still have reached the file.
  attempt: List<u8>? = none,
}

pub data ChangedElsewhere {}

ChangedElsewhere is Shown {
  fn text(self) -> LogLine { "something else has changed the file since it was opened" }
}

// A missing file is an empty plan.
pub fn Storage.open(path: Path) -> Storage {
  contents = io.read(path) catch io.Error { reason: :missing, .. } {
    return Storage { plan: Plan.new(), contents: none }
  }

  Storage { plan: json.decode_saved<Plan>(contents), contents }
}

pub fn Storage.has_file(self) -> Bool { @contents is not none }

pub fn Storage.needs_saving(self, plan: Plan) -> Bool { plan != @plan or @attempt is not none }

// Fails, and leaves the file alone, if it holds something that this run didn't put there.
pub fn Storage.save(edit self, path: Path, plan: Plan) {
  if not @needs_saving(plan) { return }
  encoded = (json.pretty(json.encode(plan)) + "\n").into_bytes()
  io.update(path, found => {
    if found is some(bytes) {
      if @contents != bytes and @attempt != bytes { fail ChangedElsewhere {} }
      @contents = copy bytes
    }

    @attempt = encoded
    copy encoded
  })

  self = Storage { plan, contents: encoded }
}
