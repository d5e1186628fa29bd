// Keeps the plan in a file.
import file_details
import io
import json
import system
import ./access { Access }
import ./plan { Plan }
import ./spare { Spare }

// How this run's latest save went. A run that has only looked at the plan has nothing to lose.
type LastSave = not_needed | worked | failed

// What this run knows of the file.
pub type Storage {
  // The plan that was last read or saved.
  pub readonly plan: Plan,
  // What the file held when it was last read or saved, or none if there was no file.
  contents: List<u8>?,
  // A save that fails may still have reached the file.
  attempt: List<u8>? = none,
  last_save: LastSave = :not_needed,
  // The file as it was opened, or none if there was no file. It's written before the first save.
  pub readonly original: Spare? = none,
  // Who could use that file.
  access: Access? = none,
}

pub data ChangedElsewhere {}

ChangedElsewhere is Shown {
  fn text(self) -> LogLine { "something else has changed the file since it was opened" }
}

fn contents_of(path: Path) -> List<u8>? {
  io.read(path) catch io.Error { reason: :missing, .. } { return none }
}

// A missing file is an empty plan.
pub fn Storage.open(path: Path) -> Storage {
  file = io.open(path) catch io.Error { reason: :missing, .. } {
    return Storage { plan: Plan.new(), contents: none }
  }

  contents = file.read_all()
  access = Access.of(file.handle) catch system.FsError(reason) { fail file.error(reason) }
  Storage {
    plan: json.decode_saved<Plan>(contents),
    contents,
    original: Spare.new(:before, contents, access),
    access,
  }
}

// Only an ordinary file is read, since reading a printer or a pipe could wait for ever.
pub fn holds_plan(path: Path) -> Bool {
  if io.stat(path)?.kind != :file { return false }
  _ = Storage.open(path) catch json.Error(_) { return false }
  true
}

pub fn Storage.has_file(self) -> Bool { @contents is not none }

// This doesn't look at the file, so it's quick enough to ask on every frame.
pub fn Storage.needs_saving(self, plan: Plan) -> Bool { plan != @plan or @last_save is :failed }

fn encode(plan: Plan) -> List<u8> { (json.pretty(json.encode(plan)) + "\n").into_bytes() }

// Writes a plan that couldn't be saved to a new file beside its own, and returns that file's path.
pub fn Storage.set_aside(self, path: Path, plan: Plan) -> Path {
  var unsaved = Spare.new(:unsaved, encode(plan), @access)
  unsaved.write(path)
}

// Another run may be stuck in a save. This one has to give up well before its next try is due, or
// the screen would freeze, and a signal would leave it no time to set its plan aside.
const wait_for_turn = 250ms

// `io.update` keeps a file's permissions, but would give one that has gone those of any new file.
fn Storage.remake_if_gone(edit self, path: Path, encoded: [u8]) {
  opened = @access else return
  if io.stat(path) is not none { return }
  @attempt = copy encoded
  opened.writable_by_owner().save_new(
    file_details.resolve_link(path),
    encoded,
    wait_for_turn,
  ) catch io.Error { reason: :exists, .. } {}
}

fn Storage.write(edit self, path: Path, plan: Plan) {
  // A file that was opened is never saved over until its copy has been written.
  claim before io.update { (old @original) is none or Spare.write returned _ }

  if edit @original is some(original) { _ = original.write(path) }

  encoded = encode(plan)
  @remake_if_gone(path, encoded)
  io.update(path, wait: wait_for_turn, found => {
    if found is some(bytes) {
      if @contents != bytes and @attempt != bytes { fail ChangedElsewhere {} }
      @contents = copy bytes
    }

    @attempt = encoded
    copy encoded
  })

  @plan = plan
  @contents = encoded
  @attempt = none
}

// Makes sure that this run's work is in the file, which may have been replaced or removed since the
// last save. Fails, and leaves the file alone, if it holds something that this run didn't put
// there.
pub fn Storage.save(edit self, path: Path, plan: Plan) {
  if plan == @plan and @last_save is :not_needed { return }
  @last_save = :failed  // This stays if either call below fails.
  is_in_file = plan == @plan and @attempt is none and contents_of(path) == @contents
  if not is_in_file { @write(path, plan) }
  @last_save = :worked
}
