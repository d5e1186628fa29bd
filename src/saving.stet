// Saves the plan while it's on the screen and as the run ends, and tells the librarian how it went.
import json
import extra/term_ui as ui
import ./app { App }
import ./plan { Plan }
import ./report { tell }
import ./spare { Spare }
import ./storage { Storage }

const save_interval = 500ms

pub type Saver {
  path: Path,
  storage: Storage,
  // When the changes that aren't in the file yet are to be saved.
  due: MonotonicTime,
}

pub fn Saver.new(take path: Path, take storage: Storage) -> Saver {
  Saver { path, storage, due: Clock.monotonic() + save_interval }
}

// The librarian can carry on after a failure, and the save is tried again.
pub fn Saver.autosave(edit self, edit app: App) {
  if @storage.needs_saving(app.plan) {
    // The timer wakes an idle screen, but it doesn't go off while keys are waiting.
    if not (ui.every("save", save_interval) or Clock.monotonic() >= @due) { return }
    app.save_problem.clear()
    @storage.save(@path, app.plan) catch e { app.save_problem = "Not saved: {e}" }
  }

  @due = Clock.monotonic() + save_interval
}

// If the plan can't be put in its own file, this says where it is instead, and returns false.
fn Saver.last_save(edit self, plan: Plan) -> Bool {
  @storage.save(@path, plan) catch e {
    unsaved = @storage.set_aside(@path, plan) catch second {
      Console.print(json.encode(plan))
      tell("can't save the plan, so it's printed above: {e}; {second}")
      return false
    }

    tell("can't save the plan, so it's in {unsaved.display()}: {e}")
    return false
  }

  true
}

fn name_copy(original: Spare) {
  name = (original.path else return).display()

  // A file that can't be looked at just now is taken to be as this run left it.
  is_on_disk = original.is_on_disk() catch _ { original.is_written }
  if is_on_disk {
    tell("the plan as it was opened is in {name}")
  } else if original.is_written {
    tell("the plan as it was opened was in {name}, which something else has changed or removed")
  }
}

// Makes the last save, and names the run's spare files. Returns whether that save worked.
pub fn Saver.finish(edit self, plan: Plan) -> Bool {
  is_saved = @last_save(plan)
  if @storage.original is some(original) { name_copy(original) }
  is_saved
}
