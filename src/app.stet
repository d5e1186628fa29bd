// The state of the interface, and what the librarian can do to it. There are no ports here.
import ./collection { Subject }
import ./floor { Case, Face }
import ./form { Form }
import ./grid { Direction, Square }
import ./layout { Layout }
import ./plan { Plan }
import ./printout
import ./wording

pub table Page | title: Str | key: Char {
  floor        | "Floor"    | '1'
  subjects     | "Subjects" | '2'
  signs        | "Signs"    | '3'
}

// What the arrow keys do on the floor.
pub type Mode =
  | arranging
  | drawing
  | carrying(from: Square)
  | pinning(choice: Size)  // The choice is a position among the faces at the cursor.

pub type App {
  pub readonly plan: Plan,
  pub readonly layout: Layout,
  pub page: Page = :floor,
  pub readonly cursor: Square = Square { x: 0, y: 0 },
  pub readonly mode: Mode = :arranging,
  // A position in the list of subjects, or 0 if it's empty.
  pub selected: Size = 0,
  pub form: Form? = none,
  // Says why the last key did nothing, or what it did. It may have several lines.
  pub notice: Text = "",
  // This stays on the screen until a save works.
  pub save_problem: Text = "",
  // The signs page sets this, and the session, which can reach files, clears it.
  pub wanted_printout: printout.Kind? = none,
  undo_plans: List<Frozen<Plan>> = [],
  redo_plans: List<Frozen<Plan>> = [],
  // All that's drawn in one go is undone together, so only its first change is recorded.
  is_in_stroke: Bool = false,
  // The break that `visit_break` goes to next.
  next_break: Size = 0,
  // A new case is like the last one that was placed or changed, so a row is quick to build.
  last_case: Case = Case { facing: :south, is_double_sided: false },
}
  // The screen and the signs never show the layout of an earlier plan.
  claim identical(@layout, Layout.of(@plan))

pub fn App.new(take plan: Plan) -> App { App { layout: Layout.of(plan), plan } }

fn App.set_plan(edit self, take plan: Plan) {
  @layout = Layout.of(plan)
  @plan = plan
  @next_break = 0
  @selected = min(@selected, max(@plan.subjects.size - 1, 0))
  @cursor = @plan.floor.room.nearest(@cursor)
}

fn App.change(edit self, apply: fn(edit Plan)) {
  var plan = @plan
  apply(edit plan)
  if plan == @plan { return }
  if not @is_in_stroke { @undo_plans.push(Frozen.of(@plan)) }
  @is_in_stroke = @mode is :drawing
  @redo_plans.clear()
  @set_plan(plan)
}

pub fn App.undo(edit self) {
  earlier = @undo_plans.pop() else return @notice.add("There's nothing to undo.")
  @redo_plans.push(Frozen.of(@plan))
  @set_plan(earlier.value)
}

pub fn App.redo(edit self) {
  later = @redo_plans.pop() else return @notice.add("There's nothing to redo.")
  @undo_plans.push(Frozen.of(@plan))
  @set_plan(later.value)
}

// Ends the drawing of a path, or leaves a case that's being carried where it was.
pub fn App.resume_arranging(edit self) {
  @mode = :arranging
  @is_in_stroke = false
}

// ## Cases

pub fn App.move_cursor(edit self, direction: Direction) {
  next = @cursor.step(direction)
  if not @plan.floor.room.has(next) { return }
  @cursor = next
  if @mode is :pinning(_) { @mode = :pinning(0) }
}

pub fn App.case_at_cursor(self) -> Case? { @plan.floor.cases.get(@cursor) }

// Returns the faces of the case at the cursor, or else those that look onto that square.
pub fn App.faces_at_cursor(self) -> List<Face> {
  is_on_case = @case_at_cursor() is not none
  Direction.all
    .map(direction => Face {
      square: if is_on_case { @cursor } else { @cursor.step(direction.opposite()) },
      direction,
    })
    .filter(face => @plan.floor.has_face(face))
}

// Makes a change that may take faces away, and says whose pins went with them.
fn App.change_faces(edit self, apply: fn(edit Plan)) {
  old_pins = @plan.subjects.map(subject => subject.pin)
  @change(apply)
  for at, subject in @plan.subjects {
    if old_pins[at] is some(face) and subject.pin is none {
      @notice.add("Pin cleared: {subject.name}, at {face.label()}\n")
    }
  }
}

fn App.put_case(edit self, case: Case) {
  square = @cursor
  @change_faces((edit plan) => plan.put_case(square, case))
  @last_case = case
}

// A case that's already at the cursor changes only its number of sides.
pub fn App.place_case(edit self, is_double_sided: Bool) {
  model = @case_at_cursor() else @last_case
  @put_case(Case { ..model, is_double_sided })
}

pub fn App.turn_case(edit self) {
  if @case_at_cursor() is none { return }
  square = @cursor
  @change((edit plan) => plan.turn_case(square))
  @last_case = @case_at_cursor() else panic("a case that's turned stays on its square")
}

pub fn App.remove_case(edit self) {
  square = @cursor
  @change_faces((edit plan) => plan.remove_case(square))
}

pub fn App.pick_up_case(edit self) {
  if @case_at_cursor() is none { return @notice.add("Put the cursor on a case, to move it.") }
  @mode = :carrying(@cursor)
}

// The plan doesn't change until the case is put down, so carrying it doesn't harm the path.
pub fn App.put_down_case(edit self) {
  :carrying(from) = copy @mode else return
  to = @cursor
  if to != from and @case_at_cursor() is not none { return @notice.add("Another case is there.") }
  @change((edit plan) => plan.move_case(from, to))
  @resume_arranging()
}

// ## The path

// Does nothing if nobody could stand there.
fn App.walk_to(edit self, square: Square) {
  if not @plan.floor.is_open(square) { return }
  @change((edit plan) => _ = plan.floor.extend_path(square))
  @cursor = square
}

// The path carries on from the cursor, wherever it ended before.
pub fn App.start_drawing(edit self) {
  if @plan.floor.is_open(@cursor) {
    @mode = :drawing
    @walk_to(@cursor)
  } else {
    @notice = "The path runs in front of the cases. Start it on open floor."
  }
}

pub fn App.draw_step(edit self, direction: Direction) { @walk_to(@cursor.step(direction)) }

pub fn App.erase_step(edit self) {
  if @plan.floor.path.is_empty() { return }
  @change((edit plan) => plan.floor.shorten_path(plan.floor.path.size - 1))
  if @plan.floor.path.last() is some(end) { @cursor = end } else { @resume_arranging() }
}

// Erases the path from its last visit to the cursor, so that the rest can be drawn again.
pub fn App.cut_path(edit self) {
  if @plan.floor.path.find_last_where(square => square == @cursor) is some(step) {
    @change((edit plan) => plan.floor.shorten_path(step))
  } else {
    @notice = "Put the cursor on the path, to erase it from there to its end."
  }
}

// Goes to each break in turn.
pub fn App.visit_break(edit self) {
  count = @layout.breaks.size
  if count == 0 { return @notice.add("The sequence has no breaks.") }
  found = @layout.breaks[@next_break]
  @cursor = found.from.front()
  @notice = "{@next_break + 1} of {count}: {wording.describe_break(found, @plan, @layout)}"
  @next_break = (@next_break + 1) % count
}

// ## Subjects

pub fn App.remove_subject(edit self) {
  require @selected < @plan.subjects.size

  at = @selected
  @change((edit plan) => _ = plan.subjects.remove(at))
}

pub fn App.move_subject(edit self, places: Int) {
  (from, to) = (@selected, @selected + places)
  if not 0 <= to < @plan.subjects.size { return }
  @change((edit plan) => plan.subjects.swap(from, to))
  @selected = to
}

// ## Pins

pub fn App.start_pinning(edit self) {
  require @selected < @plan.subjects.size

  @page = :floor
  @mode = :pinning(0)
}

// Returns none unless a subject is being pinned, and there's a face at the cursor.
pub fn App.chosen_face(self) -> Face? {
  :pinning(choice) = @mode else return none
  @faces_at_cursor().get(choice)
}

pub fn App.choose_next_face(edit self) {
  :pinning(choice) = copy @mode else return
  @mode = :pinning(if choice + 1 < @faces_at_cursor().size { choice + 1 } else { 0 })
}

pub fn App.stop_pinning(edit self) {
  @page = :subjects
  @resume_arranging()
}

// allow(slow-guard): the pins are checked once for each change, which pours every subject anyway.
fn App.set_pin(edit self, pin: Face?) {
  at = @selected
  @change((edit plan) => plan.subjects[at].pin = pin)
}

pub fn App.pin_subject(edit self) {
  face = @chosen_face() else return @notice.add("There's no face here to pin it to.")
  @set_pin(face)
  @stop_pinning()
}

pub fn App.clear_pin(edit self) {
  require @selected < @plan.subjects.size

  if @plan.subjects[@selected].pin is none { return @notice.add("This subject has no pin.") }
  @set_pin(none)
}

// ## Forms

pub fn App.open_new_subject(edit self) { @form = Form.for_new_subject() }

pub fn App.open_subject(edit self) {
  require @selected < @plan.subjects.size

  @form = Form.for_subject(@plan.subjects[@selected])
}

pub fn App.open_shelving(edit self) {
  if @case_at_cursor() is some(case) {
    @form = Form.for_shelving(case.shelving)
  } else {
    @notice = "Put the cursor on a case, to change its shelves."
  }
}

pub fn App.open_settings(edit self) { @form = Form.for_settings(@plan.floor.room, @plan.settings) }

// allow(slow-guard): its checks run once, when the form is accepted.
fn App.apply_form(edit self, form: Form) {
  match form.purpose {
    :add_subject => {
      (at, subject) = (min(@selected + 1, @plan.subjects.size), form.subject())
      @change((edit plan) => plan.subjects.insert(at, subject))
      @selected = at
    }
    :change_subject => {
      (at, subject) = (@selected, Subject { ..form.subject(), pin: @plan.subjects[@selected].pin })
      @change((edit plan) => plan.subjects[at] = subject)
    }
    :change_shelving => {
      case = @case_at_cursor() else panic("the cursor can't move while a form is open")
      @put_case(Case { ..case, shelving: form.shelving() })
    }
    :change_settings => {
      (settings, room) = (form.settings(), form.room(@plan.floor.smallest_room()))
      @change((edit plan) => {
        plan.settings = settings
        plan.floor.resize(room)
      })
    }
  }
}

// A form that has a mistake stays open, and changes nothing.
pub fn App.submit_form(edit self) {
  form = @form.take() else return
  @apply_form(form) catch mistake { @form = Form { ..form, mistake } }
}
