// Writes the two printouts, the signs and the shelf list, to their files.
import file_details
import io
import system { Setting }
import ./floor { Face }
import ./grid { Direction, Square }
import ./layout { Layout }
import ./plan { Plan }
import ./shelf_list
import ./signs
import ./storage

// The columns begin what the librarian is told.
pub table Kind | written: Str           | not_written: Str {
  signs        | "The signs are in"     | "The signs weren't written"
  shelf_list   | "The shelf list is in" | "The shelf list wasn't written"
}

fn Kind.text(self, plan: Plan, layout: Layout) -> Text {
  match self {
    :signs => signs.printout(plan, layout)
    :shelf_list => shelf_list.printout(plan, layout)
  }
}

// ## Which files a printout may replace

// With no rows, or no faces on the path, a printout is just its summary.
const nothing_shelved = "Shelved: 0 m"

const not_digits = ascii_set_where(byte => not byte.is_digit())

// Rows, cases and squares are all counted from 1.
fn counts_in(line: Str) -> List<Int> {
  line.split_in(not_digits).filter_map(digits => digits.to_int()).filter(count => count > 0)
}

fn faces_at(across: Int, down: Int) -> List<Face> {
  Direction.all.map(direction => Face { square: Square { x: across - 1, y: down - 1 }, direction })
}

// Writes the line again from its numbers, to see if it comes out the same.
fn Kind.can_begin_with(self, line: Str) -> Bool {
  match (self, counts_in(line)) {
    (:signs, [across, down]) => faces_at(across, down).any(face => line == signs.caption(face))
    (:shelf_list, [row, case, across, down]) =>
      faces_at(across, down).any(face => line == shelf_list.caption(row, case, face))
    else => line == nothing_shelved
  }
}

fn Kind.may_replace(self, contents: [u8]) -> Bool {
  if contents.is_empty() { return true }
  line = contents.cut('\n').0.utf8() else return false
  @can_begin_with(line.trim_suffix("\r"))
}

// Only an ordinary file is read. A save writes to a printer, and refuses a folder or a pipe.
fn holds_something_else(path: Path, kind: Kind) -> Bool {
  io.stat(path)?.kind == :file and not kind.may_replace(io.read(path))
}

// Why a file is left alone.
table Refusal    | reason: Str {
  own_plan       | "that's the plan's own file"
  another_plan   | "that file holds another plan"
  something_else | "that file holds something else"
}

// ## Writing one

// The files that the printouts go to, and the plan's own, which they keep clear of.
pub type Printer { plan: Path, signs: Path, shelf_list: Path? }

// Puts .txt in place of the name's last dot and what follows, or adds it if there's no dot. Returns
// none if the path doesn't end in a name.
fn shelf_list_beside(plan: Setting) -> Path? {
  // with_extension doesn't count a dot that begins the name.
  name = try plan.path_text().split('/').last()
  list = if name.find_last('.') == 0 {
    plan.parent_folder().join_path(".txt")
  } else {
    try plan.with_extension("txt")
  }

  "{list}"
}

pub fn Printer.new(plan: Setting, take signs_path: Path) -> Printer {
  Printer { plan: "{plan}", signs: signs_path, shelf_list: shelf_list_beside(plan) }
}

fn Printer.path_for(self, kind: Kind) -> Path? {
  match kind {
    :signs => @signs
    :shelf_list => @shelf_list
  }
}

// The plan may have no file yet, so this also compares the places where each would be saved.
fn Printer.leads_to_plan(self, path: Path) -> Bool {
  io.is_same_file(@plan, path)
    or io.is_within(file_details.resolve_link(path), file_details.resolve_link(@plan))
}

// Replaces only an empty file, or one that begins as this kind of printout does.
fn Printer.write(self, to: Path, kind: Kind, text: Str) {
  claim never uses files except [files.read, io.save]
  claim before io.save(path, _, _) {
    last Printer.leads_to_plan(self, path) returned false
      and last storage.holds_plan(path) returned false
      and last holds_something_else(path, kind) returned false
  }

  if @leads_to_plan(to) { fail Refusal.own_plan }
  if storage.holds_plan(to) { fail Refusal.another_plan }
  if holds_something_else(to, kind) { fail Refusal.something_else }
  io.save(to, text)
}

// Writes a printout if it can, and returns what to tell the librarian.
pub fn Printer.print(self, kind: Kind, plan: Plan, layout: Layout) -> Text {
  path = @path_for(kind) else return "{kind.not_written}: the plan has no file name"
  name = path.display()
  @write(path, kind, kind.text(plan, layout)) catch e {
    // The name comes last, since a long one is cut short. The signs have two exceptions.
    why = match e {
      io.Error(failure) if kind is :signs => "{failure}"
      Refusal(refusal) if kind is :signs and refusal is not :something_else => "{refusal.reason}"
      io.Error(failure) => "{failure.reason} ({name})"
      Refusal(refusal) => "{refusal.reason} ({name})"
    }

    return "{kind.not_written}: {why}"
  }

  "{kind.written} {name}."
}
