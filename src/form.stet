// What's typed into a dialog, and how it's read. A number's range is checked here.
import unicode
import ./collection { Start, Subject, SubjectName, max_length, metres, parse_metres }
import ./floor { Shelving, max_shelf_width, max_shelves, max_spacing, min_shelf_width, min_spacing }
import ./grid { Room, max_room_side }
import ./settings { Settings, max_growth_percent, max_height, max_walk }

pub type Purpose = add_subject | change_subject | change_shelving | change_settings

pub data Field { label: Text, text: Text }

// The field is the one to correct.
pub data Mistake { field: Size, message: Text }

pub data Form {
  purpose: Purpose,
  title: Text,
  fields: List<Field>,
  // Only a subject's form has this checkbox and this choice.
  is_childrens: Bool? = none,
  start: Start? = none,
  mistake: Mistake? = none,
}

fn number_field(label: Str, value: Int) -> Field { Field { label, text: "{value}" } }

fn Form.number(self, field: Size, low: Int, high: Int) -> Int {
  if unicode.trim(@fields[field].text).to_int() is some(number) and low <= number <= high {
    return number
  }

  fail Mistake { field, message: "Type a whole number from {low} to {high}." }
}

fn subject_fields(name: Str, length: Str) -> List<Field> {
  [Field { label: "Name", text: name }, Field { label: "Shelf filled (m)", text: length }]
}

pub fn Form.for_new_subject() -> Form {
  Form {
    purpose: :add_subject,
    title: "New subject",
    fields: subject_fields("", ""),
    is_childrens: false,
    start: :straight_on,
  }
}

pub fn Form.for_subject(subject: Subject) -> Form {
  Form {
    purpose: :change_subject,
    title: "Subject",
    fields: subject_fields(subject.name, metres(subject.length)),
    is_childrens: subject.is_childrens,
    start: subject.start,
  }
}

pub fn Form.subject(self) -> Subject {
  name = SubjectName.of(unicode.trim(@fields[0].text))
    else fail Mistake { field: 0, message: "Type a name, with no control characters." }
  length = parse_metres(unicode.trim(@fields[1].text)) else fail Mistake {
    field: 1,
    message: "Type metres from 0 to {metres(max_length)}, with two decimals at most, as in 12.5.",
  }

  start = @start else panic("a subject's form has a start")
  Subject { name, length, is_childrens: @is_childrens == true, start }
}

pub fn Form.for_shelving(shelving: Shelving) -> Form {
  fields: List<Field> = [
    number_field("Shelves", shelving.shelves),
    number_field("Shelf width (cm)", shelving.width),
    number_field("Shelf to shelf (cm)", shelving.spacing),
  ]
  Form { purpose: :change_shelving, title: "This case, and new ones", fields }
}

pub fn Form.shelving(self) -> Shelving {
  Shelving {
    shelves: @number(0, 1, max_shelves),
    width: @number(1, min_shelf_width, max_shelf_width),
    spacing: @number(2, min_spacing, max_spacing),
  }
}

pub fn Form.for_settings(room: Room, settings: Settings) -> Form {
  fields: List<Field> = [
    number_field("Room to grow (%)", settings.growth_percent),
    number_field("Children's height (cm)", settings.childrens_height),
    number_field("A leap is more than (m)", settings.longest_walk),
    number_field("Room width (m)", room.width),
    number_field("Room depth (m)", room.depth),
  ]
  Form { purpose: :change_settings, title: "Options", fields }
}

pub fn Form.settings(self) -> Settings {
  Settings {
    growth_percent: @number(0, 0, max_growth_percent),
    childrens_height: @number(1, 0, max_height),
    longest_walk: @number(2, 1, max_walk),
  }
}

// The room can't be made smaller than what's in it needs.
pub fn Form.room(self, smallest: Room) -> Room {
  Room {
    width: @number(3, smallest.width, max_room_side),
    depth: @number(4, smallest.depth, max_room_side),
  }
}
