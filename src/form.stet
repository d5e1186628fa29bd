// What's typed into a dialog, and how it's read. A number's range is checked here.
import unicode
import ./collection { Subject, SubjectName, max_length, metres, parse_metres }

pub type Purpose = add_subject | change_subject

pub data Field { label: Text, text: Text }

// The field is the one to correct.
pub data Mistake { field: Size, message: Text }

pub data Form {
  purpose: Purpose,
  title: Text,
  fields: List<Field>,
  // Only a subject's form has this checkbox.
  is_childrens: Bool? = none,
  mistake: Mistake? = none,
}

fn subject_fields(name: Str, length: Str) -> List<Field> {
  [Field { label: "Name", text: name }, Field { label: "Shelf filled (m)", text: length }]
}

pub fn Form.for_new_subject() -> Form {
  Form {
    purpose: :add_subject,
    title: "New subject",
    fields: subject_fields("", ""),
    is_childrens: false,
  }
}

pub fn Form.for_subject(subject: Subject) -> Form {
  Form {
    purpose: :change_subject,
    title: "Subject",
    fields: subject_fields(subject.name, metres(subject.length)),
    is_childrens: subject.is_childrens,
  }
}

pub fn Form.subject(self) -> Subject {
  name = SubjectName.of(unicode.trim(@fields[0].text))
    else fail Mistake { field: 0, message: "Type a name, with no control characters." }
  length = parse_metres(unicode.trim(@fields[1].text)) else fail Mistake {
    field: 1,
    message: "Type metres from 0 to {metres(max_length)}, with two decimals at most, as in 12.5.",
  }

  Subject { name, length, is_childrens: @is_childrens == true }
}
