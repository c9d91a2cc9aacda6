// The remedy form, which says whom a repair, a replacement or a refund is for. It also holds the
// caller's details in a case that has no remedy.
import ./words { Line }

pub type Field = name | contact | address

// Whether it's one of the caller's details, which any case may have.
pub fn Field.is_detail(self) -> Bool { self is :name | :contact }

pub data Form {
  name: Line? = none,
  contact: Line? = none,
  address: Line? = none,
  submitted_for: List<Text>? = none,  // The case's recalls when the form was submitted.
}

pub fn Form.get(self, field: Field) -> Line? {
  match field {
    :name => @name
    :contact => @contact
    :address => @address
  }
}

pub spec fn Form.with_field(self, field: Field, value: Line) -> Form {
  match field {
    :name => Form { ..self, name: value }
    :contact => Form { ..self, contact: value }
    :address => Form { ..self, address: value }
  }
}

// Filling in a field can't lose another one, or make the value show up under the wrong name.
pub proof fn field_reads_back(form: Form, field: Field, value: Line, asked: Field) {
  claim form.with_field(field, value).get(asked)
    == if asked == field { value } else { form.get(asked) }
}

pub fn Form.set(edit self, field: Field, take value: Line) {
  claim self == (old self).with_field(field, value)

  match field {
    :name => @name = value
    :contact => @contact = value
    :address => @address = value
  }
}

pub fn Form.missing(self) -> List<Field> { Field.all.filter(field => @get(field) is none) }

pub fn Form.is_submitted(self) -> Bool { @submitted_for is not none }
