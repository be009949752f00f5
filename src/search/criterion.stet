// One of a search's tests, and whether a row of a record's outline passes it.
import ../amount { Amount, Order }
import ../charset { Charset }
import ../outline { Row }
import ../picture { Picture, Value }

pub data Criterion { field: Text, check: Check }

pub type Check = number(Relation, Amount) | equals(Wording) | differs(Wording) | has(Text) | invalid

// What a text field can hold.
pub type Wording = text(Text) | low_values | high_values

pub table Relation | symbol: Str | if_less: Bool | if_equal: Bool | if_greater: Bool {
  equal            | "="         | false         | true           | false
  unequal          | "<>"        | true          | false          | true
  less             | "<"         | true          | false          | false
  at_most          | "<="        | true          | true           | false
  greater          | ">"         | false         | false          | true
  at_least         | ">="        | false         | true           | true
}

fn Relation.accepts(self, order: Order) -> Bool {
  match order {
    :less => @if_less
    :equal => @if_equal
    :greater => @if_greater
  }
}

pub fn Check.suits(self, picture: Picture) -> Bool {
  match self {
    :number(_, _) => picture is not :text(_)
    :equals(_) | :differs(_) | :has(_) => picture is :text(_)
    :invalid => true
  }
}

// Text and numbers may share a name, and neither passes a check that's meant for the other.
fn Check.accepts(self, value: Value) -> Bool {
  match self {
    :number(relation, wanted) => value is :number(held) and relation.accepts(held.compare(wanted))
    :equals(wanted) => wanted.matches(value)
    :differs(wanted) => value is not :number(_) and not wanted.matches(value)
    :has(wanted) => value is :text(held) and held.contains(wanted)
    :invalid => false
  }
}

fn Wording.matches(self, value: Value) -> Bool {
  match self {
    :text(wanted) => value is :text(held) and unpadded(held) == unpadded(wanted)
    :low_values => value is :low_values
    :high_values => value is :high_values
  }
}

fn unpadded(text: Str) -> Str { text.trim_end_chars(" ") }

// An overlay's heading stands for its type field, which may have no row of its own.
pub fn Criterion.passes(self, row: Row, record: [u8], chars: Charset) -> Bool {
  if @check is :invalid {
    return row.problem is some(problem) and problem.field == @field
  }

  value = match row.content {
    :field(_) if row.name == @field => row.value(record, chars)
    :choice(type_field, _) if type_field.name == @field => row.type_value(record, chars)
    else => none
  }

  value is some(held) and @check.accepts(held)
}

// The row of the first field that passes. It's a heading only if the field's own row doesn't pass.
pub fn Criterion.first_row(self, rows: [Row], record: [u8], chars: Charset) -> Size? {
  first = try rows.find_where(row => @passes(row, record, chars))
  :choice(_, span) = rows[first].content else return first
  rows.find_where(
    row => row.span == span and row.content is :field(_) and @passes(row, record, chars)
  ) else first
}
