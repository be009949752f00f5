// One of a search's tests, and whether a row of a record's outline passes it.
import ../amount { Amount, Order }
import ../charset { Charset }
import ../outline { Row, ShownField }
import ../picture { Picture, Value }

pub data Criterion { field: Text, check: Check }

pub type Check = number(Relation, Amount) | equals(Wording) | differs(Wording) | has(Text) | invalid

// What a text field can hold.
pub type Wording = text(Text) | low_values | high_values

pub table Relation | symbol: Str | if_less: Bool | if_equal: Bool | if_greater: Bool {
  equal            | "="         | false         | true           | false
  unequal          | "<>"        | true          | false          | true
  less             | "<"         | true          | false          | false
  at_most          | "<="        | true          | true           | false
  greater          | ">"         | false         | false          | true
  at_least         | ">="        | false         | true           | true
}

fn Relation.accepts(self, order: Order) -> Bool {
  match order {
    :less => @if_less
    :equal => @if_equal
    :greater => @if_greater
  }
}

pub fn Check.suits(self, picture: Picture) -> Bool {
  match self {
    :number(_, _) => picture is not :text(_)
    :equals(_) | :differs(_) | :has(_) => picture is :text(_)
    :invalid => true
  }
}

// What it means for a value to pass, for the proofs.
spec fn Check.holds_for(self, value: Value) -> Bool {
  match (self, value) {
    (:number(relation, wanted), :number(held)) => match relation {
      :equal => held.minus(wanted) == 0
      :unequal => held.minus(wanted) != 0
      :less => held.minus(wanted) < 0
      :at_most => held.minus(wanted) <= 0
      :greater => held.minus(wanted) > 0
      :at_least => held.minus(wanted) >= 0
    }
    (:equals(:text(wanted)), :text(held)) => is_same_text(held.bytes, wanted.bytes)
    (:differs(:text(wanted)), :text(held)) => not is_same_text(held.bytes, wanted.bytes)
    (:equals(:low_values), :low_values) | (:equals(:high_values), :high_values) => true
    (:differs(:low_values), :low_values) | (:differs(:high_values), :high_values) => false
    (:differs(_), :text(_) | :low_values | :high_values) => true
    (:has(wanted), :text(held)) => any at in 0..=held.size {
      appears_at(held.bytes, wanted.bytes, at)
    }
    else => false
  }
}

// Whether the two are the same once the shorter is padded with spaces.
spec fn is_same_text(left: [u8], right: [u8]) -> Bool {
  every at in 0..max(left.size, right.size) { (left.get(at) else ' ') == (right.get(at) else ' ') }
}

// Text and numbers may share a name, and neither passes a check that's meant for the other.
fn Check.accepts(self, value: Value) -> Bool {
  claim result == @holds_for(value)

  match self {
    :number(relation, wanted) => value is :number(held) and relation.accepts(held.compare(wanted))
    :equals(wanted) => wanted.matches(value)
    :differs(wanted) => value is not :number(_) and not wanted.matches(value)
    :has(wanted) => value is :text(held) and held.contains(wanted)
    :invalid => false
  }
}

fn Wording.matches(self, value: Value) -> Bool {
  match self {
    :text(wanted) => value is :text(held) and unpadded(held) == unpadded(wanted)
    :low_values => value is :low_values
    :high_values => value is :high_values
  }
}

fn unpadded(text: Str) -> Str { text.trim_end_chars(" ") }

// Whether the row blames a field of this name, or shows one whose value passes.
pub spec fn Criterion.holds_for(self, row: Row, record: [u8], chars: Charset) -> Bool {
  match (@check, row.content) {
    (:invalid, _) => row.problem is some(problem) and problem.field == @field
    (_, :field(_)) =>
      row.name == @field and row.value(record, chars) is some(held) and @check.holds_for(held)
    (_, :choice(key, span)) => {
      type_field = ShownField { name: key.name, picture: key.picture, span }
      key.name == @field
        and type_field.value(record, chars) is some(held)
        and @check.holds_for(held)
    }
    else => false
  }
}

pub fn Criterion.passes(self, row: Row, record: [u8], chars: Charset) -> Bool {
  claim result == @holds_for(row, record, chars)

  // A damaged or cut-off field never passes for one that has a value.
  claim if result and @check is not :invalid and row.content is :field(field) {
    field.picture.first_fault(row.span.bytes_in(record), chars) is none
  }

  if @check is :invalid {
    return row.problem is some(problem) and problem.field == @field
  }

  shown = row.shown_field() else return false
  shown.name == @field and shown.value(record, chars) is some(held) and @check.accepts(held)
}

// The row of the first field that passes. It's a heading only if the field's own row doesn't pass.
pub fn Criterion.first_row(self, rows: [Row], record: [u8], chars: Charset) -> Size? {
  claim if result is some(at) { @holds_for(rows[at], record, chars) }
  claim if result is none {
    every row in rows { not @holds_for(row, record, chars) }
  }

  first = try rows.find_where(row => @passes(row, record, chars))
  shown = rows[first].shown_field() else return first
  to_own_row = rows[first..].find_where(
    row => row.span == shown.span and row.content is :field(_) and @passes(row, record, chars)
  )

  first + (to_own_row else 0)
}
