// The shape of a record. Items follow each other without gaps, so their sizes give their offsets.
import ./picture { Picture, Value, is_padded_form }
import ./records { Length }

pub data Item { name: Text, size: Length, shape: Shape } where shape.fits(size)

pub type Shape = field(Field) | filler | group(List<Item>) | repeat(Repeat) | choice(Choice)

// An item's parts fill it exactly, except that an overlay may leave room.
fn Shape.fits(self, size: Length) -> Bool {
  match self {
    :field(field) => field.picture.size() == size
    :filler => true
    :group(items) => items.sum(item => item.size) == size
    :repeat(repeat) => repeat.element.size * repeat.max == size
    :choice(choice) => choice.overlays.all(overlay => overlay.item.size <= size)
  }
}

// `notation` is the picture as a COBOL programmer would write it.
pub data Field { picture: Picture, notation: Text }

// There's always room for `max` elements. A counter, if there is one, says how many are in use.
pub data Repeat { element: Box<Item>, min: Size, max: Length, counter: Reference? }

// Returns none if the counter is damaged or out of range.
pub fn Repeat.count_for(self, counter_value: Value?) -> Size? {
  // The count is the stored number, and every number in the layout's range is accepted.
  claim if result is some(count) {
    @min <= count <= @max and counter_value is some(value) and value.is_number(count)
  }

  claim if result is none and counter_value is some(value) {
    every count in @min..=@max { not value.is_number(count) }
  }

  :number(amount) = try counter_value else return none
  count = try amount.to_int()
  if @min <= count <= @max { count } else { none }
}

// A value of a type field. Text has no trailing spaces.
pub type Code = text(Text) | number(Int)

// Whether a type field that holds `value` has this type.
spec fn Code.stands_for(self, value: Value) -> Bool {
  match self {
    :text(code) => value is :text(text) and is_padded_form(text.bytes, code.bytes)
    :number(code) => value.is_number(code)
  }
}

fn Code.matches(self, value: Value) -> Bool {
  claim result == @stands_for(value)

  match self {
    :text(code) => value is :text(text) and text.trim_end() == code
    :number(code) => value is :number(amount) and amount.to_int() == code
  }
}

// Where to find a field that controls how other bytes are read. It's inside `repeats` repeated
// groups, and `offset` counts from the innermost one's occurrence, or else from the record's start.
pub data Reference { name: Text, picture: Picture, repeats: Size, offset: Size }

// Alternative readings of the same bytes.
pub data Choice { type_field: Reference, overlays: List<Overlay> }
pub data Overlay { codes: List<Code>, item: Item }

// `type_value` is none if the type field is damaged.
pub fn Choice.select(self, type_value: Value?) -> Size? {
  // An overlay is never used for a type that it doesn't list.
  claim if result is some(index) {
    index < @overlays.size
      and type_value is some(value)
      and any code in @overlays[index].codes { code.stands_for(value) }
  }

  // A type that's listed is never called unknown.
  claim if result is none and type_value is some(value) {
    every overlay in @overlays {
      every code in overlay.codes { not code.stands_for(value) }
    }
  }

  value = try type_value
  @overlays.find_where(overlay => overlay.codes.any(code => code.matches(value)))
}
