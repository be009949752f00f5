// What it means to read a record through a layout. None of this runs: the claims in outline.stet
// say that the reader agrees with it.
part reading_lemmas

import ./charset { Charset }
import ./layout { Choice, Item, Reference, Repeat }
import ./picture { Picture, Value }

pub data Source { record: [u8], chars: Charset }

// One group or field that's read. `offender` is the record offset of the byte that it blames.
pub spec data Line {
  name: [u8],
  start: Int,
  size: Int,
  picture: Picture? = none,
  offender: Int? = none,
  is_cut_off: Bool = false,
}

// The lines of an item that begins at `start`. `origins` has the start of the record, and then that
// of each occurrence that the item is in, from the outside in.
pub spec fn lines(item: Item, start: Int, origins: [Int], source: Source) -> [Line] {
  claim blame_own_bytes(result, source)

  if start > source.record.size { return [] }
  heading = Line { name: item.name.bytes, start, size: item.size }
  match item.shape {
    :field(field) => {
      offender = source.offender(field.picture, start)
      [
        Line {
          ..heading,
          picture: field.picture,
          offender,
          is_cut_off: source.lacks(start, item.size),
        },
      ]
    }
    :filler => [source.unread(heading)]
    :group(items) => [heading] + group_lines(items, items.size, start, origins, source)
    :repeat(repeat) => repeated(heading, repeat, origins, source)
    :choice(choice) => chosen(heading, choice, origins, source)
  }
}

// Only the overlay that the type selects is read. If it selects none, the type field is blamed.
pub spec fn chosen(heading: Line, choice: Choice, origins: [Int], source: Source) -> [Line] {
  claim if heading.picture is none { blame_own_bytes(result, source) }

  index = choice.select(source.key(choice.type_field, origins))
    else return source.skipped(heading, choice.type_field, origins)
  overlay = choice.overlays[index].item
  [heading] + lines(overlay, heading.start, origins, source) + source.unused(heading, overlay.size)
}

// Only the occurrences in use are read. If the count is bad, it's blamed and none is.
pub spec fn repeated(heading: Line, repeat: Repeat, origins: [Int], source: Source) -> [Line] {
  claim if heading.picture is none { blame_own_bytes(result, source) }

  var count: Int = repeat.max
  if repeat.counter is some(counter) {
    count = repeat.count_for(source.key(counter, origins))
      else return source.skipped(heading, counter, origins)
  }

  [heading]
    + repeat_lines(repeat, count, heading.start, origins, source)
    + source.unused(heading, count * repeat.element.size)
}

// The lines of a group's first `count` items, each of which begins where those before it end.
pub spec fn group_lines(
  items: [Item],
  count: Int,
  start: Int,
  origins: [Int],
  source: Source,
) -> [Line] {
  claim blame_own_bytes(result, source)

  if count <= 0 or count > items.size { return [] }
  before = items[..count - 1].sum(item => item.size)
  group_lines(items, count - 1, start, origins, source)
    + lines(items[count - 1], start + before, origins, source)
}

// The lines of a repeat's first `count` occurrences.
pub spec fn repeat_lines(
  repeat: Repeat,
  count: Int,
  start: Int,
  origins: [Int],
  source: Source,
) -> [Line] {
  claim blame_own_bytes(result, source)

  if count <= 0 { return [] }
  origin = start + (count - 1) * repeat.element.size
  repeat_lines(repeat, count - 1, start, origins, source)
    + lines(repeat.element.value, origin, origins + [origin], source)
}

// As many of these bytes as the record has.
pub spec fn Source.bytes_at(self, start: Int, size: Int) -> [u8] {
  @record[start.clamp(0, @record.size)..(start + size).clamp(0, @record.size)]
}

pub spec fn Source.offender(self, picture: Picture, start: Int) -> Int? {
  found = try picture.first_fault(@bytes_at(start, picture.size()), @chars)
  min(start, @record.size) + found.at
}

pub spec fn key_start(field: Reference, origins: [Int]) -> Int {
  (origins.get(field.repeats) else 0) + field.offset
}

// The value of a type field or a count.
pub spec fn Source.key(self, field: Reference, origins: [Int]) -> Value? {
  field.picture.value(@bytes_at(key_start(field, origins), field.picture.size()), @chars)
}

// A type field or a count that's of no use is blamed at its bad byte, or else at its first.
pub spec fn Source.blamed(self, field: Reference, origins: [Int]) -> Int {
  start = key_start(field, origins)
  @offender(field.picture, start) else start
}

// Whether the record ends before these bytes do.
pub spec fn Source.lacks(self, start: Int, size: Int) -> Bool { start + size > @record.size }

pub spec fn Source.lacks_key(self, field: Reference, origins: [Int]) -> Bool {
  @lacks(key_start(field, origins), field.picture.size())
}

// A heading whose type or count is blamed. If the record ends in its bytes, either that field is
// cut off or they are.
pub spec fn Source.skipped(self, heading: Line, key: Reference, origins: [Int]) -> [Line] {
  first = Line { ..heading, offender: @blamed(key, origins), is_cut_off: @lacks_key(key, origins) }
  if @lacks(heading.start, heading.size) and not first.is_cut_off {
    [first, @unread(heading)]
  } else {
    [first]
  }
}

// Bytes that nothing reads may hold anything, but they have to be there.
pub spec fn Source.unread(self, line: Line) -> Line {
  if @lacks(line.start, line.size) {
    Line { ..line, offender: @record.size, is_cut_off: true }
  } else {
    line
  }
}

// What's left of `parent` after its first `used` bytes.
pub spec fn Source.unused(self, parent: Line, used: Int) -> [Line] {
  rest = Line { name: "(unused)".bytes, start: parent.start + used, size: parent.size - used }
  if rest.size <= 0 or rest.start > @record.size { [] } else { [@unread(rest)] }
}

// Each field is judged by its own bytes alone.
spec fn blame_own_bytes(found: [Line], source: Source) -> Bool {
  every line in found {
    if line.picture is some(picture) {
      line.size == picture.size() and line.offender == source.offender(picture, line.start)
    }
  }
}
