// Reads one record through its layout, as an outline with a row for each group and field.
import ./charset { Charset }
import ./fault { Fault, Reason }
import ./layout { Choice, Field, Item, Reference, Repeat }
import ./picture { Picture, Value }
import ./reading { Source }

// A stretch of a record. If the record is short, it may run past the end.
pub data Span { start: Size, size: Size }

pub fn Span.end(self) -> Int { @start + @size }
pub fn Span.has(self, offset: Int) -> Bool { @start <= offset < @end() }

// As many of the span's bytes as the record has.
pub fn Span.bytes_in(self, record: [u8]) -> [u8] {
  record[min(@start, record.size)..].first_items(@size)
}

// A fault, with the name and the span of the field that has it.
pub data Problem { field: Str, span: Span, fault: Fault }

// The offset of the offending byte in its record.
pub fn Problem.offset(self) -> Size {
  claim result == @span.start + @fault.at

  @span.start + @fault.at
}

pub type Content =
  | field(read Field)
  | unread
  | group
  | repeat(read Repeat)
  | choice(type_field: read Reference, type_span: Span)

pub data Row {
  name: Str,
  occurrence: Size?,  // from 1, for an element of a repeat
  depth: Size,
  span: Span,
  content: Content = :group,
  problem: Problem? = none,
}

pub fn Row.label(self) -> Text {
  if @occurrence is some(number) { "{@name}({number})" } else { @name }
}

// The byte to look at first.
pub fn Row.landing_offset(self) -> Size { @problem?.offset() else @span.start }

// The value of a field's own row. A heading has none, though it may show one.
pub fn Row.value(self, record: [u8], chars: Charset) -> Value? {
  claim if @content is :field(field) {
    result == field.picture.value(Source { record, chars }.bytes_at(@span.start, @span.size), chars)
  }

  :field(field) = @content else return none
  field.picture.value(@span.bytes_in(record), chars)
}

pub data ShownField { name: Str, picture: read Picture, span: Span }

// The field whose value the row shows. For an overlay's heading that's its type field, which may
// have no row of its own. A repeat's heading is blamed for its count, but doesn't show it.
pub fn Row.shown_field(self) -> ShownField? {
  from self

  match @content {
    :field(field) => ShownField { name: @name, picture: field.picture, span: @span }
    :choice(field, span) => ShownField { name: field.name, picture: field.picture, span }
    :repeat(_) | :unread | :group => none
  }
}

pub fn ShownField.value(self, record: [u8], chars: Charset) -> Value? {
  @picture.value(@span.bytes_in(record), chars)
}

pub fn has_children(rows: [Row], at: Size) -> Bool {
  rows.get(at + 1) is some(next) and next.depth > rows[at].depth
}

pub fn descendants(rows: [Row], at: Size) -> [Row] {
  after = rows[at + 1..]
  after[..after.find_where(row => row.depth <= rows[at].depth) else after.size]
}

// The groups that hold a row, from the outside in.
pub fn ancestors(rows: [Row], at: Size) -> List<Size> {
  var path = List<Size>(), inner = at
  while rows[..inner].find_last_where(row => row.depth < rows[inner].depth) is some(parent) {
    path.push(parent)
    inner = parent
  }

  path.reversed()
}

// Goes down an outline, and keeps track of the occurrences that it's in. To look back for them from
// each row would be too slow for a record with thousands of problems.
pub type Walk {
  rows: [Row],
  rows_passed: Size = 0,
  // The `occurrence` of the last row passed and of each row that holds it, from the outside in.
  path: List<Size?> = [],
}

pub fn Walk.new(rows: [Row]) -> Walk { Walk { rows } }

// Goes on to a later row, and returns the occurrences of the field that it shows or blames, as in
// (2,1).
pub fn Walk.subscripts_at(edit self, at: Size) -> Text {
  require @rows_passed <= at

  for row in @rows[@rows_passed..=at] {
    @path.truncate(row.depth)
    @path.push(row.occurrence)
  }

  @rows_passed = at + 1
  var numbers = @path.filter_map(occurrence => occurrence)

  // A type field or a count may be outside some of the repeats that its heading is in.
  match @rows[at].content {
    :choice(field, _) => numbers.truncate(field.repeats)
    :repeat(repeat) => if repeat.counter is some(field) { numbers.truncate(field.repeats) }
    :field(_) | :unread | :group => {}
  }

  if numbers.is_empty() { "" } else { "({numbers.map(number => "{number}").join(",")})" }
}

// What the row says, in the terms of reading.stet.
pub spec fn Row.line(self) -> reading.Line {
  reading.Line {
    name: @name.bytes,
    start: @span.start,
    size: @span.size,
    picture: if @content is :field(field) { field.picture } else { none },
    offender: if @problem is some(problem) { problem.span.start + problem.fault.at } else { none },
    is_cut_off: @problem is some(problem) and problem.fault.reason is :cut_off,
  }
}

pub spec fn lines_of(rows: [Row]) -> [reading.Line] { rows.map(row => row.line()) }

// A damaged field doesn't stop the reading. The outline of a short record stops where its bytes do.
// `room` is how many rows to allocate at the start.
pub fn of_record(root: Item, record: [u8], chars: Charset, room: Size = 0) -> List<Row> {
  claim lines_of(result) == reading.lines(root, 0, [0], Source { record, chars })

  // A short record is always cut off at its first missing byte, whatever is read of it.
  claim if record.size < root.size {
    any row in result {
      row.problem is some(problem)
        and problem.fault.reason is :cut_off
        and problem.offset() == record.size
    }
  }

  // A field has a value or a problem, and never both.
  claim every row in result {
    if row.content is :field(_) and row.value(record, chars) returns value {
      (value is none) == (row.problem is not none)
    }
  }

  var reader = Reader { record, chars }
  reader.rows.reserve(room)
  reader.add_item(root, 0, 0)
  proof reading.short_is_cut_off(root, 0, [0], Source { record, chars })
  reader.rows
}

data Reader {
  record: [u8],
  chars: read Charset,
  rows: List<Row> = [],
  // Where the record starts, and then each occurrence that's being read, from the outside in.
  origins: List<Size> = [0],
}

spec fn Reader.source(self) -> Source { Source { record: @record, chars: @chars } }

// Whether this is `before` with these lines added, and nothing else changed.
spec fn Reader.adds(self, before: Reader, lines: [reading.Line]) -> Bool {
  lines_of(@rows) == lines_of(before.rows) + lines
    and @origins == before.origins
    and @source() == before.source()
}

fn Reader.add_item(edit self, item: Item, start: Size, depth: Size, occurrence: Size? = none) {
  from item
  claim @adds(old self, reading.lines(item, start, @origins, @source()))

  if start > @record.size { return }
  row = Row { name: item.name, occurrence, depth, span: Span { start, size: item.size } }
  match item.shape {
    :field(field) => {
      found = field.picture.first_fault(row.span.bytes_in(@record), @chars)
      @add_leaf(Row { ..row, content: :field(field) }, found)
    }
    :filler => @add_unread(row)
    :group(items) => @add_group(row, items)
    :repeat(repeat) => @add_repeat(row, repeat)
    :choice(choice) => @add_choice(row, choice)
  }
}

fn Reader.add_leaf(edit self, row: Row, found: Fault?) {
  from row

  problem = found.map(first => Problem { field: row.name, span: row.span, fault: first })
  @rows.push(Row { ..row, problem })
}

// Bytes that nothing reads may hold anything, but they have to be there.
fn Reader.add_unread(edit self, row: Row) {
  from row

  present = row.span.bytes_in(@record).size
  found: Fault? = if present < row.span.size {
    Fault { at: present, reason: :cut_off }
  } else {
    none
  }

  @add_leaf(Row { ..row, content: :unread }, found)
}

fn Reader.add_group(edit self, row: Row, items: [Item]) {
  from row, items
  claim @adds(
    old self,
    [row.line()] + reading.group_lines(items, items.size, row.span.start, @origins, @source()),
  )

  @rows.push(row)
  var start = row.span.start
  for at, item in items {
    invariant start == row.span.start + items[..at].sum(each => each.size)

    @add_item(item, start, row.depth + 1)
    start += item.size
  }
}

fn Reader.add_repeat(edit self, row: Row, repeat: Repeat) {
  from row, repeat
  proved require row.problem is none and row.content is :group and row.span.start <= @record.size
  claim @adds(old self, reading.repeated(row.line(), repeat, @origins, @source()))

  heading = Row { ..row, content: :repeat(repeat) }
  var count: Size = repeat.max
  if repeat.counter is some(counter) {
    count =
      repeat.count_for(@value_of(counter)) else return @add_skipped(heading, counter, :bad_count)
  }

  @rows.push(heading)
  for index in 0..count {
    invariant @adds(
      old self,
      [row.line()] + reading.repeat_lines(repeat, index, row.span.start, @origins, @source()),
    )

    start = row.span.start + index * repeat.element.size
    proof reading.nothing_is_past_the_end(repeat, index, count, row.span.start, @origins, @source())
    if start > @record.size { return }
    @origins.push(start)
    @add_item(repeat.element.value, start, row.depth + 1, index + 1)
    _ = @origins.pop()
  }

  @add_unused(row, count * repeat.element.size)
}

fn Reader.add_choice(edit self, row: Row, choice: Choice) {
  from row, choice
  proved require row.problem is none and row.content is :group and row.span.start <= @record.size
  claim @adds(old self, reading.chosen(row.line(), choice, @origins, @source()))

  heading = Row { ..row, content: :choice(choice.type_field, @span_of(choice.type_field)) }
  index = choice.select(@value_of(choice.type_field))
    else return @add_skipped(heading, choice.type_field, :unknown_type)

  @rows.push(heading)
  overlay = choice.overlays[index].item
  @add_item(overlay, row.span.start, row.depth + 1)
  @add_unused(row, overlay.size)
}

// Adds a heading whose type or count is of no use. Its bytes aren't read, so if the file ends in
// them, a row below it says so, unless the type or the count is itself cut off.
fn Reader.add_skipped(edit self, heading: Row, key: Reference, reason: Reason) {
  from heading, key
  proved require heading.problem is none and heading.content is not :field(_)
  proved require heading.span.start <= @record.size and reason is not :cut_off
  claim @adds(old self, @source().skipped(heading.line(), key, @origins))

  problem = @blame(key, reason)
  @rows.push(Row { ..heading, problem })
  if heading.span.end() > @record.size and problem.fault.reason is not :cut_off {
    @add_unread(Row { ..heading, occurrence: none, depth: heading.depth + 1 })
  }
}

// Adds what's left of `parent` after its first `used` bytes.
fn Reader.add_unused(edit self, parent: Row, used: Size) {
  claim @adds(old self, @source().unused(parent.line(), used))

  span = Span { start: parent.span.start + used, size: parent.span.size - used }
  if span.size == 0 or span.start > @record.size { return }
  @add_unread(Row { name: "(unused)", occurrence: none, depth: parent.depth + 1, span })
}

fn Reader.span_of(self, field: Reference) -> Span {
  Span { start: @origins[field.repeats] + field.offset, size: field.picture.size() }
}

fn Reader.value_of(self, field: Reference) -> Value? {
  claim result == @source().key(field, @origins)

  field.picture.value(@span_of(field).bytes_in(@record), @chars)
}

// The problem with a controlling field. It's `reason`, unless the field has no value at all.
fn Reader.blame(self, field: Reference, reason: Reason) -> Problem {
  from field
  claim result.span.start + result.fault.at == @source().blamed(field, @origins)
  claim if reason is not :cut_off {
    (result.fault.reason is :cut_off) == @source().lacks_key(field, @origins)
  }

  whole = @span_of(field)
  span = Span { ..whole, start: min(whole.start, @record.size) }  // The file may end before it.
  found = field.picture.first_fault(span.bytes_in(@record), @chars) else Fault { at: 0, reason }
  Problem { field: field.name, span, fault: found }
}
