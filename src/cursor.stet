// A place in one record's outline. Each function takes the rows of that outline.
import ./outline { Row }

pub type Cursor {
  // This row is never inside a folded one.
  pub readonly row: Size = 0,
  pub readonly folded: Set<Size> = Set(),
  // An offset in the record, once the operator has gone down to the bytes. `row` holds that byte.
  pub readonly byte: Size? = none,
  // The row that she went down from. Its offending byte may be in another, such as a type field.
  came_from: Size? = none,
}

// A record opens at its first problem, or at the row `start` if it has none.
pub fn Cursor.new(rows: [Row], start: Size = 0) -> Cursor {
  claim if rows.all(row => row.problem is none) { result.row == start }
  claim every at, row in rows {
    if row.problem is not none { result.row <= at and rows[result.row].problem is not none }
  }

  Cursor { row: rows.find_where(row => row.problem is not none) else start }
}

pub fn Cursor.visible_rows(self, rows: [Row]) -> List<Size> {
  var visible = List<Size>(), at = 0
  while at < rows.size {
    visible.push(at)
    at += 1 + (if @folded.has(at) { outline.descendants(rows, at).size } else { 0 })
  }

  visible
}

// The row that the next and the previous problem are counted from.
pub fn Cursor.anchor(self) -> Size { @came_from else @row }

// Does nothing if it's on that row already.
pub fn Cursor.move_to(edit self, rows: [Row], at: Size) {
  if at != @row { @land_on(rows, at) }
}

pub fn Cursor.land_on(edit self, rows: [Row], at: Size) {
  @row = at
  @byte = none
  @came_from = none
  for ancestor in outline.ancestors(rows, at) { _ = @folded.swap_remove(ancestor) }
}

pub fn Cursor.toggle_fold(edit self, rows: [Row]) {
  if @folded.has(@row) {
    _ = @folded.swap_remove(@row)
  } else if outline.has_children(rows, @row) {
    @folded.add(@row)
  }
}

// Goes from a problem to its offending byte, from a group to its first field, or from a field to
// its first byte.
pub fn Cursor.descend(edit self, rows: [Row]) {
  claim if old @byte is none and rows[old @row].problem is some(problem) {
    @byte == problem.offset()
  }

  if @byte is not none { return }
  if rows[@row].problem is none and outline.has_children(rows, @row) {
    return @move_to(rows, @row + 1)
  }

  start = @anchor()
  @move_to_byte(rows, rows[@row].landing_offset())
  @came_from = start
}

pub fn Cursor.move_to_byte(edit self, rows: [Row], offset: Size) {
  claim @byte == offset and 0 <= offset - rows[@row].span.start < rows[@row].span.size

  owner =
    rows.find_last_where(row => row.span.has(offset)) else panic("the first row has every byte")
  @move_to(rows, owner)
  @byte = offset
}

// Returns false if it wasn't among the bytes.
pub fn Cursor.leave_bytes(edit self) -> Bool { @byte.take() is not none }

// Returns false if there's nothing above it in the record.
pub fn Cursor.ascend(edit self, rows: [Row]) -> Bool {
  parent = outline.ancestors(rows, @row).last() else return false
  @land_on(rows, parent)
  true
}
