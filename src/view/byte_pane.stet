// A record's raw bytes, with the selected field marked, and what's known about one byte of it.
import extra/term_ui as ui
import extra/tui { Run, Style }
import ../charset { Charset }
import ../cursor { Cursor }
import ../dataset { Dataset }
import ../outline { Problem, Row, Span }
import ./look

const border_width = 2
const page_lines = 16

// A line of 16 bytes takes this many columns, so a narrower pane has 8.
const full_line_width = 75

// What the dump shows. `start` is the record's offset in the file, and `length` its proper size.
// `offset` is the byte that's described, and `has_focus` says whether the operator went down to it.
data Dump {
  record: [u8],
  start: Size,
  length: Size,
  line_bytes: Size,
  selection: Span,
  offenders: List<Size>,
  offset: Size,
  has_focus: Bool,
}

pub fn show(
  edit place: Cursor,
  file: Dataset,
  index: Size,
  rows: [Row],
  width: Size,
  max_lines: Size,
) {
  room = width - border_width
  dump = Dump.new(place, file, index, rows, room)
  selected = rows[place.row]
  path = (outline.ancestors(rows, place.row) + [place.row]).map(at => rows[at].label())
  ui.panel(path.join(" › "), height: :fit, () => {
    if dump.has_focus { take_keys(edit place, rows, dump) }
    dump.show_lines(max_lines, file.chars)
    for line in dump.whereabouts(room) { ui.label(line, style: look.strong) }
    show_finding(dump, rows, selected, file.chars)
  })
}

// `room` is how many columns there are inside the pane's border.
fn Dump.new(place: Cursor, file: Dataset, index: Size, rows: [Row], room: Int) -> Dump {
  from file

  selected = rows[place.row]
  Dump {
    record: file.records.get(index),
    start: file.records.start(index),
    length: file.records.length,
    line_bytes: if room >= full_line_width { 16 } else { 8 },
    selection: selected.span,
    offenders: rows.filter_map(row => row.problem?.offset()),
    offset: place.byte else selected.landing_offset(),
    has_focus: place.byte is not none,
  }
}

fn take_keys(edit place: Cursor, rows: [Row], dump: Dump) {
  // The focus sends the arrow keys here, and not to the fields.
  ui.control("bytes", _ => move_keys(edit place, rows, dump))
  ui.autofocus("bytes")
}

fn move_keys(edit place: Cursor, rows: [Row], dump: Dump) {
  offset = dump.offset
  last = min(dump.length - 1, dump.record.size)  // The first missing byte can be pointed at.
  (line_bytes, page_bytes) = (dump.line_bytes, page_lines * dump.line_bytes)
  targets: List<(tui.Key, Int)> = [
    (:left, offset - 1),
    (:right, offset + 1),
    (:up, offset - line_bytes),
    (:down, offset + line_bytes),
    (:page_up, max(offset - page_bytes, 0)),
    (:page_down, min(offset + page_bytes, last)),
    (:home, 0),
    (:end, last),
  ]

  for (key, target) in targets {
    if ui.is_pressed(key) and 0 <= target <= last { place.move_to_byte(rows, target) }
  }
}

// What's wrong with the byte, or else the selected field's value.
fn show_finding(dump: Dump, rows: [Row], selected: Row, chars: Charset) {
  if problem_at(dump.offset, rows, selected) is some(problem) {
    ui.text(explanation(problem, dump.offset), style: look.damaged)
  } else {
    ui.label(selected.value(dump.record, chars)?.shown() else "")
  }
}

// The selected row's problem wins if it's at this byte. Next comes the first row that blames the
// byte, as a heading does its type or its count. Last is the selected row's problem at another
// byte.
fn problem_at(offset: Size, rows: [Row], selected: Row) -> Problem? {
  from rows, selected

  if selected.problem?.offset() == offset { return selected.problem }
  rows.first_where(row => row.problem?.offset() == offset)?.problem else selected.problem
}

// A reason's message says "this byte", so it's shown only at the offending one.
fn explanation(problem: Problem, offset: Size) -> Text {
  reason = problem.fault.reason
  if offset == problem.offset() { return "✗ {problem.field}: {reason.message}" }
  "✗ {problem.field}: {reason.title} at record offset {problem.offset()}"
}

// It takes two lines if one has no room for it.
fn Dump.whereabouts(self, room: Int) -> List<Text> {
  what = if @record.get(@offset) is some(byte) { "Byte 0x{look.hex(byte)}" } else { "No byte" }
  in_file = @start + @offset
  halves: List<Text> = [
    "{what} at record offset {@offset},",
    "file offset {in_file} (0x{look.hex(in_file)})",
  ]
  whole = halves.join(" ")
  if whole.size <= room { [whole] } else { halves }
}

// As many lines as there's room for, around the one that has the byte.
fn Dump.show_lines(self, max_lines: Size, chars: Charset) {
  total = @length.ceil_div(@line_bytes)
  count = min(total, max_lines)
  first = (@offset / @line_bytes - (count - 1) / 2).clamp(0, total - count)
  for line in first..first + count {
    ui.styled_text(@line(line * @line_bytes, chars), wraps: false)
  }
}

fn Dump.line(self, first: Size, chars: Charset) -> List<Run> {
  var digits: List<Run> = [Run { text: "{look.hex(@start + first, 8)} ", style: look.muted }]
  var glyphs = List<Run>()
  for offset in first..min(first + @line_bytes, @length) {
    style = @style_at(offset)
    digits.push(Run { text: if @offenders.has(offset) { ">" } else { " " }, style: look.damaged })
    digits.push(Run { text: @record.get(offset).map(byte => look.hex(byte)) else "--", style })
    glyphs.push(Run { text: @record.get(offset).map(byte => glyph(byte, chars)) else " ", style })
  }

  digits + [Run { text: " ".repeat(3 * (@line_bytes - glyphs.size) + 2) }] + glyphs
}

fn Dump.style_at(self, offset: Size) -> Style {
  base = if @offenders.has(offset) {
    look.damaged
  } else if @selection.has(offset) {
    look.selected
  } else {
    look.muted
  }

  Style { ..base, underline: @selection.has(offset), reverse: @has_focus and @offset == offset }
}

// Each byte gets one column, so a wider or an invisible character is a dot too.
fn glyph(byte: u8, chars: Charset) -> Text {
  if chars.char(byte) is some(char) and tui.display_width("{char}") == 1 { "{char}" } else { "·" }
}
