// A record's raw bytes, with the selected field marked, and what's known about one byte of it.
import extra/term_ui as ui
import extra/tui { Run, Style }
import ../charset { Charset }
import ../cursor { Cursor }
import ../dataset { Dataset }
import ../outline { Row, Span }
import ./look

const border_width = 2
const page_lines = 16

// A line of 16 bytes takes this many columns, so a narrower pane has 8.
const full_line_width = 75

// What the dump shows. `start` is the record's offset in the file, and `length` its proper size.
data Dump {
  record: [u8],
  start: Size,
  length: Size,
  line_bytes: Size,
  selection: Span,
  offenders: List<Size>,
  byte: Size?,
}

pub fn show(
  edit place: Cursor,
  file: Dataset,
  index: Size,
  rows: [Row],
  width: Size,
  max_lines: Size,
) {
  room = width - border_width
  line_bytes = if room >= full_line_width { 16 } else { 8 }
  row = rows[place.row]
  dump = Dump {
    record: file.records.get(index),
    start: file.records.start(index),
    length: file.records.length,
    line_bytes,
    selection: row.span,
    offenders: rows.filter_map(each => each.problem?.offset()),
    byte: place.byte,
  }

  offset = place.byte else row.landing_offset()
  path = (outline.ancestors(rows, place.row) + [place.row]).map(at => rows[at].label())
  ui.panel(path.join(" › "), height: :fit, () => {
    if place.byte is not none {
      // The focus sends the arrow keys here, and not to the fields.
      ui.control("bytes", _ => move_keys(edit place, rows, offset, dump))
      ui.autofocus("bytes")
    }

    total = dump.length.ceil_div(line_bytes)
    count = min(total, max_lines)
    first = (offset / line_bytes - (count - 1) / 2).clamp(0, total - count)
    for line in first..first + count {
      ui.styled_text(dump.line(line * line_bytes, file.chars), wraps: false)
    }

    for line in dump.whereabouts(offset, room) { ui.label(line, style: look.strong) }

    // An unknown type or a bad count is a problem of the row that the byte controls.
    blamed = rows.first_where(each => each.problem?.offset() == offset)
    is_own = row.problem?.offset() == offset or blamed is none
    if (if is_own { row.problem } else { blamed?.problem }) is some(problem) {
      ui.text(explanation(problem, offset), style: look.damaged)
    } else {
      ui.label(row.value(dump.record, file.chars)?.shown() else "")
    }
  })
}

fn move_keys(edit place: Cursor, rows: [Row], offset: Size, dump: Dump) {
  last = min(dump.length - 1, dump.record.size)  // The first missing byte can be pointed at.
  (line_bytes, page_bytes) = (dump.line_bytes, page_lines * dump.line_bytes)
  targets: List<(tui.Key, Int)> = [
    (:left, offset - 1),
    (:right, offset + 1),
    (:up, offset - line_bytes),
    (:down, offset + line_bytes),
    (:page_up, max(offset - page_bytes, 0)),
    (:page_down, min(offset + page_bytes, last)),
    (:home, 0),
    (:end, last),
  ]

  for (key, target) in targets {
    if ui.is_pressed(key) and 0 <= target <= last { place.move_to_byte(rows, target) }
  }
}

// A reason's message says "this byte", so it's shown only at the offending one.
fn explanation(problem: outline.Problem, offset: Size) -> Text {
  reason = problem.fault.reason
  if offset == problem.offset() { return "✗ {problem.field}: {reason.message}" }
  "✗ {problem.field}: {reason.title} at record offset {problem.offset()}"
}

// It takes two lines if one has no room for it.
fn Dump.whereabouts(self, offset: Size, room: Int) -> List<Text> {
  what = if @record.get(offset) is some(byte) { "Byte 0x{look.hex(byte)}" } else { "No byte" }
  in_file = @start + offset
  halves: List<Text> = [
    "{what} at record offset {offset},",
    "file offset {in_file} (0x{look.hex(in_file)})",
  ]
  whole = halves.join(" ")
  if whole.size <= room { [whole] } else { halves }
}

fn Dump.line(self, first: Size, chars: Charset) -> List<Run> {
  var digits: List<Run> = [Run { text: "{look.hex(@start + first, 8)} ", style: look.muted }]
  var glyphs = List<Run>()
  for offset in first..min(first + @line_bytes, @length) {
    style = @style_at(offset)
    digits.push(Run { text: if @offenders.has(offset) { ">" } else { " " }, style: look.damaged })
    digits.push(Run { text: @record.get(offset).map(byte => look.hex(byte)) else "--", style })
    glyphs.push(Run { text: @record.get(offset).map(byte => glyph(byte, chars)) else " ", style })
  }

  digits + [Run { text: " ".repeat(3 * (@line_bytes - glyphs.size) + 2) }] + glyphs
}

fn Dump.style_at(self, offset: Size) -> Style {
  base = if @offenders.has(offset) {
    look.damaged
  } else if @selection.has(offset) {
    look.selected
  } else {
    look.muted
  }

  Style { ..base, underline: @selection.has(offset), reverse: @byte == offset }
}

// Each byte gets one column, so a wider or an invisible character is a dot too.
fn glyph(byte: u8, chars: Charset) -> Text {
  if chars.char(byte) is some(char) and tui.display_width("{char}") == 1 { "{char}" } else { "·" }
}
