// One record's outline of groups and fields.
import extra/term_ui as ui
import ../charset { Charset }
import ../cursor { Cursor }
import ../dataset { Dataset }
import ../outline { Row }
import ./look

// More bytes than this wouldn't fit on a line.
const previewed_bytes = 64

// Long names and pictures are cut, so that they leave room for the values.
fn columns_for(width: Size) -> List<ui.TableColumn> {
  [
    ui.TableColumn { title: "Field", width: :at_most(width / 3) },
    ui.TableColumn { title: "Offset", width: :fit, align: :right },
    ui.TableColumn { title: "Size", width: :fit, align: :right },
    ui.TableColumn { title: "Layout", width: :at_most(width / 5) },
    ui.TableColumn { title: "Value" },
  ]
}

pub fn show(edit place: Cursor, file: Dataset, index: Size, rows: [Row], width: Size) {
  record = file.records.get(index)
  columns = columns_for(width)
  visible = place.visible_rows(rows)
  position = visible.find(place.row) else panic("the cursor's row is never folded away")
  ui.panel(title(file, index, rows), () => {
    selected = ui.table_list(
      "fields {index}",
      columns,
      visible.size,
      position,
      takes_focus: false,
      (line, column) => {
        at = visible[line]
        is_damaged = rows[at].problem is not none or hides_problem(place, rows, at)
        style = if is_damaged { look.damaged } else { look.plain }
        text = cell(place, rows, at, column, record, file.chars)
        ui.label(text, style: style, align: columns[column].align)
      },
    )
    place.move_to(rows, visible[selected])
  })

  if ui.is_pressed(:char(' ')) { place.toggle_fold(rows) }
}

fn title(file: Dataset, index: Size, rows: [Row]) -> Text {
  var text = "Record {index + 1} of {file.records.count()}"
  size = file.records.get(index).size
  if rows.any(row => row.problem is not none) { text.add(" · invalid") }
  if size < file.records.length { text.add(" · only {size} of {file.records.length} bytes") }
  text
}

fn hides_problem(place: Cursor, rows: [Row], at: Size) -> Bool {
  place.folded.has(at) and outline.descendants(rows, at).any(row => row.problem is not none)
}

fn cell(place: Cursor, rows: [Row], at: Size, column: Size, record: [u8], chars: Charset) -> Text {
  row = rows[at]
  match column {
    0 => name_cell(place, rows, at)
    1 => "{row.span.start}"
    2 => "{row.span.size}"
    3 => layout_cell(row)
    _ if hides_problem(place, rows, at) => "✗ inside"
    else => value_cell(row, record, chars)
  }
}

fn name_cell(place: Cursor, rows: [Row], at: Size) -> Text {
  mark = if place.folded.has(at) { "▸" } else if outline.has_children(rows, at) { "▾" } else { " " }
  "{" ".repeat(rows[at].depth)}{mark} {rows[at].label()}"
}

fn layout_cell(row: Row) -> Text {
  match row.content {
    :field(field) => field.notation
    :unread | :group => ""
    :repeat(repeat) if repeat.counter is none => "OCCURS {repeat.max}"
    :repeat(repeat) => "OCCURS {repeat.min} TO {repeat.max}"
    :choice(field, _) => "by {field.name}"
  }
}

fn value_cell(row: Row, record: [u8], chars: Charset) -> Text {
  value = row.shown_field()?.value(record, chars)?.shown() else ""
  problem = row.problem else return value
  "✗ {problem.fault.reason.title} {hex_literal(problem.span.bytes_in(record))} {value}".trim_end()
}

fn hex_literal(bytes: [u8]) -> Text {
  digits = bytes.first_items(previewed_bytes).map(byte => look.hex(byte)).join("")
  if bytes.size > previewed_bytes { "X'{digits}…" } else { "X'{digits}'" }
}
