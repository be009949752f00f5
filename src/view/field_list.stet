// One record's outline of groups and fields.
import extra/term_ui as ui
import ../charset { Charset }
import ../cursor { Cursor }
import ../dataset { Dataset }
import ../outline { Problem, Row }
import ./look

const columns = [
  ui.TableColumn { title: "Field", width: :at_most(40) },
  ui.TableColumn { title: "Offset", width: :fit, align: :right },
  ui.TableColumn { title: "Size", width: :fit, align: :right },
  ui.TableColumn { title: "Layout", width: :at_most(30) },
  ui.TableColumn { title: "Value" },
]

// More bytes than this wouldn't fit on a line.
const previewed_bytes = 64

pub fn show(edit place: Cursor, file: Dataset, index: Size, rows: [Row]) {
  record = file.records.get(index)
  visible = place.visible_rows(rows)
  position = visible.find(place.row) else panic("the cursor's row is never folded away")
  ui.panel(title(file, index, rows), () => {
    selected = ui.table_list(
      "fields {index}",
      columns,
      visible.size,
      position,
      takes_focus: false,
      (line, column) => {
        at = visible[line]
        row = rows[at]
        hides_problem = place.folded.has(at)
          and cursor.descendants(rows, at).any(inner => inner.problem is not none)
        text: Text = match column {
          0 => name_cell(place, rows, at)
          1 => "{row.span.start}"
          2 => "{row.span.size}"
          3 => layout_cell(row, record, file.chars)
          _ if hides_problem => "✗ inside"
          else => value_cell(row, record, file.chars)
        }

        style = if hides_problem or row.problem is not none { look.damaged } else { look.plain }
        ui.label(text, style: style, align: columns[column].align)
      },
    )
    place.move_to(rows, visible[selected])
  })

  if ui.is_pressed(:char(' ')) { place.toggle_fold(rows) }
}

fn title(file: Dataset, index: Size, rows: [Row]) -> Text {
  var text = "Record {index + 1} of {file.records.count()}"
  size = file.records.get(index).size
  if rows.any(row => row.problem is not none) { text.add(" · invalid") }
  if size < file.records.length { text.add(" · only {size} of {file.records.length} bytes") }
  text
}

fn name_cell(place: Cursor, rows: [Row], at: Size) -> Text {
  mark = if place.folded.has(at) { "▸" } else if cursor.has_children(rows, at) { "▾" } else { " " }
  "{" ".repeat(rows[at].depth)}{mark} {rows[at].label()}"
}

fn layout_cell(row: Row, record: [u8], chars: Charset) -> Text {
  match row.content {
    :field(field) => field.notation
    :unread | :group => ""
    :repeat(repeat) if repeat.counter is none => "OCCURS {repeat.max}"
    :repeat(repeat) => "OCCURS {repeat.min} TO {repeat.max}"
    :choice(field, span) => {
      "{field.name}={field.picture.value(span.bytes_in(record), chars)?.shown() else "?"}"
    }
  }
}

fn value_cell(row: Row, record: [u8], chars: Charset) -> Text {
  if row.problem is some(problem) { return problem_cell(problem, record) }
  row.value(record, chars)?.shown() else ""
}

fn problem_cell(problem: Problem, record: [u8]) -> Text {
  bytes = problem.span.bytes_in(record)
  digits = bytes.first_items(previewed_bytes).map(byte => look.hex(byte)).join("")
  "✗ {problem.fault.reason.title} X'{digits}{if bytes.size > previewed_bytes { "…" } else { "'" }}"
}
