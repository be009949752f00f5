// The list of records.
import extra/term_ui as ui
import ../app { App }
import ../dataset { Dataset }
import ../outline { Row }
import ../search/criterion { Criterion }
import ../search/evidence { Evidence }
import ./look

// The list's scroll bar, the gaps between its columns, and the least that's left for Contents.
const reserved_width = 1 + 4 + "Contents".size

// On a narrow screen, the overlay and the first field are cut so that Contents has room for a ✗.
fn columns_for(file: Dataset, width: Size) -> List<ui.TableColumn> {
  numbers = max("{file.records.count()}".size, "Record".size)
    + max("{file.records.bytes.size}".size, "Offset".size)
  most = ((width - reserved_width - numbers) / 2).clamp(0, 20)
  [
    ui.TableColumn { title: "Record", width: :fit, align: :right },
    ui.TableColumn { title: "Offset", width: :fit, align: :right },
    ui.TableColumn { title: "Overlay", width: :at_most(most) },
    ui.TableColumn { title: "First field", width: :at_most(most) },
    ui.TableColumn { title: "Contents" },
  ]
}

// More fields than this wouldn't fit on a line.
const previewed_fields = 40

table title(is_filtered: Bool, has_search: Bool) -> Str {
  false | false => "All records"
  true  | false => "Invalid records"
  false | true  => "Records found"
  true  | true  => "Invalid records found"
}

// The cells of one record's line.
data Summary { cells: [Text; 5], is_invalid: Bool }

pub fn show(edit app: App, file: Dataset) {
  count = app.list_size(file)
  kind = title(app.is_filtered, app.search is not none)
  ui.panel("{kind}: {app.position(file) + 1} of {count}", () => ui.with_size((width, _) => {
    columns = columns_for(file, width)
    var summaries = Map<Size, Summary>()  // This saves reading a record again for each column.
    selected = ui.table_list("records", columns, count, app.position(file), (position, column) => {
      index = app.record_at(file, position)
      summary = summaries.get_or_insert_by(
        index,
        () => summarize(file, index, app.search?.criteria[..] else []),
      )
      if summary.is_invalid and column == columns.size - 1 {
        return damaged_contents(summary.cells[column])
      }

      style = if summary.is_invalid { look.damaged } else { look.plain }
      ui.label(summary.cells[column], style: style, align: columns[column].align)
    })

    app.select(file, selected)
  }))
}

// What a record was found by comes first, but it's cut before the ✗ is.
fn damaged_contents(text: Str) {
  (before, some(after)) = text.cut_text("✗") else panic("an invalid record's problem is listed")
  ui.row(() => {
    ui.label(before, style: look.damaged)
    ui.label("✗", style: look.damaged, width: :fixed(1))
    ui.label(after, style: look.damaged, width: :fill)
  })
}

// `criteria` are the tests of the search in force, if there is one.
fn summarize(file: Dataset, index: Size, criteria: [Criterion]) -> Summary {
  rows = file.rows(index)
  found_by = evidence.of_record(criteria, rows, file.records.get(index), file.chars)
  fields = rows.filter(row => row.content is :field(_))
  var values = fields.first_items(previewed_fields).map(row => {
    row.value(file.records.get(index), file.chars)?.shown() else "✗"
  })

  first = if values.is_empty() { "" } else { values.remove(0) }
  var problems = rows
    .filter_map(row => row.problem)
    .filter(problem => not found_by.any(each => each.finding == :problem(problem)))
    .first_items(previewed_fields)
    .map(problem => { "✗ {problem.field}: {problem.fault.reason.title}" })

  problems.dedup()  // A damaged type field or count is also blamed by what it controls.
  is_invalid = rows.any(row => row.problem is not none)
  usual: List<Text> = if is_invalid { problems } else { [values.join(" ")] }
  contents = (found_by.map(evidence_text) + usual).join("  ")
  cells = ["{index + 1}", "{file.records.start(index)}", first_overlay(rows), first, contents]
  Summary { cells, is_invalid }
}

fn evidence_text(found: Evidence) -> Text {
  match found.finding {
    :value(value) => "{found.label} {value.shown()}"
    :problem(problem) => "{found.label} ✗ {problem.fault.reason.title}"
  }
}

fn first_overlay(rows: [Row]) -> Text {
  at = rows.find_where(row => row.content is :choice(_, _)) else return ""
  if rows[at].problem is none { rows[at + 1].name } else { "?" }
}
