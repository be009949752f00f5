// The list of records.
import extra/term_ui as ui
import ../app { App }
import ../dataset { Dataset }
import ../outline { Problem, Row }
import ../search/criterion { Criterion }
import ../search/evidence { Evidence }
import ./look

// The list's scroll bar, the gaps between its columns, and the least that's left for Contents.
const reserved_width = 1 + 4 + "Contents".size

// On a narrow screen, the overlay and the first field are cut so that Contents has room for a ✗.
fn columns_for(file: Dataset, width: Size) -> List<ui.TableColumn> {
  numbers = max("{file.records.count()}".size, "Record".size)
    + max("{file.records.bytes.size}".size, "Offset".size)
  most = ((width - reserved_width - numbers) / 2).clamp(0, 20)
  [
    ui.TableColumn { title: "Record", width: :fit, align: :right },
    ui.TableColumn { title: "Offset", width: :fit, align: :right },
    ui.TableColumn { title: "Overlay", width: :at_most(most) },
    ui.TableColumn { title: "First field", width: :at_most(most) },
    ui.TableColumn { title: "Contents" },
  ]
}

// More than these wouldn't fit on a line.
const previewed_fields = 40
const previewed_problems = 40

table title(is_filtered: Bool, has_search: Bool) -> Str {
  false | false => "All records"
  true  | false => "Invalid records"
  false | true  => "Records found"
  true  | true  => "Invalid records found"
}

// One record's line. `cells` are those that come before Contents.
data Summary { cells: [Text; 4], contents: Contents }

// The text on each side of the first ✗, which only an invalid record has.
data Contents { before_mark: Text = "", after_mark: Text? = none }

pub fn show(edit app: App, file: Dataset) {
  count = app.list_size(file)
  kind = title(app.is_filtered, app.search is not none)
  ui.panel("{kind}: {app.position(file) + 1} of {count}", () => ui.with_size((width, _) => {
    columns = columns_for(file, width)
    var summaries = Map<Size, Summary>()  // This saves reading a record again for each column.
    selected = ui.table_list("records", columns, count, app.position(file), (position, column) => {
      index = app.record_at(file, position)
      summary = summaries.get_or_insert_by(
        index,
        () => summarize(file, index, app.search?.criteria[..] else []),
      )
      if column == summary.cells.size { return summary.contents.show() }
      style = if summary.contents.after_mark is none { look.plain } else { look.damaged }
      ui.label(summary.cells[column], style: style, align: columns[column].align)
    })

    app.select(file, selected)
  }))
}

// What a record was found by comes first, but it's cut before the ✗ is.
fn Contents.show(self) {
  after = @after_mark else return ui.label(@before_mark, style: look.plain)
  ui.row(() => {
    ui.label(@before_mark, style: look.damaged)
    ui.label("✗", style: look.damaged, width: :fixed(1))
    ui.label(after, style: look.damaged, width: :fill)
  })
}

fn Contents.add(edit self, text: Str) {
  if edit @after_mark is some(after) { after.add(text) } else { @before_mark.add(text) }
}

fn Contents.begin_item(edit self, text: Str = "") {
  if not @before_mark.is_empty() or @after_mark is not none { @add("  ") }
  @add(text)
}

fn Contents.add_problem(edit self, description: Str) {
  if @after_mark is none { @after_mark = "" } else { @add("✗") }
  @add(" {description}")
}

// `criteria` are the tests of the search in force, if there is one.
fn summarize(file: Dataset, index: Size, criteria: [Criterion]) -> Summary {
  (rows, record) = (file.rows(index), file.records.get(index))
  fields = rows.filter(row => row.content is :field(_)).first_items(previewed_fields)
  var values = fields.map(row => row.value(record, file.chars)?.shown() else "✗")
  first = if values.is_empty() { "" } else { values.remove(0) }
  cells = ["{index + 1}", "{file.records.start(index)}", first_overlay(rows), first]
  found_by = evidence.of_record(criteria, rows, record, file.chars)
  Summary { cells, contents: contents_of(found_by, rows.filter_map(row => row.problem), values) }
}

// What the record was found by, and then its other problems, or its values if it's valid.
fn contents_of(found_by: [Evidence], problems: [Problem], values: [Text]) -> Contents {
  var contents = Contents {}
  for found in found_by {
    contents.begin_item("{found.label} ")
    match found.finding {
      :value(value) => contents.add(value.shown())
      :problem(problem) => contents.add_problem(problem.fault.reason.title)
    }
  }

  var others = problems
    .filter(problem => not found_by.any(found => found.finding == :problem(problem)))
    .first_items(previewed_problems)
    .map(problem => "{problem.field}: {problem.fault.reason.title}")

  others.dedup()  // A damaged type field or count is also blamed by what it controls.
  for description in others {
    contents.begin_item()
    contents.add_problem(description)
  }

  if problems.is_empty() { contents.begin_item(values.join(" ")) }
  contents
}

fn first_overlay(rows: [Row]) -> Text {
  at = rows.find_where(row => row.content is :choice(_, _)) else return ""
  if rows[at].problem is none { rows[at + 1].name } else { "?" }
}
