// What the screen shows, and what each key does.
import extra/term_ui as ui
import extra/tui { Run }
import ../app { App }
import ../dataset { Dataset }
import ../inputs { Inputs }
import ../search/search { Search }
import ./byte_pane
import ./dialogs
import ./field_list
import ./look
import ./record_list

// `title` names the file and the character table.
pub fn show(edit app: App, file: Dataset, title: Str, inputs: Inputs) {
  ui.intercept_keys(_ => {
    app.notice.clear()
    false
  })

  title_line(file, title)
  if app.search is some(current) { search_line(current) }
  if file.records.count() == 0 {
    ui.panel("All records", height: :fill, () => ui.label("The file is empty."))
  } else {
    index = app.record
    if edit app.cursor is some(place) {
      rows = file.rows(index)
      ui.with_size((width, height) => {
        field_list.show(edit place, file, index, rows, width)
        byte_pane.show(edit place, file, index, rows, width, max_lines: max(height / 5, 1))
      })
    } else {
      record_list.show(edit app, file)
    }

    shared_keys(edit app, file)
  }

  // With a record open, the bottom line has no room for this hint at 80 columns.
  write_help = if app.cursor is none { "write" } else { "" }
  if ui.is_pressed(:char('w'), help: write_help) { app.start_report(file) }
  if ui.is_pressed(:char('?'), help: "keys") { app.dialog = :help }
  if ui.is_pressed(:char('q'), help: "quit") { ui.quit() }
  if app.notice.is_empty() { ui.key_help() } else { ui.label(app.notice, style: look.warning) }
  dialogs.show(edit app, file, inputs)
}

fn title_line(file: Dataset, title: Str) {
  count = file.records.count().with_noun("record", "records")
  length = file.records.length.with_noun("byte", "bytes")
  style = if file.invalid.is_empty() { look.plain } else { look.damaged }
  runs = [
    Run { text: " {title}", style: look.strong },
    Run { text: " · {count} of {length} · " },
    Run { text: "{file.invalid.size} invalid", style },
  ]

  ui.styled_text(runs, wraps: false)
}

// The count comes first, so that a long search can't push it off the screen.
fn search_line(current: Search) {
  runs = [
    Run { text: " {current.found.size} found", style: look.strong },
    Run { text: " by {current.text.trim()}" },
  ]

  ui.column(height: :at_most(3), () => ui.styled_text(runs))
}

fn shared_keys(edit app: App, file: Dataset) {
  if ui.is_pressed(:enter, help: "open") or ui.is_pressed(:right) { app.descend(file) }
  if ui.is_pressed(:left) { app.ascend(file) }
  if app.cursor is not none and ui.is_pressed(:escape, help: "back") { app.back() }
  if ui.is_pressed(:char(']')) { app.step(file, :forward) }
  if ui.is_pressed(:char('[')) { app.step(file, :backward) }
  if ui.is_pressed(:char('n'), help: "next problem") { app.seek_problem(file, :forward) }
  if ui.is_pressed(:char('p')) { app.seek_problem(file, :backward) }
  if ui.is_pressed(:char('g')) { app.dialog = :go_to(:record, "") }
  if ui.is_pressed(:char('o')) { app.dialog = :go_to(:offset, "") }
  if ui.is_pressed(:char('/'), help: "find") { app.dialog = :search(app.search?.text else "", "") }

  filter_help = if app.is_filtered { "show all" } else { "only invalid" }
  if ui.is_pressed(:char('f'), help: filter_help) { app.toggle_filter(file) }
}
