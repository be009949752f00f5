// The list of keys, and the questions of where to go, what to find and what to name a report.
import extra/term_ui as ui
import ../app { App, Target }
import ../dataset { Dataset }
import ../inputs { Inputs }
import ../report/report_file
import ./look

const keys: List<(Text, Text)> = [
  ("↑ ↓ PgUp PgDn Home End", "move"),
  ("Enter or →", "go in: record, group, field, bytes"),
  ("←", "go out to the group, and then the list"),
  ("← →", "move, when among the bytes"),
  ("Esc", "back to the fields, or to the list"),
  ("Space", "fold or unfold a group"),
  ("f", "list only invalid records, or all"),
  ("n p", "next or previous problem"),
  ("] [", "next or previous record"),
  ("g", "go to a record, counting from 1"),
  ("o", "go to a file offset, counting from 0"),
  ("/", "search; an empty one ends the search"),
  ("  FIELD = VALUE, or <>", "number, 'TEXT', LOW-VALUES, HIGH-VALUES"),
  ("  FIELD < NUMBER", "also <=, > and >="),
  ("  FIELD HAS 'TEXT'", "that text, anywhere in the field"),
  ("  FIELD INVALID", "a field that's blamed for a problem"),
  ("  TEST AND TEST", "records that pass both"),
  ("w", "write the list's problems to a file"),
  ("q", "quit"),
]

pub fn show(edit app: App, file: Dataset, inputs: Inputs) {
  match app.dialog {
    none => {}
    some(:help) => help(edit app)
    some(:go_to(target, typed)) => go_to(edit app, file, target, typed)
    some(:search(typed, reason)) => search(edit app, file, typed, reason)
    some(:report(typed, reason)) => report(edit app, file, inputs, typed, reason)
  }
}

fn help(edit app: App) {
  ui.dialog("help", "Keys", width: :fixed(68), () => {
    for (key, effect) in keys {
      ui.row(() => {
        ui.label(key, style: look.strong, width: :fixed(24))
        ui.label(effect)
      })
    }

    if ui.is_pressed(:escape, help: "close") or ui.is_pressed(:char('?')) { app.dialog = none }
    if ui.is_pressed(:char('q'), help: "quit") { ui.quit() }
  })
}

fn go_to(edit app: App, file: Dataset, target: Target, take typed: Text) {
  ui.dialog("go to", "Go to {target.noun}", () => {
    is_entered = ui.text_input("number", edit typed, placeholder: "a number, such as 419 or 0x1A3")
    is_canceled = ui.is_pressed(:escape, help: "cancel")
    if is_entered and not typed.is_blank() { app.go_to(file, target, typed) }
    app.dialog = if is_entered or is_canceled { none } else { :go_to(target, typed) }
  })
}

fn search(edit app: App, file: Dataset, take typed: Text, take reason: Text) {
  example = "FIELD = 'TEXT' AND FIELD < 0 AND FIELD INVALID"
  is_done = ask("Search", example, edit typed, edit reason, text => {
    app.find(file, text) catch e { return e.message }
    none
  })

  app.dialog = if is_done { none } else { :search(typed, reason) }
}

fn report(edit app: App, file: Dataset, inputs: Inputs, take typed: Text, take reason: Text) {
  example = "a name, such as bad.txt"
  is_done = ask("Write the problems to a file", example, edit typed, edit reason, name => {
    count = report_file.write(name, file, app.invalid(file), inputs) catch e { return e.message }
    subject = if count == 1 { "1 problem was" } else { "{count} problems were" }
    app.notice = "{subject} written to {name}."
    none
  })

  app.dialog = if is_done { none } else { :report(typed, reason) }
}

// Asks for a line of text, and returns true once it's accepted or the question is canceled. At
// Enter, `submit` acts on the text or returns why it can't. That reason stays until the text is
// changed.
fn ask(
  title: Str,
  placeholder: Str,
  edit typed: Text,
  edit reason: Text,
  submit: fn(Str) -> Text?,
) -> Bool {
  var is_done = false
  ui.dialog(title, title, width: :fixed(68), () => {
    before = copy typed
    is_entered = ui.text_input("answer", edit typed, placeholder: placeholder)
    if typed != before { reason.clear() }
    is_done = ui.is_pressed(:escape, help: "cancel")
    if is_entered {
      if submit(typed) is some(refusal) { reason = refusal } else { is_done = true }
    }

    if not reason.is_empty() { ui.text(reason, style: look.warning) }
  })

  is_done
}
