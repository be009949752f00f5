// What the screen shows, and what each key does.
import codec
import extra/term_ui as ui
import ./app { App }
import ./records { Records }

pub fn show(edit app: App, file: Records) {
  ui.panel("Records", () => {
    app.record = ui.list("records", file.count(), app.record, index => {
      ui.label("{index + 1} {codec.hex(file.get(index))}")
    })
  })

  if ui.is_pressed(:char('q'), help: "quit") { ui.quit() }
  ui.key_help()
}
