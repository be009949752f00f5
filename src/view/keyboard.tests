// An operator who types at the example's policies, for other tests.
import extra/term_ui as ui
import ../app { App }
import ../dataset { Dataset }
import ../inputs { Inputs }
import ../sample
import ./view

pub const escape = "\x1b"
pub const erase = "\x15"  // Ctrl-U

pub data Operator {
  file: Dataset = sample.policies(),
  app: App = App.new(),
  session: ui.Session = ui.Session.new((80, 24)),
  // The screen's lines and its selection, without borders, and with one space between words.
  lines: List<Text> = [],
  selection: Text = "",
}

pub fn Operator.press(edit self, keys: Str) {
  @session.send_keys(keys, uses_alt: false)
  frame = @session.render((edit provider) => with ui.View = edit provider {
    view.show(edit @app, @file, "sample", Inputs.new())
  })

  @lines = frame.text().lines().map(line => squeezed(line.replace("│", " ")))
  @selection = squeezed(ui.highlighted_text(frame))
}

fn squeezed(text: Str) -> Text { text.words().list().join(" ") }

pub fn after(keys: Str) -> Operator {
  var operator = Operator {}
  operator.press(keys)
  operator
}

pub fn Operator.sees(self, text: Str) -> Bool { @lines.any(line => line.contains(text)) }
