// An operator who types at the screen and reads it, for other tests. There's no terminal.
import extra/term_ui as ui
import ../app { App }
import ../dataset { Dataset }
import ../inputs { Inputs }
import ../sample
import ./view

// Enter is \r.
pub const up = "\x1b[A"
pub const down = "\x1b[B"
pub const right = "\x1b[C"
pub const left = "\x1b[D"
pub const home = "\x1b[H"
pub const end = "\x1b[F"
pub const page_up = "\x1b[5~"
pub const page_down = "\x1b[6~"
pub const escape = "\x1b"
pub const erase = "\x15"      // Ctrl-U
pub const interrupt = "\x03"  // Ctrl-C

pub data Operator {
  file: Dataset,
  session: ui.Session,
  app: App = App.new(),
  // The screen as it was last drawn.
  screen: Text = "",
  // Its lines, without their side borders, and its selection. Both have one space between words.
  lines: List<Text> = [],
  selection: Text = "",
}

// Opens a file, which is the example's policies unless another is given, and types these keys.
pub fn after(
  keys: Str,
  take file: Dataset = sample.policies(),
  width: Size = 80,
  height: Size = 24,
) -> Operator {
  var operator = Operator { file, session: ui.Session.new((width, height)) }
  operator.press(keys)
  operator
}

pub fn Operator.press(edit self, keys: Str) {
  @session.send_keys(keys, uses_alt: false)
  @draw()
}

pub fn Operator.draw(edit self) {
  frame = @session.render((edit provider) => with ui.View = edit provider {
    view.show(edit @app, @file, "sample", Inputs.new())
  })

  @screen = frame.text()
  @lines = @screen.lines().map(line => squeezed(line.replace("│", " ")))
  @selection = squeezed(ui.highlighted_text(frame))
}

pub fn Operator.sees(self, text: Str) -> Bool { @lines.any(line => line.contains(text)) }

pub fn squeezed(text: Str) -> Text { text.words().list().join(" ") }
