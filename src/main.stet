// recview DATA
//
// Browses a file of fixed-length mainframe records on the terminal.
import cli
import io
import screen_io { ScreenIo }
import terminal
import extra/term_ui as ui
import ./app { App }
import ./records { Length, Records }
import ./view

// Browses the fixed-length records in DATA.
data Options {
  records: cli.File,
  length: Length = 80,  // the bytes in a record
}

Options is cli.Cli { records as "DATA" }

// How long the program has to finish after a signal such as SIGTERM.
const time_to_stop = 5s

// Takes over the terminal, runs the view until it ends, and then puts the terminal back.
fn run_on_screen(file: Records) -> ui.Ending {
  var app = App {}
  (ending, received) = terminal.full_screen(time_to_stop, screen => with ScreenIo = screen.io() {
    ui.run(edit app, (edit draft, edit provider) => with ui.View = edit provider {
      view.show(edit draft, file)
    })
  })

  // If a signal stopped the program, it exits by that signal once main has returned.
  if received is some(signal) { Signals.exit_with_signal(signal) }
  ending
}

fn main() -> u8 {
  options = cli.read<Options>("recview") catch e { return cli.report(e) }
  bytes = io.read(options.records.path()) catch e { return io.report(1, "recview: {e}") }
  ending = run_on_screen(Records { bytes, length: options.length }) catch e {
    return io.report(1, "recview: can't use the terminal: {e}")
  }

  match ending {
    :quit => 0
    :interrupted => 130  // as a shell reports Ctrl-C
  }
}
