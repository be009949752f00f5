// recview LAYOUT DATA [--table FILE]
//
// Browses a file of fixed-length mainframe records on the terminal.
import cli
import io
import screen_io { ScreenIo }
import system
import terminal
import extra/term_ui as ui
import ./app { App }
import ./charset
import ./copybook/copybook
import ./dataset { Dataset }
import ./inputs { Inputs }
import ./mistake { Mistake }
import ./report/report_file
import ./view/view

// No file is changed but by writing a report.
claim never uses files except [Inputs.load, report_file.write]

// The limits can't say that only the files on the command line are read, so this does.
claim before Inputs.load(_, path) {
  any cli.read<Options> returned options {
    path.bytes == options.layout.path().bytes
      or path.bytes == options.records.path().bytes
      or (options.chars is some(file) and path.bytes == file.path().bytes)
  }
}

// Browses the fixed-length records in DATA through LAYOUT, which is a COBOL copybook.
data Options {
  layout: cli.File,
  records: cli.File,
  chars: cli.File?,  // the character table, if it isn't EBCDIC code page 037
}

Options is cli.Cli {
  layout as "LAYOUT", records as "DATA", chars as "-t --table FILE"
}

// How long the program has to finish after a signal such as SIGTERM.
const time_to_stop = 5s

type Refused { message: LogLine }

fn parse_file<T: Owned>(
  edit inputs: Inputs,
  file: cli.File,
  parse: fn(Str) -> T fails Mistake,
) -> T {
  // A file that came from another system may have a byte-order mark, comments that aren't UTF-8, or
  // a Ctrl-Z at its end.
  source = inputs.load(file.path()).utf8_lossy()
  parse(source.trim_prefix("\u{feff}").trim_end().trim_suffix("\x1a")) catch e {
    fail Refused { message: system.unquoted_line("{file.text()}:{e.line}: {e.message}") }
  }
}

fn load(edit inputs: Inputs, options: Options) -> Dataset {
  root = parse_file(edit inputs, options.layout, copybook.parse)
  chars = if options.chars is some(file) {
    parse_file(edit inputs, file, charset.parse)
  } else {
    charset.cp037()
  }

  Dataset.new(inputs.load(options.records.path()), root, chars)
}

fn title_of(options: Options) -> Text {
  "{short_name(options.records)} · {options.chars.map(short_name) else "cp037"}"
}

fn short_name(file: cli.File) -> Text { file.text().cut_last('/').1 else file.text() }

// Takes over the terminal, runs the view until it ends, and then puts the terminal back.
fn run_on_screen(file: Dataset, title: Str, inputs: Inputs) -> ui.Ending {
  // The mouse is left to the terminal, so that an offset can be selected and copied.
  options = ui.Options { uses_mouse: false, uses_alt: false }
  var app = App.new()
  (ending, received) = terminal.full_screen(time_to_stop, screen => with ScreenIo = screen.io() {
    ui.run(edit app, options, (edit draft, edit provider) => with ui.View = edit provider {
      view.show(edit draft, file, title, inputs)
    })
  })

  // If a signal stopped the program, it exits by that signal once main has returned.
  if received is some(signal) { Signals.exit_with_signal(signal) }
  ending
}

fn main() -> u8 {
  options = cli.read<Options>("recview") catch e { return cli.report(e) }
  var inputs = Inputs.new()
  file = load(edit inputs, options) catch e {
    return match e {
      Refused(refused) => io.report(1, "recview: {refused.message}")
      io.Error(reason) => io.report(1, "recview: {reason}")
    }
  }

  ending = run_on_screen(file, title_of(options), inputs) catch e {
    return io.report(1, "recview: can't use the terminal: {e}")
  }

  match ending {
    :quit => 0
    :interrupted => 130  // as a shell reports Ctrl-C
  }
}
