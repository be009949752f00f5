// These tests run the real main on a fake terminal. Time is simulated, so waiting takes no time.
import file_details
import sockets { FakeSignals }
import system { FakeDisk, FakeEnv, FakeLog, FakeStdin, FakeStdout }
import tasks
import unix { FakeTerminal }
import ./sample
import ./view/keyboard { erase, interrupt }

const table_source: [u8] = embed "../tables/cp037.txt"

fn disk_with_files() -> FakeDisk {
  var disk = FakeDisk.new()
  disk.files["policies.dat"] = [0xc1, 0xc2]
  disk.files["policy.cpy"] = copy "\u{feff}01 NAME PIC XX.\r\n\x1a".bytes
  disk.files["greek.txt"] = copy "0xC1 0x391\n0xC2 0x3A9".bytes
  disk
}

with Env = FakeEnv { vars: Map(), arguments: ["policy.cpy", "policies.dat"] },
  Fs, Disk, FileInfo, FileControl = disk_with_files(),
  Log = FakeLog.new(),
  Signals = FakeSignals.new(),
  Stdin = FakeStdin { input: [], stays_open: true },
  Stdout, Console = FakeStdout.new(),
  Terminal = FakeTerminal.new()

test "q quits, and the terminal is put back" {
  // If the q were lost, the program would rightly keep running.
  run_as_written()
  Stdin.after(2s, "q")
  expect main() == 0 and Terminal.mode is :normal
  expect Stdout.out.contains(`"AB"`)
}

test "Ctrl-C isn't a success" {
  run_as_written()
  Stdin.after(1s, interrupt)
  expect main() == 130
}

test "the terminal is put back after SIGTERM" {
  run_as_written()  // If the signal were lost, the program would rightly keep running.
  Signals.after(1s, :term)
  _ = main()
  expect Terminal.mode is :normal and Signals.exit_signal == :term
}

test "it says so if there's no terminal" {
  Terminal.attached = false
  expect main() == 1 and Log.lines.any(line => line.contains("can't use the terminal"))
}

test "--table supplies the characters" {
  run_as_written()
  Env.arguments = ["policy.cpy", "policies.dat", "--table", "greek.txt"]
  Stdin.after(1s, "q")
  expect main() == 0 and Stdout.out.contains(`"ΑΩ"`)
}

fn set_up_one_letter(table_text: Str) {
  Env.arguments = ["one.cpy", "night/one.dat", "--table", "night/greek.txt"]
  Fs.files["one.cpy"] = copy "01 N PIC X.".bytes
  Fs.files["night/one.dat"] = [0xc1]
  Fs.files["night/greek.txt"] = copy table_text.bytes
}

test "a table may have a byte-order mark and a Ctrl-Z, and the top line has no folders" {
  run_as_written()
  set_up_one_letter("\u{feff}0xC1 0x0391\r\n\x1a")
  Stdin.after(1s, "q")
  expect main() == 0
  expect Stdout.out.contains(" one.dat · greek.txt")
  expect Stdout.out.contains(" · 1 record of 1 byte · 0 invalid")
  expect Stdout.out.contains("\"\u{391}\"")
}

test "a bad table is refused with its file and line" {
  set_up_one_letter("0xC1 0x0391\n0xC1 0x0392")
  expect main() == 1 and Log.lines == ["recview: night/greek.txt:2: 0xC1 is listed twice"]
}

test "a layout's Ctrl-Z may be followed by a line ending" {
  run_as_written()
  Fs.files["policy.cpy"] = copy "01 NAME PIC XX.\r\n\x1a\r\n".bytes
  Stdin.after(1s, "q")
  expect main() == 0
}

test "a bad layout is refused with its file and line" {
  Fs.files["policy.cpy"] = copy "01 POLICY.\n05 RATE COMP-2.".bytes
  expect main() == 1 and Log.lines == ["recview: policy.cpy:2: COMP-2 isn't supported"]
}

test "a missing file is named" {
  Env.arguments = ["policy.cpy", "absent.dat"]
  expect main() == 1 and Log.lines == [`recview: "absent.dat": no such file or folder`]
}

test "browsing leaves every file as it was" {
  run_as_written()
  before = copy Fs.files
  Stdin.after(1s, "\r\rfnq")
  expect main() == 0 and Fs.files == before
}

test "a report can't replace the layout, the data or the character table" {
  run_as_written()
  Env.arguments = ["./policy.cpy", "/here/policies.dat", "--table", "greek.txt"]
  Fs.files["policies.dat"] = [0xc1, 0x05]
  before = copy Fs.files
  Stdin.after(1s, "w{each("policy.cpy", "policies.dat", "greek.txt")}\r")
  Stdin.after(2s, interrupt)
  expect main() == 130 and Fs.files == before and Stdout.out.contains("browsed")
}

// Runs main while another shell does something. That begins once the files have been opened.
fn browse_during(other_shell: fn() fails io.Error) {
  _ = tasks.all(
    () => main(),
    () => {
      _ = tasks.sleep(1s)
      other_shell()
    },
  )
}

test "a report can't replace a file that was renamed after it was opened" {
  run_as_written()
  Env.arguments = ["policy.cpy", "policies.dat", "--table", "table.txt"]
  Fs.files["policy.cpy"] = copy sample.layout_source
  Fs.files["policies.dat"] = copy sample.bytes
  Fs.files["table.txt"] = copy table_source
  Stdin.after(2s, "w{each("night.bad", "layout.old", "table.old")}\r")
  Stdin.after(3s, "{erase}bad.txt\r")
  Stdin.after(4s, "wbad.txt\rq")
  browse_during(() => {
    io.rename("policies.dat", "night.bad")
    io.rename("policy.cpy", "layout.old")
    io.rename("table.txt", "table.old")
    before = copy Fs.files
    _ = tasks.sleep(1.5s)
    is_unchanged = Fs.files == before
    expect is_unchanged and Stdout.out.contains("browsed")

    _ = tasks.sleep(1s)
    expect Fs.files["bad.txt"].utf8_lossy().lines().size == 1 + 7
    io.save("bad.txt", "an earlier report")
  })

  expect Fs.files["bad.txt"].utf8_lossy().lines().size == 1 + 7
}

test "a report can't replace data that was opened by a link that now leads elsewhere" {
  run_as_written()
  Env.arguments = ["policy.cpy", "today.dat"]
  Fs.files["policies.dat"] = [0xc1, 0x05]
  file_details.make_symlink("policies.dat", "today.dat")
  Stdin.after(2s, "wpolicies.dat\r")
  Stdin.after(3s, interrupt)
  browse_during(() => {
    io.remove("today.dat")
    file_details.make_symlink("greek.txt", "today.dat")
  })

  expect Fs.files["policies.dat"] == [0xc1, 0x05] and Stdout.out.contains("browsed")
}

// What another shell may do to the current folder. Each number stands for one of `names`.
type Move = rename(u8, u8) | hard_link(u8, u8) | soft_link(u8, u8) | remove(u8) | create(u8)

const names: List<Text> = ["policy.cpy", "policies.dat", "greek.txt", "today.dat", "a", "b"]

fn path_of(choice: u8) -> Path { "./{names[choice % names.size]}" }

fn Move.make(self) {
  match self {
    :rename(old_name, new_name) => io.rename(path_of(old_name), path_of(new_name))
    :hard_link(target, at) => file_details.make_hard_link(path_of(target), path_of(at))
    :soft_link(target, at) => {
      io.remove(path_of(at))
      file_details.make_symlink(system.any_path(names[target % names.size]), path_of(at))
    }
    :remove(name) => io.remove(path_of(name))
    :create(name) => {
      io.remove(path_of(name))
      io.save(path_of(name), "another file")
    }
  }
}

// What each name leads to, if anything.
fn contents_by_name() -> List<List<u8>?> {
  names.map(name => {
    io.read("./{name}") catch _ { return none }
  })
}

test "whatever happens to their names, no report changes the files that were opened" (
  moves: List<Move>,
  is_by_link: Bool,
) {
  run_as_written()
  Fs.files["policies.dat"] = [0xc1, 0x05]
  opened = Fs.files.values()
  file_details.make_symlink("policies.dat", "today.dat")
  Env.arguments = [
    "policy.cpy",
    if is_by_link { "today.dat" } else { "policies.dat" },
    "--table",
    "greek.txt",
  ]

  // She tries every name. After a refusal the question is still open, and Ctrl-U clears it.
  Stdin.after(2s, (names + ["bad.txt"]).map(name => "w{erase}{name}\r").join("") + "q")
  browse_during(() => {
    for move in moves.first_items(8) {
      move.make() catch _ {}
    }

    before = contents_by_name()
    _ = tasks.sleep(2s)
    expect Fs.files["bad.txt"].starts_with("Record")
    for at, now in contents_by_name() {
      if before[at] is some(contents) and opened.has(contents) { expect now == contents }
    }
  })
}

test "a report is written in the current folder, wherever the data is" {
  run_as_written()
  Env.arguments = ["policy.cpy", "night/bad.dat"]
  Fs.files["night/bad.dat"] = [0xc1, 0x05]
  Stdin.after(1s, "wbad.dat\rq")
  expect main() == 0 and Fs.files["night/bad.dat"] == [0xc1, 0x05]
  expect Fs.files["bad.dat"].ends_with("Bytes\n1\tNAME\tnot text\t1\t1\tX'C105'\n")
}

test "every byte of the file is read, even one that looks like the end of a line or a file" {
  run_as_written()
  Fs.files["policies.dat"] = [0xef, 0xbb, 0xbf, 0x0d, 0x0a, 0x20, 0x1a]
  Stdin.after(1s, "q")
  expect main() == 0 and Stdout.out.contains("4 records of 2 bytes")
}

test "a wrong command line exits with 2" {
  Env.arguments = ["policy.cpy"]
  expect main() == 2
}
