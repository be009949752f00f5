// Types into the built program, PROGRAM, on a terminal of its own: first with the example, and then
// with long files and with the widest record that a mainframe allows.
import exec
import file_details
import io
import settings
import tasks
import extra/tui

const policy_layout: [u8] = embed "../examples/policy.cpy"
const policies: [u8] = embed "../examples/policies.dat"

// Opens these files, and for each step types its keys and waits until the screen shows its text.
fn browse(layout: [u8], contents: [u8], steps: [(Str, Str)]) {
  io.save("layout.cpy", layout, durable: false)
  io.save("records.dat", contents, durable: false)
  program = settings.program("PROGRAM") else panic("PROGRAM isn't set")
  options = exec.Start {
    input: :terminal,
    output: :terminal,
    rows: 24,
    columns: 80,
    input_permit: exec.any_input(),
  }

  :started(child) =
    exec.start("{program} layout.cpy records.dat", options) else panic("it didn't start")
  terminal = Exec.stream(child, :input) else panic("it has no terminal")
  var screen = tui.Pane.new(80, 24, 0)
  for (keys, text) in steps {
    terminal.add(keys.bytes)
    while not screen.frame(0).text().contains(text) {
      output = tasks.limit_waits(60s, () => terminal.next()) catch _ { none }
      _ = screen.push(output else panic("it didn't show {text}, but {screen.frame(0).text()}"))
    }
  }

  // Read to the end, since it can't end while the terminal's buffer is full.
  terminal.add("q".bytes)
  while tasks.limit_waits(60s, () => terminal.next()) is not none {}
  if not exec.wait_for_end(child) is :exited(0) { panic("it didn't end cleanly") }
}

fn check_report(name: Str, problems: Size, last: Str) {
  report = io.read_text("./{name}")
  if report.count("\n") != 1 + problems or not report.ends_with("\n{last}\n") {
    panic("{name} ends in {report.last_bytes(100)}")
  }
}

fn main() {
  browse(policy_layout, policies, [
    ("", "40 records of 128 bytes · 7 invalid"),
    ("f\r\r", "Byte 0x4F at record offset 35, file offset 419"),
    ("n", "unknown type"),
    ("wrecords.dat\r", "one of the files being browsed"),
    ("\x15bad.txt\r", "7 problems were written to bad.txt."),
  ])

  check_report("bad.txt", 7, "40\tBALANCE\tcut off\t50\t5042\tX'F0F0F4F2'")
  if io.read("records.dat") != policies { panic("the data was changed") }

  // A million sound policies, and then a bad one.
  var long = List<u8>()
  for _ in 0..1_000_000 { long.extend(policies[..128]) }
  long.extend(policies[384..512])
  browse(policy_layout, long, [("", "· 1 invalid"), ("f\r\r", "file offset 128000035")])

  // Two million policies, of which one in fifty has a blank BALANCE, and the last a bad PREMIUM.
  var blanks = List<u8>()
  for _ in 0..2_000_000 { blanks.extend(policies[..128]) }
  for index in 0..2_000_000 by 50 {
    for offset in 46..53 { blanks[128 * index + offset] = 0x40 }
  }

  blanks[blanks.size - 128 + 35] = 0x4f
  browse(policy_layout, blanks, [
    ("", "· 40001 invalid"),
    ("wbad.txt\r", "40001 problems were written"),
    ("/PREMIUM > 0\r", "1999999 found by PREMIUM > 0"),
    ("]".repeat(200), "Records found: 201 of 1999999"),
    ("f", "Invalid records found: 5 of 40000"),
    ("/\x15PREMIUM INVALID\r\r\r", "file offset 255999907"),
  ])

  check_report("bad.txt", 40_001, "2000000\tPREMIUM\tbad digit\t35\t255999907\tX'00004F175C'")

  var wide = List.filled(100 * 32_760, u8(0xf1))
  wide[wide.size - 1] = 0x40
  browse("01 DIGIT PIC 9 OCCURS 32760.", wide, [
    ("", "· 1 invalid"),
    ("f\r\r", "file offset 3275999"),
    ("/DIGIT INVALID\r", "DIGIT(32760) ✗ bad digit"),
  ])

  // Every field of these is damaged.
  browse("01 DIGIT PIC 9 OCCURS 32760.", List.filled(20 * 32_760, u8(0x40)), [
    ("", "· 20 invalid"),
    ("wbad.txt\r", "655200 problems were written"),
  ])

  check_report("bad.txt", 655_200, "20\tDIGIT(32760)\tbad digit\t32759\t655199\tX'40'")

  // The limits in package.stet have to let the data be a link that leads out of the current folder.
  io.with_temp_folder(elsewhere => {
    io.remove("records.dat")
    file_details.make_symlink("{elsewhere}/night.dat", "records.dat")
    browse(policy_layout, policies, [("", "· 7 invalid"), ("wbad.txt\r", "7 problems were")])
  })
}
