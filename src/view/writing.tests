// Writes reports of the example's policies from the keyboard.
import system { FakeDisk }
import ../fixtures { nested_repeats }
import ../sample
import ./keyboard { after, down, erase, escape, left }

with Fs, Disk, FileInfo, FileControl = FakeDisk.new()

const all_problems: List<Text> = [
  "Record|Field|Problem|Record offset|File offset|Bytes",
  "4|PREMIUM|bad digit|35|419|X'00004F700C'",
  "9|POLICY-TYPE|unknown type|8|1032|X'D4'",
  "14|START-DATE|bad digit|39|1703|X'F2D6F2F5F0F3F1F5'",
  "18|PAID(2)|bad sign|109|2285|X'4040404040'",
  "23|LAST-NAME|not text|12|2828|X'D5C1D205D4E4D9C1404040404040'",
  "31|CLAIM-COUNT|bad count|83|3923|X'F7'",
  "40|BALANCE|cut off|50|5042|X'F0F0F4F2'",
]

// In `lines`, | stands for a tab.
fn holds(name: Str, lines: [Text]) -> Bool {
  Fs.files[name] == lines.map(line => "{line.replace("|", "\t")}\n").join("").bytes
}

test "w writes every problem of the list, and says how many and where" {
  operator = after("{each("", "f", "g30\r", "f\r\r")}wbad.txt\r")
  expect operator.sees("7 problems were written to bad.txt.") and holds("bad.txt", all_problems)
}

test "writing again after a search replaces the report, with the problems of the records found" {
  var operator = after("wbad.txt\r/POLICY-TYPE = 'H'\r\r")
  selection = copy operator.selection
  operator.press("wbad.txt\r")
  expect holds("bad.txt", [all_problems[0], all_problems[3], all_problems[5]])
  expect operator.sees("2 problems were written to bad.txt.") and operator.selection == selection
  expect operator.sees("Record 2 of 40") and operator.sees("13 found by POLICY-TYPE = 'H'")
}

test "a report says that the file is cut short, even in bytes that weren't read" {
  cuts: List<(Size, Size, Text)> = [
    (1084, 2, "9|COVER|cut off|60|1084|X'00022500000CE2'"),
    (1149, 2, "9|FILLER|cut off|125|1149|X'4040'"),
    (3940, 6, "31|CLAIM|cut off|100|3940|X'F2F0F2F6F0F3F1F5000382695CF2F0F2'"),
  ]

  for (size, earlier, last) in cuts {
    operator = after("wbad.txt\r", sample.with_bytes(sample.bytes[..size]))
    expect operator.sees("{earlier + 1} problems were written")
    expect holds("bad.txt", all_problems[..1 + earlier] + [last])
  }
}

test "a report gives each field its own occurrences" {
  _ = after("wbad.txt\r", nested_repeats(), width: 120, height: 30)
  expect holds("bad.txt", [
    all_problems[0],
    "1|N(1,2)|bad digit|2|2|X'40'",
    "1|K(2)|unknown type|3|3|X'F2'",
  ])
}

test "problems are counted, and not records" {
  expect after("/PAID INVALID\rwq\r").sees("1 problem was written to q.")
  var contents = copy sample.bytes
  contents[3 * 128 + 40] = 0x40
  operator = after("wq\r", sample.with_bytes(contents))
  expect operator.sees("8 problems were written to q.")
}

test "the place, the filter and the search stay as they were, however the question ends" {
  place = each("]]", "f]", "f]]]\r{left} ", "f]\r\r", "/PREMIUM > 0\rf]\r\r")
  var operator = after(place), undisturbed = after(place)
  operator.press(each("wfn ]\r", "wfn ]{escape}", "w\r{escape}"))
  expect operator.lines[..23] == undisturbed.lines[..23]

  // The keys still go where they did.
  for key in [down, left, "n"] {
    operator.press(key)
    undisturbed.press(key)
    expect operator.lines == undisturbed.lines and operator.selection == undisturbed.selection
  }
}

test "w says so if the list has no invalid record, and asks nothing" {
  (size, keys) = each((sample.bytes.size, "/PAID < 0\r"), (256, ""), (256, "\r"), (0, ""))
  operator = after("{keys}w", sample.with_bytes(sample.bytes[..size]))
  expect operator.sees("There's no problem to write.") and operator.app.dialog is none
}

test "Esc writes nothing" {
  expect after("wother.txt{escape}").lines == after("").lines and Fs.files.is_empty()
}

test "a name that's refused says why, and stays to be mended" {
  Fs.files["out/notes.txt"] = []
  (name, reason) = each(
    ("", "The name is blank."),
    ("  ", "The name is blank."),
    ("out/bad.txt", "The name can't have a slash."),
    ("out", "out: it's a folder"),
  )

  var operator = after("w{name}\r")
  expect operator.sees(reason) and Fs.files.size == 1
  expect operator.app.dialog is some(:report(typed, _)) and typed == name
  operator.press("x")
  expect not operator.sees(reason)
  operator.press("{erase}bad.txt\r")
  expect holds("bad.txt", all_problems)
}

test "the key help has w" {
  expect after("?").sees("w write the list's problems to a file")
  expect after(each("", "f")).lines[23].contains("w write")
}
