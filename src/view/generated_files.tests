// Reads the screen for generated files, and compares it with what their writer stored.
import codec
import random
import ../dataset { Dataset }
import ../fixtures { any_file, file_of }
import ../model/fields
import ../model/layouts
import ../model/samples { Line, Sample }
import ../model/searches
import ./keyboard { after, end, escape, squeezed }

// The raw bytes of any row then fit on a wide screen.
const max_length = 60

const long_prefix = "POLICY-COVERAGE-PREMIUM-GROSS-"

// The file has three records, and half the time the last is short.
fn any_small_file(seed: u64, name_prefix: Str = "N") -> (Dataset, List<Sample>) {
  var rng = random.new(seed)
  var layout = layouts.any_layout(edit rng, name_prefix)
  while layout.size() > max_length { layout = layouts.any_layout(edit rng, name_prefix) }

  ends_short = rng.chance(0.5)
  any_file(edit rng, layout, count: 3, damage: 0.1, ends_short: ends_short)
}

fn hex(bytes: [u8]) -> Text { codec.hex(bytes).upper_ascii() }

fn start_of(records: [Sample], index: Size) -> Size {
  records[..index].sum(each => each.bytes.size)
}

fn is_invalid(record: Sample) -> Bool { record.lines.any(line => line.blame is not none) }

// The lines of the list of records, each of which begins with a number.
fn listed(screen: [Text]) -> List<Text> {
  screen.filter(line => line.words().first()?.to_int() is not none)
}

test "the list marks the invalid records, and the filter keeps just those" (seed: u64) {
  (file, records) = any_small_file(seed)
  var operator = after("", file, width: 120, height: 20)
  all = listed(operator.lines)
  expect all.size == 3
  for index, record in records {
    expect all[index].starts_with("{index + 1} {start_of(records, index)}")
    expect all[index].contains("✗") == is_invalid(record)
  }

  invalid = all.filter(line => line.contains("✗"))
  operator.press("f")
  expect listed(operator.lines) == if invalid.is_empty() { all } else { invalid }
}

fn value_cell(line: Line) -> Text {
  shown = line.shown else ""
  blame = line.blame else return squeezed(shown)
  squeezed("✗ {blame.reason.title} X'{hex(blame.raw)}' {shown}")
}

test "each row shows its offset and size, and its value or its raw bytes" (seed: u64) {
  (file, records) = any_small_file(seed)
  index = Int(seed % 3)
  height = 20 + 2 * records[index].lines.size
  screen = after("g{index + 1}\r", file, width: 260, height: height).lines
  heading = screen.find("Field Offset Size Layout Value") else panic("the record isn't open")
  for at, line in records[index].lines {
    row = screen[heading + 1 + at].trim_prefix("▾ ")
    expect "{row} ".starts_with("{line.label} {line.start} {line.size} ")
    expect " {row}".ends_with(" {value_cell(line)}".trim_end())
    expect row.contains("✗") == (line.blame is not none)
  }
}

// The line of the dump that has this byte of a record, up to the byte.
fn dump_up_to(record: Sample, start: Size, offset: Size, line_bytes: Size = 16) -> Text {
  first = offset - offset % line_bytes
  var text = (start + first).hex(8).upper_ascii()
  for at in first..=offset {
    is_blamed = record.lines.any(line => line.blame?.offset == at)
    text.add(if not is_blamed { " " } else if at == first { " >" } else { ">" })
    text.add(if at < record.bytes.size { hex(record.bytes[at..at + 1]) } else { "--" })
  }

  text
}

test "n goes to each problem in turn, and shows its byte and its offsets" (seed: u64) {
  (file, records) = any_small_file(seed)
  var operator = after("\r", file, width: 120, height: 20)

  // The first record opens at its first problem, if it has one.
  var keys = if is_invalid(records[0]) { "" } else { "n" }
  for index, record in records {
    start = start_of(records, index)
    for blame in record.lines.filter_map(line => line.blame) {
      operator.press(replace(edit keys, "n"))
      (screen, offset) = (operator.lines, blame.offset)
      byte = record.bytes.get(offset).map(found => "Byte 0x{hex([found])}") else "No byte"
      in_file = "{start + offset} (0x{(start + offset).hex(2).upper_ascii()})"
      expect screen.has("{byte} at record offset {offset}, file offset {in_file}")
      expect screen.has("✗ {blame.field}: {blame.reason.message}")
      expect screen.any(line => line.starts_with(dump_up_to(record, start, offset)))
    }
  }

  operator.press("n")
  expect operator.lines.has("There's no later problem.")
}

// From here up, the screen never cuts off the damage.
type Width = Size where 50 <= it <= 130
type Height = Size where 12 <= it <= 30

test "at any width, just the invalid records' lines have a ✗, whatever they were found by" (
  seed: u64,
  width: Width,
) {
  (file, records) = any_small_file(seed, name_prefix: each("N", long_prefix))
  var operator = after("", file, width), rng = random.new(seed +% 1)
  search =
    searches.any_search(edit rng, records).map(wanted => "/{wanted.text()}\r{escape}") else ""
  for keys in ["", search] {
    operator.press(keys)
    screen = operator.lines
    heading =
      screen.find_where(line => line.starts_with("Record Offset")) else panic("it has no list")
    lines = listed(screen[heading..])
    expect not lines.is_empty()
    for line in lines {
      number = line.cut(' ').0.to_int() else panic("it was listed")
      expect line.contains("✗") == is_invalid(records[number - 1])
    }
  }
}

test "at any width, each problem shows its marked byte and both offsets whole" (
  seed: u64,
  width: Width,
  height: Height,
) {
  (file, records) = any_small_file(seed, name_prefix: each("N", long_prefix))
  var operator = after("", file, width, height)
  var keys = if is_invalid(records[0]) { "\r" } else { "\rn" }
  for index, record in records {
    start = start_of(records, index)
    for blame in record.lines.filter_map(line => line.blame) {
      operator.press(replace(edit keys, "n"))
      (screen, offset) = (operator.lines, blame.offset)
      expect screen.any(line => line.contains("at record offset {offset},"))
      expect screen.any(line => line.contains("file offset {start + offset} (0x"))
      expect [8, 16].any(
        count => screen.any(line => line.starts_with(dump_up_to(record, start, offset, count)))
      )
    }
  }
}

test "looking at a problem's byte doesn't change where n and p go next" (seed: u64) {
  (file, records) = any_small_file(seed)
  problems = records.sum(record => record.lines.count(line => line.blame is not none))
  if problems == 0 { return }
  start = if is_invalid(records[0]) { "\r" } else { "\rn" }
  var direct = after(start, file, width: 120, height: 20)
  var curious = after(start, file, width: 120, height: 20)

  steps = min(problems, 4)
  for key in ("n".repeat(steps) + "p".repeat(steps)).chars {
    look = if seed % 2 == 0 { "\r" } else { "\r{escape}" }
    direct.press("{key}")
    curious.press("{look}{key}")
    expect curious.app.record == direct.app.record and curious.app.notice == direct.app.notice
    if direct.app.notice.is_empty() { expect curious.app.cursor?.row == direct.app.cursor?.row }
  }
}

test "o opens any byte of the file, whatever the records before it hold" (seed: u64, place: Size) {
  (file, records) = any_small_file(seed)
  contents = records.flat_map(record => copy record.bytes)
  offset = place % contents.size
  byte = "Byte 0x{hex([contents[offset]])} at record offset {offset % start_of(records, 1)}"
  screen = after("fo{offset}\r", file, width: 120, height: 20).lines
  expect screen.any(line => line.starts_with("{byte}, file offset {offset} "))
}

test "a search lists each record found with its evidence, and opens it at the right row" (
  seed: u64,
) {
  (file, records) = any_small_file(seed)
  var rng = random.new(seed +% 1)
  wanted = searches.any_search(edit rng, records) else return
  found = [0, 1, 2].filter(index => wanted.finds(records[index]))
  var operator = after("/{wanted.text()}\r", file, width: 260, height: 20)
  if found.is_empty() {
    expect operator.sees("No record was found.") and operator.app.search is none
    return
  }

  lines = listed(operator.lines[2..])
  expect lines.size == found.size
  for position, index in found {
    record = records[index]
    expect lines[position].starts_with("{index + 1} {start_of(records, index)} ")
    expect "{lines[position]} ".contains(" {squeezed(wanted.evidence(record).join(" "))} ")
    operator.press(if position == 0 { "\r" } else { "]" })
    row = record.lines.find_where(line => line.blame is not none) else wanted.opening_line(record)
    expect operator.app.record == index and operator.app.cursor?.row == row
  }
}

// Words that may be out of place in a copybook, or at the edge of what it allows.
const stray_words: List<Text> = [
  "",
  ".",
  "01",
  "49",
  "88",
  "0",
  "'",
  "(",
  "N1",
  "FILLER",
  "REDEFINES N1",
  "OCCURS 2",
  "OCCURS 72057594037927936",
  "X(72057594037927935)",
  "S9(36028797018963968)",
  "9(18) COMP",
  "DEPENDING ON N1",
  "\n*@ALWAYS\n",
  "\n*@WHEN N1 = 1\n",
  "é",
]

test "a damaged copybook is refused, or else any bytes can be browsed through it" (
  seed: u64,
  contents: List<u8>,
) {
  var rng = random.new(seed)
  source = layouts.any_layout(edit rng).copybook()
  for _ in 0..5 {
    var words = source.split(' ').map(word => copy word)
    at = rng.below(words.size)
    stray = fields.pick(edit rng, stray_words)
    words[at] = if rng.chance(0.5) { stray } else { "{stray} {words[at]}" }
    file = file_of(words.join(" "), contents) catch e {
      expect 1 <= e.line <= source.lines().size + 2
      continue
    }

    operator = after("{end}n\r\r{end}p\ro0\r", file)
    expect contents.is_empty() or operator.sees("file offset 0 (0x00)")
  }
}
