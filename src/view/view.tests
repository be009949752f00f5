// Browses the example's policies, and a few small files, from the keyboard.
import ../fixtures { file_of, nested_repeats }
import ../sample
import ./keyboard { after, down, end, escape, home, left, page_down, page_up, right, squeezed, up }

// The screen's words, with one space between each.
fn screen_after(keys: Str, contents: [u8] = sample.bytes) -> Text {
  squeezed(after(keys, sample.with_bytes(contents)).screen)
}

fn selection_after(keys: Str) -> Text { after(keys).selection }

test "the list names each record's overlay, and goes on past a bad record" {
  screen = screen_after("")
  expect screen.contains("40 records of 128 bytes · 7 invalid")
  expect screen.contains(`4 384 AUTO-COVER "PL100004" ✗ PREMIUM: bad digit`)
  expect screen.contains(`5 512 HOME-COVER "PL100005" "H" "LINDQVIST" "ADA" +508.75`)
  expect screen.contains(`9 1024 ? "PL100009" ✗ POLICY-TYPE: unknown type`)
}

test "the filter lists just the invalid records" {
  for position, number in [4, 9, 14, 18, 23, 31, 40, 40] {
    expect selection_after("f" + down.repeat(position)).starts_with("{number} ")
  }
}

test "turning the filter on or off keeps the place" {
  expect selection_after("{down.repeat(5)}f").starts_with("9 ")
  expect selection_after("f{down}f{down}").starts_with("10 ")
  expect screen_after("f\r\r{left}f").contains("Byte 0x00 at record offset 34")
  expect screen_after("{end}f", sample.bytes[..10 * 128]).contains("Invalid records: 2 of 2")
}

test "the filter says so if nothing is invalid, until the next key" {
  expect screen_after("f", sample.bytes[..256]).contains("No record is invalid.")
  expect not screen_after("f{down}", sample.bytes[..256]).contains("No record is invalid.")
}

test "an empty file says so" {
  expect screen_after("f\r", []).contains("The file is empty.")
}

test "a record opens on its groups and fields, read through its overlay alone" {
  screen = screen_after("\r{down.repeat(17)}")
  expect screen.contains("BALANCE 46 7 S9(5)V99 -10.50")
  expect screen.contains(`COVER 53 30 by POLICY-TYPE "A"`)
  expect screen.contains("DEDUCTIBLE 72 4 S9(5)V99 COMP-3 +500.00")
  expect not screen.contains("HOME-COVER")
}

test "a bad record opens at its bad field, which shows its raw bytes" {
  expect selection_after("f\r") == "PREMIUM 33 5 S9(7)V99 COMP-3 ✗ bad digit X'00004F700C'"
  expect selection_after("f\r]") == `COVER 53 30 by POLICY-TYPE ✗ unknown type X'D4' "M"`
}

test "a folded group still shows that it holds a problem" {
  expect selection_after("f]]]\r{left} ") == "▸ CLAIM(2) 97 13 ✗ inside"
  expect not screen_after("f]]]\r{left} ").contains("bad sign")
  expect selection_after("f]]]\r{left} {right}").starts_with("CLAIM-DATE 97 ")
}

test "a sound record or group isn't marked" {
  screen = screen_after("\r ")
  expect screen.contains("Record 1 of 40") and screen.contains("▸ POLICY")
  expect not screen.contains(each("✗", "· invalid", "· only"))
  expect not selection_after("f\r{up}{up}{up} ").contains("✗")
}

test "Escape and Left lead back to the list, at the record that was open" {
  expect selection_after("f\r]{each(escape, left + left)}").starts_with("9 1024 ")
}

test "stepping stops at the ends of the list" {
  expect screen_after("f\r][").contains("Record 4 of 40")
  expect screen_after("f\r[").contains("There's no earlier record in the list.")
  expect screen_after("{end}\r]").contains("Record 40 of 40 · invalid · only 50 of 128 bytes")
}

test "three keys lead to the offending byte" {
  screen = screen_after("f\r\r")
  expect screen.contains("Byte 0x4F at record offset 35, file offset 419 (0x1A3)")
  expect screen.contains("✗ PREMIUM: the low half of this byte isn't a digit")
  expect screen.contains("000001A0 40 00 00>4F 70 0C F2")
  expect selection_after("f\r\r").ends_with("4F|")
}

test "a narrow screen shows the offending byte and both of its offsets" {
  screen = after("g18\r", width: 50).screen
  for text in [">40", "Byte 0x40", "record offset 109,", "file offset 2285 "] {
    expect screen.contains(text)
  }
}

test "an unknown type leads to the type field's byte" {
  screen = screen_after("f]\r{each("", "\r")}")
  expect screen.contains("Byte 0xD4 at record offset 8, file offset 1032")
  expect screen.contains("no overlay is listed for this type") and not screen.contains("-COVER")
  expect selection_after("f]\r\r").starts_with("POLICY-TYPE 8 ")
}

test "a short record leads to its first missing byte, and no further" {
  screen = screen_after("{end}\r\r{each("", right, down, end)}")
  expect screen.contains("No byte at record offset 50, file offset 5042")
}

test "a record that ends in bytes that weren't read is listed as cut off, and n goes there" {
  (size, first, name, offset) = each((1084, 1032, "COVER", 60), (3940, 3923, "CLAIM", 100))
  contents = sample.bytes[..size]
  expect after(end, sample.with_bytes(contents), width: 100).screen.contains("✗ {name}: cut off")
  expect screen_after("{end}\r{each("", "\r")}", contents).contains("file offset {first} ")
  screen = screen_after("{end}\r{each("", "\r")}n", contents)
  expect screen.contains("No byte at record offset {offset}, file offset {size} ")
  expect screen.contains("✗ {name}: the file ends here")
}

test "a type's byte is explained as unknown, even among bytes that are cut off" {
  file = file_of("*@WHEN K = 'A'\n01 A. 05 K PIC X. 05 N PIC 99.", [0xc2, 0xf1])
  expect after("\r\r", file).screen.contains("✗ K: no overlay is listed")
  expect after("\r\rn", file).screen.contains("✗ (overlay): the file ends here")
}

test "a byte is explained by the problem that's blamed on it, or else by its row's" {
  var operator = after("o3\r", nested_repeats(), width: 120, height: 30)
  expect operator.sees("R › G › G(2) › K ")
  expect operator.lines.has("✗ K: no overlay is listed for this type, so none was read")
  operator.press(right)
  expect operator.sees("R › G › G(2) › H › H(1) › C ")
  expect operator.lines.has("✗ K: unknown type at record offset 3")
}

test "a heading that's cut off can be folded, and n unfolds it" {
  var operator = after("g9\r ", sample.with_bytes(sample.bytes[..1084]))
  expect operator.selection == "▸ COVER 53 30 by POLICY-TYPE ✗ inside"
  expect operator.sees("Byte 0xD4 at record offset 8, file offset 1032 ")
  operator.press("n")
  expect operator.sees("▾ COVER ") and operator.selection.starts_with("COVER 53 30 ✗ cut off ")
  expect operator.sees("file offset 1084 ")
  operator.press("/COVER INVALID\r")
  expect operator.sees("COVER is a group, so name one of its fields.")
}

test "the arrows move among the bytes, and the field follows" {
  expect screen_after("f\r\r{left}").contains("Byte 0x00 at record offset 34")
  expect screen_after("f\r\r{left}").contains("✗ PREMIUM: bad digit at record offset 35")
  expect screen_after("f\r\r{down}{down}").contains("POLICY › COVER › AUTO-COVER › VEHICLE")
  expect selection_after("f\r\r{down}{escape}{down}").starts_with("▾ COVER ")
}

test "the keys reach each end of a record's bytes, and stop there" {
  file = file_of("01 A PIC X(600).", List.filled(1200, u8(0xc1)))
  (keys, offset) = each(
    (copy right, 301),
    (copy up, 284),
    (copy down, 316),
    (copy page_up, 44),
    (copy page_down, 556),
    (page_up + page_up, 0),
    (page_down + page_down, 599),
    (home + left + up, 0),
    (end + right + down, 599),
  )
  expect after("o900\r{keys}", file).screen
    .contains("record offset {offset}, file offset {600 + offset} ")
}

test "on a narrow screen, Up and Down still move by a line of bytes" {
  (width, step) = each((50, 8), (76, 8), (77, 16))
  screen = after("o16\r{down}{down}{up}", width: width).screen
  expect screen.contains("record offset {16 + step},") and screen.contains("│{(16 + step).hex(8)} ")
}

test "a long damaged field's bytes are marked as cut, and the rest can be reached" {
  file = file_of("01 A PIC X(65).", concat([[0xc1; 64], [0x05]]))
  screen = after("\r", file, width: 300).screen
  expect screen.contains("X'{"C1".repeat(64)}…") and screen.contains("00000040 >05")
}

test "n and p visit every problem in order, within and across records" {
  var contents = copy sample.bytes
  contents[3 * 128 + 40] = 0x40
  stops = [("", 419), ("n", 424), ("nn", 1032), ("nnp", 424), ("nnpp", 419), ("{left} n", 419)]
  for (keys, offset) in stops {
    expect screen_after("n\r{keys}", contents).contains("file offset {offset} ")
  }
}

test "n goes on from an unknown type, after a look at its byte" {
  expect screen_after("f]\r\rn").contains("Record 14 of 40")

  // Here the type field comes after another problem.
  source = "05 A PIC X.\n*@WHEN K = 1\n05 B REDEFINES A PIC 9. 05 M PIC 9. 05 K PIC 9."
  file = file_of(source, [0xf1, 0x40, 0xf2])
  expect after("\r\rn", file).screen.contains("Byte 0x40 at record offset 1,")
}

test "n and p say when there are no more problems" {
  expect screen_after("np").contains("There's no earlier problem.")
  expect screen_after("{end}\rn").contains("There's no later problem.")
}

test "p goes back past a sound record, to one whose only row is bad" {
  file = file_of("01 A PIC 9.", [0x40, 0xf1, 0x41])
  expect after("g3\rp", file).screen.contains("Byte 0x40 at record offset 0, file offset 0")
}

test "a question that's canceled goes nowhere" {
  expect screen_after("{each("g", "o")}9{escape}").contains("All records: 1 of 40")
}

test "a question that's left blank closes, with no message" {
  expect after(each("g\r", "o  \r")).screen == after("").screen
}

test "g takes a number in hex" { expect after("g0x12\r").sees("Record 18 of 40") }

test "g opens a record, and turns off a filter that would hide it" {
  expect screen_after("fg9\r{escape}").contains("Invalid records: 2 of 7")
  expect screen_after("fg10\r{escape}").contains("All records: 10 of 40")
}

test "o goes to a byte of the file" {
  expect screen_after("o{each("419", " 419 ", "0x1A3")}\r")
    .contains("Byte 0x4F at record offset 35,")
}

test "a place that isn't in the file is refused" {
  number = each("0", "41", "-1", "x", "99999999999999999999")
  expect screen_after("g{number}\r").contains("There's no record {number}.")
  expect screen_after("o5042\r").contains("There's no file offset 5042.")
}

test "? lists the keys until it's closed" {
  expect screen_after("?").contains("fold or unfold")
  expect not screen_after("?{escape}").contains("fold or unfold")
}

test "no keys at any size lose the place or get past the filter" (
  choices: List<u8>,
  width: u8,
  height: u8,
) {
  var operator = after("", width: width % 100, height: height % 40)
  for choice in choices.first_items(60) {
    events = operator.session.active_events()
    operator.session.send_event(events[choice % events.size])
    operator.draw()
    (app, file) = (operator.app, operator.file)
    expect app.record < 40 and (not app.is_filtered or file.is_invalid(app.record))
    if app.cursor is some(place) and place.byte is some(offset) {
      expect file.rows(app.record)[place.row].span.has(offset)
    }
  }
}

test "long names leave room for values, and the selected amount is shown in full" {
  name = "LONG-".repeat(8)
  source = "05 {name}A PIC S{"9".repeat(29)}V99 COMP-3. 05 {name}B PIC 9(9)V99."
  file = file_of(source, concat([[0x12; 15], [0x3d], [0xf7; 11]]))
  screen = after("\r\r", file).screen
  expect screen.contains("777777777.77") and screen.contains("-12121212121212121212121212121.23")
}

test "an amount that has no room ends in an ellipsis, and never looks like a smaller one" {
  field = concat([[0x77; 15], [0x7d]])
  file = file_of("05 A PIC S9(29)V99 COMP-3. 05 B PIC S9(29)V99 COMP-3.", field + field)
  keys = each("", "\r{down}")
  for width in 20..120 {
    screen = after(keys, file, width).screen.replace("│", " ")
    amounts = screen.words().filter(word => word.starts_with("-7"))
    expect amounts.all(word => word == "-{"7".repeat(29)}.77" or word.ends_with("…"))
    expect width < 60 or amounts.size >= 2
  }
}

// The screen from the record's first field to its last, where nothing depends on its position.
fn fields_after(keys: Str, file: Dataset) -> List<Text> {
  lines = after(keys, file).screen.lines().map(line => copy line)
  copy lines[2..lines.find_where(line => line.starts_with("╰")) else panic("it has no border")]
}

test "a record is browsed in the same way, however far into the file it is" {
  sound = sample.bytes[..128]
  before = each(101, 1100)
  var contents = List<u8>()
  for _ in 0..before { contents.extend(sound) }
  var tail = copy sample.bytes
  tail[17 * 128 + 40] = 0x40  // Record 18 now has two problems.
  (near, far) = (sample.with_bytes(tail), sample.with_bytes(contents + tail))

  // These have other overlays and problems than the records before them.
  for number in [9, 18, 19, 31] {
    for keys in ["", "\r", "{left}{left}\r", "{left}{right}{down}\r{down}", "n", "p", "]", "[n\r"] {
      expect fields_after("g{before + number}\r{keys}", far)
        == fields_after("g{number}\r{keys}", near)
    }

    expect fields_after("o{128 * (before + number) - 40}\r", far)
      == fields_after("o{128 * number - 40}\r", near)
  }
}

test "q quits from the list of keys too" { expect after("?q").session.has_quit() }
