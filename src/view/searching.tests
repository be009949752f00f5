// Searches the example's policies from the keyboard.
import ../fixtures { nested_repeats }
import ./keyboard { Operator, after, end, erase, escape, left }

const homes = "/POLICY-TYPE = 'H'\r"

// The numbers of the records on the screen, each of which is followed by its offset.
fn Operator.listed(self) -> List<Int> {
  @lines
    .filter(line => line.words().get(1)?.to_int() is not none)
    .filter_map(line => line.words().first()?.to_int())
}

test "a search lists the records found, and selects the first" {
  operator = after("{each("", "g30\r", "g3\r", "o419\r")}/PAID < 0\r")
  expect operator.listed() == [2, 3] and operator.selection.starts_with("2 128 ")
  expect operator.sees("Records found: 1 of 2")
}

test "the search and its count stay on the screen, below the whole file's totals" {
  operator = after("/PAID < 0\r{each("", "\r", "\r\r\r", "\r]")}")
  expect operator.lines[..2]
    == ["sample · 40 records of 128 bytes · 7 invalid", "2 found by PAID < 0"]
}

test "a long search is wrapped, and never crowds out its count or its records" {
  expect after("/{"PAID < 0 AND ".repeat(8)}PAID > 1\r").sees("PAID > 1")
  operator = after("/{"PAID < 0 AND ".repeat(30)}PAID > 1\r")
  expect operator.sees("2 found by PAID < 0") and operator.sees("…") and operator.listed() == [2, 3]
}

test "a search that finds nothing stays to be mended, and Esc keeps the one in force" {
  var operator = after("/policy-number = 'PL100018'\r")
  expect operator.listed() == [18]
  operator.press("\r")
  expect operator.selection.starts_with("PAID 105 5 S9(7)V99 COMP-3 ✗ bad sign")
  before = copy operator.lines

  operator.press("/")
  expect operator.app.dialog == :search("policy-number = 'PL100018'", "")
  operator.press("{erase}POLICY-NUMBER = 'pl100018'\r")
  expect operator.sees("POLICY-NUMBER = 'pl100018'") and operator.sees("No record was found.")
  operator.press(escape)
  expect operator.lines == before
}

test "a search that's refused says why, changes nothing, and can be mended" {
  (text, reason) = each(
    ("NO-SUCH = 1", "No field that's read is named NO-SUCH."),
    ("HOLDER = 'A'", "HOLDER is a group"),
    ("FILLER = 'A'", "FILLER isn't read"),
    ("PREMIUM = 'A'", "PREMIUM is a number"),
    ("LAST-NAME > 'A'", "> is for numbers only."),
    ("LAST-NAME = 'PEÑA", "A quote isn't closed."),
    ("PAID < 0 AND", "Expected a field's name at the end."),
  )

  var operator = after("f]\r")
  before = copy operator.lines
  operator.press("/{text}\r")
  expect operator.sees(text) and operator.sees(reason)
  operator.press(escape)
  expect operator.lines == before
  expect after("/PAID < 0 AND\r PAID > 0\r").listed() == [2, 3]
}

test "the reason goes once the text is changed" {
  expect after("/PAID = 1\r{left}").sees("No record was found.")
  expect not after("/PAID = 1\r2").sees("No record was found.")
}

test "a narrow screen shows the end of what's typed, and the whole reason" {
  operator = after("/{"PAID < 0 AND ".repeat(4)}PAID = X9\r", width: 40, height: 12)
  expect operator.sees("PAID = X9") and operator.sees("HIGH-VALUES") and operator.sees("X9.")
}

test "an empty search ends the one in force, and keeps the place" {
  ending = "/{erase}{each("", "  ")}\r"
  expect after("{homes}]]{ending}").sees("All records: 8 of 40")
  expect after("{homes}f]{ending}").sees("Invalid records: 5 of 7")
  expect after("{homes}n\r\r{ending}").lines == after("g14\r\r").lines
  expect after(ending).lines == after("").lines
}

// The selected line of the list, from its Contents on.
fn contents_after(keys: Str) -> Text {
  after(keys, width: 200).selection.words().list()[4..].join(" ")
}

test "Contents begins with the first field that passed each test, once each" {
  expect contents_after("/PAID < 0\r").starts_with(`PAID(2) -153.10 "H" "NAKAMURA" `)
  expect contents_after("/PAID < 0 AND PAID > 0 AND PAID < -1\r")
    .starts_with(`PAID(2) -153.10 PAID(1) +246.90 "H" `)
  expect contents_after("/PREMIUM > 0 AND POLICY-TYPE = 'M'\r")
    == `PREMIUM +675.75 POLICY-TYPE "M" ✗ POLICY-TYPE: unknown type`
}

test "Contents has a problem that a record was found by just once" {
  expect contents_after("/PAID INVALID\r") == "PAID(2) ✗ bad sign"
  expect contents_after("/CLAIM-COUNT INVALID AND CLAIM-COUNT = 7\r") == "CLAIM-COUNT ✗ bad count"
}

test "Contents gives each field that a record was found by its own occurrences" {
  var operator = after("", nested_repeats(), width: 120, height: 30)
  expect operator.selection == "1 0 N 1 ✗ N: bad digit ✗ K: unknown type"
  expect operator.screen.contains("✗ N: bad digit  ✗ K: unknown type")
  operator.press("/K INVALID AND N INVALID AND N = 5 AND K = 2\r")
  expect operator.selection == "1 0 N 1 K(2) ✗ unknown type N(1,2) ✗ bad digit N(1,1) 5"
  expect operator.screen.contains("K(2) ✗ unknown type  N(1,2) ✗ bad digit  N(1,1) 5")
}

test "an invalid record has its ✗, even if what it was found by fills its line" {
  operator = after("/STREET HAS 'HARBOR' AND YEAR-BUILT > 1940\r")
  marked = operator.lines.filter(line => line.contains("✗"))
  expect operator.listed().size == 10 and marked.size == 2
  expect marked[0].starts_with(`14 1664 HOME-COVER "PL100014" STREET "98 HARBOR ROAD"`)
  expect marked[1].starts_with("23 ")
}

test "a valid record opens at the field that passed the first test, however it's reached" {
  operator = after("/PAID < 0 AND PREMIUM > 0\r{each("\r", "]\r[", "]g2\r")}")
  expect operator.selection == "PAID 105 5 S9(7)V99 COMP-3 -153.10"
  expect operator.sees("CLAIM(2) › PAID") and operator.sees("record offset 105,")
  expect after("{homes}\r").selection.starts_with("POLICY-TYPE 8 ")
  expect after("{homes}g3\r").selection.starts_with("▾ POLICY 0 ")
}

test "a new search runs on the whole file" {
  expect after("{homes}/{erase}PAID < 0\r").listed() == [2, 3]
}

test "] [ n and p keep to the records found" {
  var operator = after("{homes}{each("", "\r")}")
  expect operator.sees("13 found")
  stops = [("[", 2), ("]", 5), ("[", 2), ("n", 14), ("n", 23), ("p", 14), ("p", 14), ("nn", 23)]
  for (keys, number) in stops {
    operator.press(keys)
    expect operator.app.record + 1 == number
  }

  expect operator.sees("There's no later problem.")
  operator.press("]".repeat(6))
  expect operator.app.record + 1 == 38 and operator.sees("There's no later record in the list.")
}

test "the filter lists the invalid records among those found, or says why it's off" {
  var operator = after(each("{homes}f", "f{homes}"))
  expect operator.listed() == [14, 23] and operator.sees("Invalid records found: 1 of 2")
  expect operator.sees("13 found") and after("{homes}f]f").sees("Records found: 8 of 13")

  operator.press("g4\r")
  expect operator.sees("Record 4 of 40") and operator.sees("The search has ended")
  operator.press(escape)
  expect operator.listed() == [4, 9, 14, 18, 23, 31, 40]

  operator.press("/PAID < 0\r")
  expect operator.listed() == [2, 3] and not operator.app.is_filtered
  expect operator.sees("No record that was found is invalid, so the filter is off.")
  operator.press("f")
  expect operator.listed() == [2, 3] and operator.sees("No record that was found is invalid.")
}

test "g and o end the search only by going to a record that it didn't find" {
  ended = after("{homes}f{each("g3", "o256")}\r")
  expect ended.sees("The search has ended, since it didn't find record 3.")
  expect ended.sees("Record 3 of 40") and ended.app.search is none and not ended.app.is_filtered

  expect after("{homes}f{each("g5", "o512")}\r{escape}{escape}").sees("Records found: 2 of 13")
  expect after("{homes}fg23\r{escape}").sees("Invalid records found: 2 of 2")
  expect after("{homes}g41\r").sees("Records found: 1 of 13")
}

test "the key help has / and its forms, and none of it is cut off" {
  hints = copy after(each("", "\r", "f\r")).lines[23]
  expect hints.starts_with("enter open") and hints.contains("/ find") and hints.ends_with("q quit")
  help = after("g1\r?")
  for form in [
    "/ search", "= VALUE, or <>", "<=, > and >=", "HAS 'TEXT'", "INVALID", " AND ", "q quit",
  ] {
    expect help.sees(form)
  }

  expect not help.sees("…")
}

const steps: List<Text> = [
  homes,
  "/{erase}PAID < 0\r",
  "/{erase}PREMIUM <> 0\r",
  "/{erase}PAID INVALID\r",
  "/{erase}\r",
  "/ AND PAID = 1\r{escape}",
  "f",
  "n",
  "p",
  "]",
  "[",
  "\r",
  "g4\r",
  "g14\r",
  "o200\r",
  end,
]

test "no keys at any size get past the search or the filter" (
  choices: List<u8>,
  width: u8,
  height: u8,
) {
  var operator = after("", width: width % 100, height: height % 40)
  for choice in choices.first_items(20) {
    operator.press(steps[choice % steps.size])
    if operator.app.dialog is not none { operator.press(escape) }
    (app, file) = (copy operator.app, copy operator.file)
    expected = List.filled_by(40, index => index).filter(index => {
      (app.search?.found.has(index) else true) and (not app.is_filtered or file.is_invalid(index))
    })

    expect List.filled_by(app.list_size(file), at => app.record_at(file, at)) == expected
    expect expected.get(app.position(file)) == app.record
  }
}
