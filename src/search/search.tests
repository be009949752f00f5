import random
import ../fixtures { any_file, bytes_of, file_of }
import ../model/layouts
import ../model/searches
import ../sample

// The numbers of the records found, from 1.
fn found_in(file: Dataset, text: Str) -> List<Int> {
  search = Search.new(file, text) catch e {
    expect e.message == "No record was found."
    return []
  }

  search.found.map(index => index + 1)
}

fn policies(text: Str) -> List<Int> { found_in(sample.policies(), text) }

test "a name may be in either case, but text may not" {
  expect policies("policy-number = 'PL100018'") == [18]
  expect policies("POLICY-NUMBER = 'pl100018'") == []
  expect policies("LAST-NAME HAS 'BRIEN' and BALANCE<0") == [3, 17, 31]
}

test "a damaged field has no value, but the rest of its record has" {
  expect policies("PREMIUM <> 0") == List.filled_by(40, at => at + 1).filter(number => number != 4)
  expect policies("PREMIUM = 341.750") == [1] and policies("PREMIUM = 341.751") == []
}

test "any occurrence within the count may pass, and each test is judged separately" {
  expect policies(each("PAID < 0", "PAID < 0 AND PAID > 0")) == [2, 3]
  expect policies("CLAIM-DATE = 20260515") == [3, 7, 11, 15, 19, 23, 27, 35, 39]
}

test "only the selected overlay is looked at" {
  expect policies("SUM-ASSURED > 0") == [3, 6, 12, 15, 18, 21, 24, 27, 30, 33, 36, 39]
  expect policies("STREET HAS 'HARBOR'").size == 13 and policies("VEHICLE HAS 'HARBOR'") == []
}

test "INVALID finds the field that's blamed, and an unknown type or a bad count has its value" {
  expect policies("PAID INVALID") == [18] and policies("BALANCE INVALID") == [40]
  expect policies("POLICY-TYPE {each("INVALID", "= 'M'")}") == [9]
  expect policies("CLAIM-COUNT {each("INVALID", "= 7")}") == [31]
}

test "INVALID finds a repeated field that's cut off, even if its count is bad" {
  file =
    file_of("01 R. 05 K PIC 9. 05 N PIC X OCCURS 0 TO 2 DEPENDING ON K.", bytes_of("F7C1C1 F7C1"))
  expect found_in(file, "N INVALID") == [2] and found_in(file, "K INVALID") == [1, 2]
}

test "a long amount is compared exactly, and LOW-VALUES isn't text" {
  file = file_of(
    "01 R. 05 N PIC S9(19)V99 COMP-3. 05 T PIC X(2).",
    bytes_of("123456789012345678901C0000 123456789012345678902C4040 000000000000000000000DC140"),
  )

  expect found_in(file, "N > 1234567890123456789.01") == [2]
  expect found_in(file, "N = 0") == [3] and found_in(file, "N < 0") == []
  expect found_in(file, "T = LOW-VALUES") == [1] and found_in(file, "T = ''") == [2]
  expect found_in(file, "T <> 'A'") == [1, 2]
}

test "a type field that only a heading shows is found there" {
  file = file_of(
    "*@WHEN K = 'A'\n01 A. 05 K PIC X. 05 V PIC X.\n*@WHEN K = 'B'\n01 B. 05 FILLER PIC X. 05 V PIC 9.",
    bytes_of("C1F1 C2F1 D4F1 05F1"),
  )

  expect found_in(file, "K <> 'A'") == [2, 3] and found_in(file, "K INVALID") == [3, 4]

  // V is text in one overlay, and a number in the other.
  expect found_in(file, "V {each("= '1'", "<> '2'", "<> LOW-VALUES")}") == [1]
  expect found_in(file, "V {each("= 1", "<> 2")}") == [2]
}

test "every record is judged, however the file is shared among the cores" {
  count = each(0, 1, 255, 256, 257, 511, 512, 1000)
  contents = bytes_of(List.filled_by(count, at => (at + 1).hex(4)).join(""))
  file = file_of("01 N PIC 9(4) COMP.", contents)
  expect found_in(file, "N > 0") == List.filled_by(count, at => at + 1)
  expect found_in(file, "N >= {count}") == if count == 0 { [] } else { [count] }
}

test "a search finds just the records whose stored values pass it" (seed: u64) {
  var rng = random.new(seed)
  layout = layouts.any_layout(edit rng)
  (file, records) = any_file(edit rng, layout, count: 6, damage: 0.1)
  for _ in 0..8 {
    wanted = searches.any_search(edit rng, records) else return
    expected = [1, 2, 3, 4, 5, 6].filter(number => wanted.finds(records[number - 1]))
    expect found_in(file, wanted.text()) == expected
    if expected.is_empty() { continue }
    expect Search.new(file, wanted.text()).invalid.map(index => index + 1)
      == expected.filter(number => records[number - 1].lines.any(line => line.blame is not none))
  }
}
