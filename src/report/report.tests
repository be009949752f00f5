import random
import ../fixtures { any_file, bytes_of, file_of }
import ../model/layouts
import ../model/reports
import ../sample

// The lines for every record of the file, with | for a tab.
fn report_of(source: Str, hex: Str) -> List<Text> {
  file = file_of(source, bytes_of(hex))
  all = List.filled_by(file.records.count(), index => lines(file, index))
  all.flat_map(each => each.map(text => text.replace("\t", "|").replace("\n", "")))
}

test "a line has tabs between its columns, and ends in LF" {
  expect lines(sample.policies(), 3) == ["4\tPREMIUM\tbad digit\t35\t419\tX'00004F700C'\n"]
}

test "a type that's blamed at its own row and at its overlays gets one line" {
  source = """
    01 R.
       05 K PIC 9.
       05 G OCCURS 2.
          10 N PIC S9(3) COMP-3.
       05 C PIC X(2).
    *@WHEN K = 1
       05 T REDEFINES C PIC X(2).
    """

  expect report_of(source, "F1123C123D4040 C11A3C12344040")
    == ["2|K|bad digit|0|7|X'C1'", "2|N(1)|bad digit|1|8|X'1A3C'", "2|N(2)|bad sign|4|11|X'1234'"]
}

const overlays = "10 C PIC X.\n*@WHEN K = 1\n10 T REDEFINES C PIC X.\n"

test "a type is listed where it's first blamed, and with its own occurrences alone" {
  expect report_of("01 R. 05 G OCCURS 2. {overlays} 10 N PIC 9. 05 K PIC 9.", "C140 C140 F2")
    == ["1|K|unknown type|4|4|X'F2'", "1|N(1)|bad digit|1|1|X'40'", "1|N(2)|bad digit|3|3|X'40'"]
}

test "each occurrence of a type, and each field of one name, has a line of its own" {
  expect report_of("01 R. 05 G OCCURS 2. 10 K PIC 9. {overlays}", "F2C1 F2C1")
    == ["1|K(1)|unknown type|0|0|X'F2'", "1|K(2)|unknown type|2|2|X'F2'"]
  expect report_of("01 R. 05 A. 10 N PIC 9. 05 B. 10 N PIC 9.", "4040")
    == ["1|N|bad digit|0|0|X'40'", "1|N|bad digit|1|1|X'40'"]
}

test "a field that's an unknown type and a bad count has both problems, or one if it's damaged" {
  source = "01 R. 10 K PIC 9. {overlays} 10 N PIC X OCCURS 0 TO 1 DEPENDING ON K."
  expect report_of(source, "F2C1C1 40C1C1")
    == ["1|K|unknown type|0|0|X'F2'", "1|K|bad count|0|0|X'F2'", "2|K|bad digit|0|3|X'40'"]
}

test "a short record has a line for each field that it's blamed for, even with no bytes" {
  expect report_of("01 R. 05 A PIC X. 05 FILLER PIC XX.", "C1C2") == ["1|FILLER|cut off|2|2|X'C2'"]
  expect report_of("01 R. {overlays} 10 G OCCURS 2. 15 K PIC 9. 10 K PIC 9.", "C1")
    == ["1|K|cut off|1|1|X''", "1|K(1)|cut off|1|1|X''"]
}

test "a long field's bytes are all there" {
  hex = "{"C1".repeat(99)}05"
  expect report_of("01 A PIC X(100).", hex) == ["1|A|not text|99|99|X'{hex}'"]
}

test "the lines are those of the damage that the records' writer did" (seed: u64) {
  var rng = random.new(seed)
  layout = layouts.any_layout(edit rng)
  (file, records) = any_file(edit rng, layout, count: 4, damage: 0.2)
  for index, record in records {
    expect lines(file, index) == reports.lines(record, index + 1, index * layout.size())
  }
}
