// Opens made-up layouts and files, for other tests.
import codec
import random { Rng }
import ./charset
import ./copybook/copybook
import ./dataset { Dataset }
import ./model/layouts
import ./model/samples { Sample }

// Spaces may set the records or the fields apart.
pub fn bytes_of(hex: Str) -> List<u8> {
  codec.from_hex(hex.replace(" ", "")) else panic("that isn't hex")
}

// The line and the message that a layout is refused with.
pub fn refusal(source: Str) -> Text {
  _ = copybook.parse(source) catch e { return "{e.line}: {e.message}" }
  "accepted"
}

pub fn file_of(source: Str, contents: [u8]) -> Dataset {
  Dataset.new(contents, copybook.parse(source), charset.cp037())
}

// One record, whose overlays are in more repeats than their type is. K(2) is an unknown type, and
// N(1,2) has a bad digit.
pub fn nested_repeats() -> Dataset {
  source = """
    01 R.
    05 G OCCURS 2.
    10 K PIC 9.
    10 H OCCURS 2.
    15 C PIC X.
    *@WHEN K = 1
    15 N REDEFINES C PIC 9.
    """

  file_of(source, bytes_of("F1F540 F2F6F7"))
}

// Returns a file of `count` records, and what their writer says that each should show. `damage` is
// the chance that each field is spoiled.
pub fn any_file(
  edit rng: Rng,
  layout: layouts.Entry,
  count: Size,
  damage: F64,
  ends_short: Bool = true,
) -> (Dataset, List<Sample>) {
  var records = List<Sample>()
  for _ in 0..count { records.push(samples.any_sample(edit rng, layout, damage)) }
  if ends_short and layout.size() > 1 {
    records[count - 1] = records[count - 1].cut_to(rng.between(1, layout.size() - 1))
  }

  (file_of(layout.copybook(), records.flat_map(record => copy record.bytes)), records)
}
