// A Session runs the view with no terminal.
import extra/tui { Frame }
import ../sample

const down = "\x1b[B"
const end = "\x1b[F"

fn frame_after(keys: Str, file: Dataset) -> Frame {
  var app = App.new(), session = ui.Session.new((80, 24))
  session.send_keys(keys, uses_alt: false)
  session.render((edit provider) => with ui.View = edit provider { show(edit app, file, "sample") })
}

// The screen's words, with one space between each.
fn screen_after(keys: Str, contents: [u8] = sample.bytes) -> Text {
  frame_after(keys, sample.with_bytes(contents)).text().words().list().join(" ")
}

fn selection_after(keys: Str) -> Text {
  ui.highlighted_text(frame_after(keys, sample.policies())).words().list().join(" ")
}

test "the list names each record's overlay, and goes on past a bad record" {
  screen = screen_after("")
  expect screen.contains("40 records of 128 bytes · 7 invalid")
  expect screen.contains(`4 384 AUTO-COVER "PL100004" ✗ PREMIUM: bad digit`)
  expect screen.contains(`5 512 HOME-COVER "PL100005" "H" "LINDQVIST" "ADA" +508.75`)
  expect screen.contains(`9 1024 ? "PL100009" ✗ POLICY-TYPE: unknown type`)
}

test "the filter lists just the invalid records" {
  for position, number in [4, 9, 14, 18, 23, 31, 40, 40] {
    expect selection_after("f" + down.repeat(position)).starts_with("{number} ")
  }
}

test "turning the filter on or off keeps the place" {
  expect selection_after("{down.repeat(5)}f").starts_with("9 ")
  expect selection_after("f{down}f{down}").starts_with("10 ")
  expect screen_after("{end}f", sample.bytes[..10 * 128]).contains("Invalid records: 2 of 2")
}

test "the filter says so if nothing is invalid, until the next key" {
  expect screen_after("f", sample.bytes[..256]).contains("No record is invalid.")
  expect not screen_after("f{down}", sample.bytes[..256]).contains("No record is invalid.")
}

test "an empty file says so" {
  expect screen_after("f\r", []).contains("The file is empty.")
}
