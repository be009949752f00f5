import file_details
import system { FakeDisk }
import ../sample

const earlier = "an earlier report\n"

fn disk_with_files() -> FakeDisk {
  var disk = FakeDisk.new()
  disk.files["policies.dat"] = copy sample.bytes
  disk.files["old.txt"] = copy earlier.bytes
  disk.files["out/notes.txt"] = []
  disk
}

with Fs, Disk, FileInfo, FileControl = disk_with_files()

fn write_policies(name: Str) -> Int {
  file = sample.policies()
  var inputs = Inputs.new()
  _ = inputs.load("policies.dat")
  write(name, file, file.invalid, inputs)
}

// Why that name is refused. The refusal has to leave every file as it was.
fn reason_for(name: Str) -> Text {
  before = copy Fs.files
  _ = write_policies(name) catch Refusal(e) {
    expect Fs.files == before
    return e.message
  }

  panic("{name} was written")
}

test "a report has the headings and the lines of the records given, and replaces any other" {
  (name, file) = (each("new.txt", "old.txt", " año 1 ", "-x", "..x"), sample.policies())
  expect write(name, file, [13, 22], Inputs.new()) == 2
  expect Fs.files[name].utf8_lossy()
    == report.headings + report.lines(file, 13)[0] + report.lines(file, 22)[0]
}

test "a name that's blank, has a slash or can't be written is refused" {
  Fs.denied = ["old.txt"]
  expect reason_for(each("", "  ")) == "The name is blank."
  for name in ["out/bad.txt", "/bad.txt", "../bad.txt", "./bad.txt", "bad.txt/"] {
    expect reason_for(name).starts_with("The name can't have a slash.")
  }

  for name in ["out", ".", ".."] { expect reason_for(name).ends_with("{name}: it's a folder") }
  expect reason_for("old.txt") == "Can't write the report: ./old.txt: access is denied"
  expect reason_for("x".repeat(300)).ends_with("is invalid")
}

test "a file that's being browsed is never replaced, under any name" {
  file_details.make_symlink("policies.dat", "soft")
  file_details.make_hard_link("policies.dat", "hard")
  Fs.ignores_case = true
  expect reason_for(each("policies.dat", "POLICIES.DAT", "soft", "hard")).contains("being browsed")
}

test "a file that has taken an input's name isn't replaced, but any other may be" {
  file = sample.policies()
  var inputs = Inputs.new()
  _ = inputs.load("policies.dat")
  io.save("policies.dat", "saved again")
  expect write("policies.dat", file, [], inputs) fails Refusal { .. }

  io.remove("policies.dat")
  for _ in 0..2 { expect write("new.txt", file, file.invalid, inputs) == 7 }
}

test "an input that's given the report's name while the lines are written isn't replaced" {
  file = sample.policies()
  var inputs = Inputs.new()
  _ = inputs.load("policies.dat")
  io.rename("policies.dat", "night.bad")
  before = copy Fs.files
  FileInfo.stat.answer_next(:failed(:missing))  // The name is still free at the first look.
  expect write("night.bad", file, file.invalid, inputs) fails Refusal { .. }
  expect Fs.files == before
}

test "a link can't lead a report to another file" {
  file_details.make_symlink(each("old.txt", "/tmp/elsewhere"), "link")
  expect reason_for("link").starts_with("Can't write the report: ./link")
}

test "a full disk leaves no partial report" {
  Fs.free_bytes = each(0, 100)
  expect reason_for(each("new.txt", "old.txt")).ends_with("the disk is full")
}

test "a failing disk or a power cut leaves the earlier report or the whole new one" {
  _ = write_policies("whole.txt")
  whole = copy Fs.files["whole.txt"]
  (is_power_cut, step) = (each(false, true), each(0..8))
  if is_power_cut { Disk.power_loss_after = step } else { Fs.failing_changes = [step] }
  count = write_policies("old.txt") catch _ { 0 }
  if is_power_cut { Disk.restart(each(0..4)) }
  expect Fs.files["old.txt"] == whole or (count == 0 and Fs.files["old.txt"] == earlier.bytes)
}
