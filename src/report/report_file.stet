// Writes a report in the current folder. Nothing else in the program changes a file.
import io
import ../dataset { Dataset }
import ../inputs { Inputs }
import ./report

// Why a report wasn't written.
pub data Refusal { message: Text }

// Writes the problems of these records, and returns how many there are. If it fails, no part of a
// report is left.
pub fn write(name: Str, file: Dataset, indexes: [Size], inputs: Inputs) -> Int {
  claim never uses files except [Inputs.has, io.save_with]

  // It never replaces a file that the operator opened.
  claim before io.save_with(target, _, _) { Inputs.has(inputs, target) returned false }

  if name.is_blank() { fail Refusal { message: "The name is blank." } }
  if name.has('/') {
    fail Refusal { message: "The name can't have a slash. A report goes in the current folder." }
  }

  if name is "." | ".." { fail unwritable("{name}: it's a folder") }
  save("./{name}", file, indexes, inputs) catch io.Error(e) { fail unwritable(e.unquoted()) }
}

fn unwritable(reason: Str) -> Refusal { Refusal { message: "Can't write the report: {reason}" } }

fn save(path: Path, file: Dataset, indexes: [Size], inputs: Inputs) -> Int {
  check_not_browsed(path, inputs)

  // It isn't held whole, since the wrong layout can give a report that's far larger than the file.
  var count = 0
  io.save_with(path, add => {
    add(report.headings)
    for index in indexes {
      for line in report.lines(file, index) {
        add(line)
        count += 1
      }
    }

    check_not_browsed(path, inputs)  // A long report leaves time for a file to be renamed.
  })

  count
}

fn check_not_browsed(path: Path, inputs: Inputs) {
  if inputs.has(path) {
    fail Refusal { message: "That's one of the files being browsed, which are never changed." }
  }
}
