// What a report of problems says.
import codec
import ../dataset { Dataset }
import ../outline { Problem, Row, Walk }

pub const headings = "Record\tField\tProblem\tRecord offset\tFile offset\tBytes\n"

// `label` is the field's name and its occurrences.
data Entry { label: Text, problem: Problem }

// A line for each of a record's problems.
pub fn lines(file: Dataset, index: Size) -> List<Text> {
  require index < file.records.count()

  entries(file.rows(index)).map(entry => line(file, index, entry))
}

// A type or a count that several rows blame is listed at the first of them.
fn entries(rows: [Row]) -> List<Entry> {
  from rows

  // Every problem of the outline is there, and no other.
  claim every row in rows {
    if row.problem is some(problem) {
      any entry in result { entry.problem == problem }
    }
  }

  claim every entry in result {
    any row in rows { row.problem == entry.problem }
  }

  // None is there twice.
  claim every at, entry in result {
    every before in 0..at { result[before] != entry }
  }

  var found = Set<Entry>(), walk = Walk.new(rows)
  for at, row in rows {
    invariant every done in rows[..at] {
      if done.problem is some(problem) {
        any entry in found { entry.problem == problem }
      }
    }

    if row.problem is some(problem) {
      found.put(Entry { label: problem.field + walk.subscripts_at(at), problem })
    }
  }

  found.into_list()
}

fn line(file: Dataset, index: Size, entry: Entry) -> Text {
  problem = entry.problem
  what = "{entry.label}\t{problem.fault.reason.title}"
  offsets = "{problem.offset()}\t{file.records.start(index) + problem.offset()}"
  digits = codec.hex(problem.span.bytes_in(file.records.get(index))).upper_ascii()
  "{index + 1}\t{what}\t{offsets}\tX'{digits}'\n"
}
