// Says what a report should have, by what the writer of each record says it should show.
import ./samples { Sample }

// `number` is the record's, and `start` is its offset in the file.
pub fn lines(record: Sample, number: Size, start: Size) -> List<Text> {
  var texts = List<Text>()
  for at, line in record.lines {
    blame = line.blame else continue
    columns: List<Text> = [
      "{number}",
      blame.field + record.subscripts(at),
      blame.reason.title,
      "{blame.offset}",
      "{start + blame.offset}",
      "X'{blame.raw.map(byte => Int(byte).hex(2).upper_ascii()).join("")}'",
    ]

    texts.push_unique(columns.join("\t") + "\n")
  }

  texts
}
