// The fields that a record was found by.
import ../charset { Charset }
import ../outline { Problem, Row, Walk }
import ../picture { Value }
import ./criterion { Criterion }

// `label` is the field's name and its occurrences, and `start` is its offset in the record.
pub data Evidence { label: Text, start: Size, finding: Finding }
pub type Finding = value(Value) | problem(Problem)

// The first field that passed each test, once each. The record has to have been found.
pub fn of_record(
  criteria: [Criterion],
  rows: [Row],
  record: [u8],
  chars: Charset,
) -> List<Evidence> {
  from rows

  var all = List<Evidence>()
  for criterion in criteria {
    at = criterion.first_row(rows, record, chars) else panic("the record passed every test")
    row = rows[at]
    var walk = Walk.new(rows)
    label = criterion.field + walk.subscripts_at(at)
    next = if criterion.check is :invalid and row.problem is some(problem) {
      Evidence { label, start: problem.span.start, finding: :problem(problem) }
    } else {
      shown = row.shown_field() else panic("a row that passed shows a field")
      value = shown.value(record, chars) else panic("a field that passed has a value")
      Evidence { label, start: shown.span.start, finding: :value(value) }
    }

    if not all.any(each => each.label == label and each.start == next.start) { all.push(next) }
  }

  all
}
