// A search that has been run on the whole file, and the records that it found.
import parallel
import ../dataset { Dataset }
import ./criterion { Criterion }
import ./query { Refusal }

pub type Search {
  // As the operator typed it.
  pub readonly text: Text,
  pub readonly found: List<Size>,
  // The invalid records among those found.
  pub readonly invalid: List<Size>,
  criteria: List<Criterion>,
}

pub fn Search.new(file: Dataset, text: Str) -> Search {
  criteria = query.parse(text, file.root)
  verdicts = parallel.filled_by(file.records.count(), index => is_found(file, index, criteria))
  found = dataset.indexes_of(verdicts)
  if found.is_empty() { fail Refusal { message: "No record was found." } }
  Search { text, found, invalid: file.invalid.filter(index => verdicts[index]), criteria }
}

fn is_found(file: Dataset, index: Size, criteria: [Criterion]) -> Bool {
  (rows, record) = (file.rows(index), file.records.get(index))
  criteria.all(criterion => rows.any(row => criterion.passes(row, record, file.chars)))
}
