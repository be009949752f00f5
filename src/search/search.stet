// A search that has been run on the whole file, and the records that it found.
import cores
import ../dataset { Dataset }
import ./criterion { Criterion }
import ./query { Refusal }

pub type Search {
  // As the operator typed it.
  pub readonly text: Text,
  pub readonly found: List<Size>,
  // The invalid records among those found.
  pub readonly invalid: List<Size>,
  pub readonly criteria: List<Criterion>,
}
  claim dataset.is_ascending(@found) and dataset.is_ascending(@invalid)

pub fn Search.new(file: Dataset, text: Str) -> Search {
  criteria = query.parse(text, file.root)
  verdicts = verdicts_on(file, criteria)
  found = dataset.indexes_of(verdicts)
  if found.is_empty() { fail Refusal { message: "No record was found." } }
  Search { text, found, invalid: file.invalid.filter(index => verdicts[index]), criteria }
}

pub fn Search.has(self, index: Size) -> Bool {
  claim result == @found.has(index)

  @found.get(dataset.count_before(@found, index)) == index
}

// Enough to keep every core busy, and few enough that handing them out costs nothing.
const batch_count = 256

// A search runs in a key's handler, where a parallel loop would get just one core.
fn verdicts_on(file: Dataset, criteria: [Criterion]) -> List<Bool> {
  count = file.records.count()
  size = count / batch_count + 1
  batches = cores.map(List.filled_by(count.ceil_div(size), at => at * size), first => {
    List.filled_by(min(size, count - first), at => is_found(file, first + at, criteria))
  })

  List.filled_by(count, index => batches[index / size][index % size])
}

fn is_found(file: Dataset, index: Size, criteria: [Criterion]) -> Bool {
  (rows, record) = (file.rows(index), file.records.get(index))
  criteria.all(criterion => rows.any(row => criterion.passes(row, record, file.chars)))
}
