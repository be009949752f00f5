// A search that has been run on the whole file, and the records that it found.
import cores
import ../dataset { Dataset }
import ./criterion { Criterion }
import ./query { Refusal }

pub type Search {
  // As the operator typed it.
  pub readonly text: Text,
  pub readonly found: List<Size>,
  // The invalid records among those found.
  pub readonly invalid: List<Size>,
  pub readonly criteria: List<Criterion>,
}
  claim dataset.is_ascending(@found) and dataset.is_ascending(@invalid)
  claim not @criteria.is_empty()

// It has every record of this file that passes, and no other, and likewise for the invalid ones.
pub spec fn Search.is_of(self, file: Dataset) -> Bool {
  (every index in @found { index < file.records.count() })
    and (every index in 0..file.records.count() {
      @found.has(index) == passes_all(file, index, @criteria)
    })
    and (every index in @invalid { @found.has(index) and file.invalid.has(index) })
    and every index in @found {
      if file.invalid.has(index) { @invalid.has(index) }
    }
}

// Each test is passed by some row of the outline that the record opens on.
spec fn passes_all(file: Dataset, index: Size, criteria: [Criterion]) -> Bool {
  every criterion in criteria {
    any row in file.rows(index) {
      criterion.holds_for(row, file.records.get(index), file.chars)
    }
  }
}

pub fn Search.new(file: Dataset, text: Str) -> Search {
  claim if succeeds {
    result.is_of(file) and not result.found.is_empty() and result.text == text
  }

  claim if succeeds {
    query.parse(text, file.root) returns criteria and result.criteria == criteria
  }

  // It never says that nothing was found if a record passes.
  claim if fails and query.parse(text, file.root) returns criteria {
    every index in 0..file.records.count() { not passes_all(file, index, criteria) }
  }

  criteria = query.parse(text, file.root)
  verdicts = verdicts_on(file, criteria)
  found = dataset.indexes_of(verdicts)
  if found.is_empty() { fail Refusal { message: "No record was found." } }
  Search { text, found, invalid: file.invalid.filter(index => verdicts[index]), criteria }
}

pub fn Search.has(self, index: Size) -> Bool {
  claim result == @found.has(index)

  @found.get(dataset.count_before(@found, index)) == index
}

// Enough to keep every core busy, and few enough that handing them out costs nothing.
const batch_count = 256

// A search runs in a key's handler, where a parallel loop would get just one core.
fn verdicts_on(file: Dataset, criteria: [Criterion]) -> List<Bool> {
  claim result.size == file.records.count()
  claim every index, verdict in result { verdict == passes_all(file, index, criteria) }

  count = file.records.count()
  size = count / batch_count + 1
  batches = cores.map(List.filled_by(count.ceil_div(size), at => at * size), first => {
    List.filled_by(min(size, count - first), at => is_found(file, first + at, criteria))
  })

  List.filled_by(count, index => batches[index / size][index % size])
}

fn is_found(file: Dataset, index: Size, criteria: [Criterion]) -> Bool {
  require index < file.records.count()
  claim result == passes_all(file, index, criteria)

  (rows, record) = (file.rows(index), file.records.get(index))
  criteria.all(criterion => rows.any(row => criterion.passes(row, record, file.chars)))
}
