// A file's records, together with what's needed to read them, and which of them are invalid.
import parallel
import ./charset { Charset }
import ./layout { Item }
import ./outline { Row }
import ./reading { Source }
import ./records { Records }

pub type Dataset {
  pub readonly records: Records,
  pub readonly chars: Charset,
  pub readonly invalid: List<Size>,
  pub readonly root: Item,
  // Enough rows for most outlines. In a key's handler, growing each one would double a search's
  // time.
  row_room: Size,
}
  claim @records.length == @root.size
  claim lists_the_invalid(@invalid, @records, @root, @chars)

// Every record that has a problem is listed, once and in order, and no other.
spec fn lists_the_invalid(invalid: [Size], records: Records, root: Item, chars: Charset) -> Bool {
  (every index in 0..records.count() {
    invalid.has(index) == reading.is_flagged(record_lines(records.get(index), root, chars))
  })
    and (every index in invalid { index < records.count() })
    and is_ascending(invalid)
}

pub spec fn is_ascending(indexes: [Size]) -> Bool {
  every at in 0..indexes.size {
    every before in 0..at { indexes[before] < indexes[at] }
  }
}

spec fn record_lines(record: [u8], root: Item, chars: Charset) -> [reading.Line] {
  reading.lines(root, 0, [0], Source { record, chars })
}

pub fn Dataset.new(take bytes: List<u8>, take root: Item, chars: Charset) -> Dataset {
  claim result.records.bytes == old bytes and result.root == old root and result.chars == chars

  all = Records { bytes, length: root.size }
  invalid = find_invalid(all, root, chars)
  row_room = if all.count() == 0 { 0 } else { 2 * outline.of_record(root, all.get(0), chars).size }
  Dataset { records: all, chars, invalid, root, row_room }
}

// The reader is given this record's bytes alone, so no other record can affect it.
pub fn Dataset.rows(self, index: Size) -> List<Row> {
  require index < @records.count()
  claim outline.lines_of(result) == record_lines(@records.get(index), @root, @chars)

  outline.of_record(@root, @records.get(index), @chars, @row_room)
}

pub fn Dataset.is_invalid(self, index: Size) -> Bool {
  require index < @records.count()
  claim result == @invalid.has(index)
  claim if @records.get(index).size < @records.length { result }

  has_problem(@records.get(index), @root, @chars)
}

fn has_problem(record: [u8], root: Item, chars: Charset) -> Bool {
  claim result == reading.is_flagged(record_lines(record, root, chars))

  outline.of_record(root, record, chars).any(row => row.problem is not none)
}

fn find_invalid(all: Records, root: Item, chars: Charset) -> List<Size> {
  claim lists_the_invalid(result, all, root, chars)

  indexes_of(parallel.filled_by(all.count(), index => has_problem(all.get(index), root, chars)))
}

// The records whose verdict is true.
pub fn indexes_of(verdicts: [Bool]) -> List<Size> {
  claim is_ascending(result) and every index in result { index < verdicts.size }
  claim every index, verdict in verdicts { result.has(index) == verdict }

  var indexes = List<Size>()
  for index, verdict in verdicts {
    if verdict { indexes.push(index) }
  }

  indexes
}

// How many of these records, which are in file order, come before this one.
pub fn count_before(indexes: [Size], index: Int) -> Size {
  proved require is_ascending(indexes)
  claim result <= indexes.size
  claim every at, other in indexes { (at < result) == (other < index) }

  indexes.partition_point(other => other < index)
}
