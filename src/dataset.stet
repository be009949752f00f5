// A file's records, together with what's needed to read them, and which of them are invalid.
import parallel
import ./charset { Charset }
import ./layout { Item }
import ./outline { Row }
import ./records { Records }

pub type Dataset {
  pub readonly records: Records,
  pub readonly chars: Charset,
  pub readonly invalid: List<Size> = [],
  root: Item,
}

pub fn Dataset.new(take bytes: List<u8>, take root: Item, chars: Charset) -> Dataset {
  claim result.records.bytes == old bytes and result.records.length == old root.size
  claim every index in 0..result.records.count() {
    result.invalid.has(index) == result.is_invalid(index)
  }

  var file = Dataset { records: Records { bytes, length: root.size }, root, chars }
  file.invalid = file.find_invalid()
  file
}

// The reader is given this record's bytes alone, so no other record can affect it.
pub fn Dataset.rows(self, index: Size) -> List<Row> {
  require index < @records.count()

  outline.of_record(@root, @records.get(index), @chars)
}

pub fn Dataset.is_invalid(self, index: Size) -> Bool {
  require index < @records.count()

  @rows(index).any(row => row.problem is not none)
}

fn Dataset.find_invalid(self) -> List<Size> {
  // Every record that has a problem is listed, once and in order, and no other.
  claim every index in 0..@records.count() { result.has(index) == @is_invalid(index) }
  claim every index in result { index < @records.count() }
  claim every at in 1..result.size { result[at - 1] < result[at] }

  verdicts = parallel.filled_by(@records.count(), index => @is_invalid(index))
  var invalid = List<Size>()
  for index, is_invalid in verdicts {
    if is_invalid { invalid.push(index) }
  }

  invalid
}

// How many invalid records come before this record.
pub fn Dataset.invalid_before(self, index: Int) -> Size {
  @invalid.partition_point(other => other < index)
}
