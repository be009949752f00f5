// Cuts a file into fixed-length records. Only the length decides where a record starts, so nothing
// that one record holds can move or hide the next.

pub type Length = Size where it >= 1

pub data Records { bytes: List<u8>, length: Length }

// Bytes that are left over at the end count as one more record, which is short.
pub fn Records.count(self) -> Size {
  claim (result - 1) * @length < @bytes.size <= result * @length

  @bytes.size.ceil_div(@length)
}

// The offset in the file of a record's first byte.
pub fn Records.start(self, index: Size) -> Size {
  require index < @count()
  claim result == index * @length and result < @bytes.size

  index * @length
}

pub fn Records.get(self, index: Size) -> [u8] {
  require index < @count()
  claim result == @bytes[index * @length..min((index + 1) * @length, @bytes.size)]

  @bytes[@start(index)..].first_items(@length)
}

// Every byte of the file is in a record, at the offset that the browser gives for it.
pub proof fn no_byte_is_hidden(records: Records, offset: Size) {
  require offset < records.bytes.size

  spec index = offset / records.length
  spec within = offset % records.length
  claim index < records.count()
  claim records.start(index) + within == offset
  claim records.get(index)[within] == records.bytes[offset]
}

test "bytes that are left over make a short record" {
  records = Records { bytes: [1, 2, 3, 4, 5], length: 2 }
  expect records.count() == 3
  expect records.get(1) == [3, 4] and records.get(2) == [5] and records.start(2) == 4
}

test "an empty file has no records" { expect Records { bytes: [], length: 80 }.count() == 0 }
