import ./sample

test "selecting another field leaves the bytes of the last one" {
  file = sample.policies()
  rows = file.rows(3)
  var place = Cursor.new(rows)
  place.descend(rows)
  expect place.byte == 35
  place.move_to(rows, 1)
  expect place.row == 1 and place.byte is none
}
