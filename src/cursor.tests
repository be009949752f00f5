import ./sample

test "selecting another field leaves the bytes of the last one" {
  file = sample.policies()
  rows = file.rows(3)
  var place = Cursor.new(rows)
  place.descend(rows)
  expect place.byte == 35
  place.move_to(rows, 1)
  expect place.row == 1 and place.byte is none
}

test "going in leads from a group to its first field, then to its bytes, and no further" {
  file = sample.policies()
  rows = file.rows(0)
  var place = Cursor.new(rows)
  place.descend(rows)
  expect place.row == 1 and place.byte is none
  place.descend(rows)
  expect place.row == 1 and place.byte == 0
  place.move_to_byte(rows, 5)
  place.descend(rows)
  expect place.row == 1 and place.byte == 5
}

test "folding a group hides its own fields, and not those after it" {
  file = sample.policies()
  rows = file.rows(0)
  var place = Cursor.new(rows)
  place.move_to(rows, 3)
  place.toggle_fold(rows)
  expect place.visible_rows(rows).map(at => rows[at].label())[2..5]
    == ["POLICY-TYPE", "HOLDER", "PREMIUM"]
  place.toggle_fold(rows)
  expect place.visible_rows(rows).size == rows.size
}
