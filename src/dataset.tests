import ./sample

test "each damaged record of the example is found, at its byte" {
  file = sample.policies()
  found = file.invalid.flat_map(index => {
    file.rows(index).filter_map(row => row.problem).map(problem => {
      "{index + 1} {problem.field} {problem.offset()} {problem.fault.reason.name}"
    })
  })

  expect file.records.count() == 40
  expect found == [
    "4 PREMIUM 35 bad_low_digit",
    "9 POLICY-TYPE 8 unknown_type",
    "14 START-DATE 39 not_digit",
    "18 PAID 109 bad_packed_sign",
    "23 LAST-NAME 12 not_text",
    "31 CLAIM-COUNT 83 bad_count",
    "40 BALANCE 50 cut_off",
  ]
}

test "a record that's cut anywhere is invalid, at the first missing byte" {
  kept = each(1..128)
  file = sample.with_bytes(sample.bytes[..128 + kept])
  expect file.invalid == [1]
  expect file.rows(1).filter_map(row => row.problem?.offset()) == [kept]
}

type Offset = Int where 0 <= it < 128

test "damage stays in its record, and every byte stays in just one row" (
  damage: List<(Offset, u8)>,
) {
  var contents = copy sample.bytes[..3 * 128]
  for (offset, byte) in damage { contents[128 + offset] = byte }
  file = sample.with_bytes(contents)
  expect file.records.count() == 3 and file.invalid.all(index => index == 1)

  rows = file.rows(1)
  var covered = 0
  for at, row in rows {
    if rows.get(at + 1) is some(next) and next.depth > row.depth { continue }
    expect row.span.start == covered
    covered = row.span.end()
  }

  expect covered == 128
}
