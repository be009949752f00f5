import ./amount { Amount, Sign }

fn number(sign: Sign, digits: Str, places: Size = 0) -> Value {
  :number(Amount { sign, digits, places })
}

test "a text type is compared exactly, apart from trailing spaces" {
  expect Code.text("A").matches(:text(each("A", "A  ")))
  expect not Code.text("A").matches(:text(each("AB", "A B", " A", "a", "", "A\u{a0}")))
  expect not Code.text("AB").matches(:text(each("A", "A ", "BA")))
}

test "only spaces are the blank type" {
  expect Code.text("").matches(:text("  "))
  expect not Code.text("").matches(each(Value.text("A"), Value.low_values, Value.high_values))
}

test "a numeric type is compared by its value" {
  expect Code.number(7).matches(number(each(Sign.unsigned, Sign.plus), "{"0".repeat(30)}7"))
  expect Code.number(0).matches(number(:minus, "00"))
  expect not Code.number(7).matches(
    each(
      number(:minus, "7"),
      number(:plus, "70"),
      number(:plus, "70", places: 1),
      number(:plus, "18446744073709551623"),  // This is 7 in its low 64 bits.
      Value.text("7"),
    )
  )
}

test "an item can't be larger or smaller than its parts" {
  letter = Item { name: "A", size: 1, shape: :field(Field { picture: :text(1), notation: "X" }) }
  shape = each(
    Shape.field(Field { picture: :text(2), notation: "XX" }),
    Shape.group([letter, letter]),
    Shape.repeat(Repeat { element: Box.of(letter), min: 0, max: 2, counter: none }),
  )
  expect shape.fits(2) and not shape.fits(1) and not shape.fits(3)
}

test "an overlay may be smaller than its room, but not larger" {
  overlays = List.filled_by(2, at => {
    Overlay { codes: [], item: Item { name: "FILLER", size: at + 1, shape: :filler } }
  })

  type_field = Reference { name: "K", picture: :text(1), repeats: 0, offset: 0 }
  shape = Shape.choice(Choice { type_field, overlays })
  expect shape.fits(2) and shape.fits(3) and not shape.fits(1)
}
