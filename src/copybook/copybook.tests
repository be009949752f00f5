import random
import ../fixtures { file_of, refusal }
import ../model/fields
import ../model/layouts

// The two rules are on lines 2 and 4.
fn with_rules(first: Str, second: Str) -> Text {
  above = "05 K PIC X. 05 N PIC 9. 05 T OCCURS 2. 10 INNER PIC X. 05 TWIN PIC X. 05 TWIN PIC X."
  refusal("{above}\n{first}\n05 A PIC X.\n{second}\n05 B REDEFINES A PIC 9.")
}

test "overlays that nothing selects are refused" {
  expect with_rules("", "").starts_with("5: B is an overlay, so it needs *@WHEN")
  expect refusal("01 A PIC X.\n01 B PIC X.").starts_with("2: B is an overlay")
}

test "rules that could select two overlays are refused" {
  first = "*@WHEN K = 'A'"
  expect with_rules(first, "*@WHEN K = 'B'") == "accepted"
  expect with_rules(first, "*@WHEN K = 'A '") == "4: 'A' already selects an overlay"
  expect with_rules(first, "*@WHEN N = 1") == "4: these overlays are already selected by K"
  expect with_rules(first, "*@ALWAYS").starts_with("5: B is marked *@ALWAYS")
}

test "a rule has to name just one field" {
  expect with_rules("*@WHEN TWIN = 'A'", "") == "2: more than one field is named TWIN"
  name = each("NOTHING", "INNER", "T")
  expect with_rules("*@WHEN {name} = 'A'", "").starts_with("2: {name} isn't a field")
}

test "a rule can't name two fields, even if one of them is redefined" {
  source = """
    01 R.
       05 HDR.
          10 KIND PIC X.
       05 ITEM.
    *@ALWAYS
          10 KIND PIC X.
          10 KIND-N REDEFINES KIND PIC 9.
          10 B PIC X(2).
    *@WHEN KIND = '1'
          10 NOTE REDEFINES B PIC X(2).
    *@WHEN KIND = '2'
          10 PAID REDEFINES B PIC S999 COMP-3.
    """

  expect refusal(source) == "9: more than one field is named KIND"
}

// Where each type and each count is read from, or else why the layout is refused.
fn keys_or_refusal(source: Str) -> Text {
  root = parse(source) catch e { return "{e.line}: {e.message}" }
  "{keys_in(root)}"
}

fn keys_in(item: Item) -> List<Reference> {
  match item.shape {
    :field(_) | :filler => []
    :group(items) => items.flat_map(keys_in)
    :repeat(repeat) =>
      [copy repeat.counter].filter_map(each => each) + keys_in(repeat.element.value)
    :choice(choice) =>
      [copy choice.type_field] + choice.overlays.flat_map(each => keys_in(each.item))
  }
}

test "a field that's always read is as much in reach under *@ALWAYS" (seed: u64) {
  var rng = random.new(seed)
  original = layouts.any_layout(edit rng).copybook()
  keys = keys_in(parse(original))
  if keys.is_empty() { return }

  for at, line in original.lines() {
    // This is any entry that isn't an overlay. Half the time it takes a type's or a count's name.
    [level, word, ..] = line.words().list() else continue
    own = word.trim_suffix(".")
    is_overlay = line.contains("REDEFINES")
      or original.contains("REDEFINES {own} ")
      or original.contains("REDEFINES {own}.")
      or (at > 0 and original.lines()[at - 1].starts_with("*@"))
    if level == "1" or not own.starts_with("N") or line.starts_with("*@") or is_overlay { continue }

    name = if rng.chance(0.5) { copy own } else { fields.pick(edit rng, keys).name }
    var lines = original.lines().map(each => copy each)
    entry = line.replace(" {own}", " {name}")
    lines[at] = "\n{entry}"
    expected = keys_or_refusal(lines.join("\n"))
    lines[at] = "*@ALWAYS\n{entry}"
    expect keys_or_refusal(lines.join("\n")) == expected
  }
}

test "each kind of record may have a type field of the same name" {
  source = """
    *@WHEN KIND = 'H'
    01 HDR.
       05 KIND PIC X.
       05 H PIC X(2).
    *@WHEN KIND = 'D'
    01 DET.
       05 KIND PIC X.
       05 D PIC S999 COMP-3.
    """

  file = file_of(source, [0xc8, 0xc1, 0xc1, 0xc4, 0x40, 0x40])
  expect file.invalid == [1]
  expect file.rows(1).filter_map(row => row.problem) is [problem]
    and problem.field == "D"
    and problem.fault.reason is :bad_packed_sign
}

test "a type has to suit its field" {
  (field, code) = each(("K", "'AB'"), ("K", "1"), ("N", "'1'"))
  expect with_rules("*@WHEN {field} = {code}", "") == "2: {field} can never be {code}"
}

test "nothing that's read may move with a varying repeat" {
  varying = "10 A PIC X OCCURS 0 TO 3 DEPENDING ON N."
  expect refusal("05 N PIC 9. 05 G. {varying} 05 FILLER PIC X.") == "accepted"
  expect refusal("05 N PIC 9. 05 G. {varying}\n05 Z PIC X.").starts_with("2: Z follows a DEPENDING")
  expect refusal("05 N PIC 9. 05 G. 10 B PIC X. {varying}\n05 Z PIC X.").starts_with("2: Z follows")
  expect refusal("05 N PIC 9. 05 G OCCURS 2. {varying}").starts_with("1: G repeats")
  expect refusal("05 N PIC X. 05 G. {varying}") == "1: A depends on N, which isn't a whole number"
}

test "a separate sign can't push a field past the largest size" {
  expect refusal("01 A PIC S9({Size.largest()}) LEADING SEPARATE.").ends_with("isn't supported")
}

test "a generated layout is accepted, and has the size of its fields" (seed: u64) {
  var rng = random.new(seed)
  layout = layouts.any_layout(edit rng)
  expect parse(layout.copybook()).size == layout.size()
}

test "a field in one overlay can't control anything in another, or after them" {
  first =
    "05 K PIC 9.\n*@WHEN K = 1\n05 A. 10 N PIC 9.\n*@WHEN K = 2\n05 B REDEFINES A. 10 C PIC X."
  level = each(10, 5)
  expect refusal("{first}\n{level} D PIC X OCCURS 0 TO 2 DEPENDING ON N.")
    == "6: N isn't a field, or is in another repeat or overlay"
}
