// Reads the search that the operator types, and checks it against the layout.
import unicode
import ../amount
import ../copybook/entries
import ../copybook/tokens
import ../layout { Item }
import ../picture { Picture }
import ./criterion { Check, Criterion, Relation, Wording }

// Why a search wasn't put in force.
pub data Refusal { message: Text }

// A word is known by its place, so a field may be named AND, HAS or INVALID.
pub fn parse(text: Str, root: Item) -> List<Criterion> {
  claim if succeeds { not result.is_empty() }

  names = names_in(root)
  var reader = Reader { rest: text.trim() }, criteria = List<Criterion>()
  loop {
    field = find_field(names, reader.field_name())
    check = reader.check(field)
    if not names.any(
      each => each.name == field and each.picture is some(held) and check.suits(held)
    ) {
      fail Refusal { message: mismatch(field, check) }
    }

    criteria.push(Criterion { field, check })
    if reader.rest.is_empty() { return criteria }
    if not reader.eat("AND") { fail reader.expected("AND") }
  }
}

fn mismatch(field: Str, check: Check) -> Text {
  if check is :number(_, _) {
    return "{field} is text, so it needs =, <> or HAS, and quotes."
  }

  "{field} is a number, so it can be compared only with a number, without quotes."
}

// A group has no picture.
data Named { name: Text, picture: Picture? = none }

// Every name that an open record can show.
fn names_in(item: Item) -> List<Named> {
  match item.shape {
    :field(field) => [Named { name: item.name, picture: field.picture }]
    :filler => []
    :group(items) => items.flat_map(names_in) + [Named { name: item.name }]
    :repeat(repeat) => names_in(repeat.element.value)
    :choice(choice) => {
      type_field = Named { name: choice.type_field.name, picture: choice.type_field.picture }
      inner = choice.overlays.flat_map(overlay => names_in(overlay.item))
      inner + [type_field, Named { name: item.name }]
    }
  }
}

// Returns the name as the layout has it, where only the letters a to z were made capitals.
fn find_field(names: [Named], typed: Str) -> Text {
  name = typed.upper_ascii()
  if name == entries.filler {
    fail Refusal { message: "FILLER isn't read, so it can't be tested." }
  }

  found = names.first_where(each => each.name == name)
    else names.first_where(each => unicode.lower(each.name) == unicode.lower(name))
    else fail Refusal { message: "No field that's read is named {name}." }

  if names.all(each => each.name != found.name or each.picture is none) {
    fail Refusal { message: "{name} is a group, so name one of its fields." }
  }

  found.name
}

const quotes = ascii_set("'\"")
const symbols = ascii_set("<=>")
const word_end = ascii_set_where(byte => byte.is_space() or byte is '\'' | '"' | '<' | '=' | '>')

// `rest` never begins with a space.
data Reader { rest: Str }

fn Reader.word(self) -> Str { @rest[..@rest.find_in(word_end) else @rest.size] }
fn Reader.skip(edit self, size: Size) { @rest = @rest[size..].trim_start() }

fn Reader.expected(self, wanted: Str) -> Refusal {
  place = if @rest.is_empty() { "at the end" } else { "in place of {@rest}" }
  Refusal { message: "Expected {wanted} {place}." }
}

fn Reader.eat(edit self, keyword: Str) -> Bool {
  if not @word().equals_no_case_ascii(keyword) { return false }
  @skip(keyword.size)
  true
}

fn Reader.field_name(edit self) -> Text {
  name = copy @word()
  if name.is_empty() { fail @expected("a field's name") }
  @skip(name.size)
  name
}

fn Reader.check(edit self, field: Str) -> Check {
  if @eat("INVALID") { return :invalid }
  if @eat("HAS") {
    return :has(@literal() else fail @expected("text in quotes"))
  }

  symbol = @rest[..@rest.skip(0, symbols)]
  relation = Relation.all.first_where(each => each.symbol == symbol)
    else fail @expected("=, <>, <, <=, >, >=, HAS or INVALID after {field},")
  @skip(relation.symbol.size)

  if amount.parse(@word()) is some(number) {
    @skip(@word().size)
    return :number(relation, number)
  }

  wording = @wording() else fail @expected("a number, text in quotes, LOW-VALUES or HIGH-VALUES")
  match relation {
    :equal => :equals(wording)
    :unequal => :differs(wording)
    else => fail Refusal { message: "{relation.symbol} is for numbers only." }
  }
}

fn Reader.wording(edit self) -> Wording? {
  if @eat("LOW-VALUES") { return :low_values }
  if @eat("HIGH-VALUES") { return :high_values }
  :text(try @literal())
}

fn Reader.literal(edit self) -> Text? {
  if not quotes.has(try @rest.get(0)) { return none }
  (text, after) = tokens.cut_literal(@rest) else fail Refusal { message: "A quote isn't closed." }
  @rest = after.trim_start()
  text
}
