// Makes up layouts, and writes each as a copybook.
import random { Rng }
import ./fields { Form, Number, Storage, pick }

pub data Entry { name: Text, body: Body, occurs: Occurs? = none }
pub data Occurs { min: Size, max: Size, counter: Text? }

pub type Body =
  | field(Form)
  | key(Form)  // a field that a rule or a DEPENDING ON may name
  | filler(Size)
  | group(List<Entry>)
  | overlays(List<Reading>)

pub data Reading { entry: Entry, rule: Rule }
pub type Rule = unused | always | when(key: Text, codes: List<Text>)

// What keys usually hold. Some of the types begin with others.
pub const text_codes: List<Text> = ["A", "AB", "B", " A", ""]
pub const number_codes: List<Int> = [0, 1, 2, 3]

const max_depth = 5

pub fn any_layout(edit rng: Rng, name_prefix: Str = "N") -> Entry {
  var maker = Maker { rng: random.new(rng.next()), name_prefix }
  if rng.chance(0.15) { maker.overlays([], 1) } else { maker.group([], [], 1, may_vary: true) }
}

// Each method takes the keys that are in reach, wherever they come in the record.
data Maker { rng: Rng, name_prefix: Text, names: Size = 0 }

fn Maker.named(edit self, take body: Body) -> Entry {
  @names += 1
  Entry { name: "{@name_prefix}{@names}", body }
}

fn Maker.key(edit self) -> Entry {
  if @rng.chance(0.4) { return @named(:key(:text(@rng.between(2, 3)))) }
  storage = pick(edit @rng, Storage.all)
  is_signed = @rng.chance(0.5) and storage is not :blank_when_zero
  number = Number { storage, whole: @rng.between(1, 5), places: 0, is_signed }
  @named(:key(:number(number)))
}

fn Maker.entry(edit self, keys: [Entry], depth: Size) -> Entry {
  if @rng.chance(0.08) { return @filler() }
  if depth <= max_depth and @rng.chance(0.35) { return @overlays(keys, depth) }
  @field_or_group(keys, depth)
}

fn Maker.filler(edit self) -> Entry { Entry { name: "FILLER", body: :filler(@rng.between(1, 3)) } }

fn Maker.field_or_group(edit self, keys: [Entry], depth: Size) -> Entry {
  var entry = if depth < max_depth and @rng.chance(0.5) {
    @group([], keys, depth, may_vary: false)
  } else {
    @named(:field(fields.any_form(edit @rng)))
  }

  if @rng.chance(0.5) {
    entry.occurs = Occurs { min: 0, max: @rng.between(1, 3), counter: none }
  }

  entry
}

// The group begins with `first`, and may have a key of its own anywhere after that.
fn Maker.group(edit self, first: [Entry], outer: [Entry], depth: Size, may_vary: Bool) -> Entry {
  own: List<Entry> = if @rng.chance(0.75) { [@key()] } else { [] }
  keys = outer + own
  var entries = List<Entry>()
  for _ in 0..@rng.between(1, 2) { entries.push(@entry(keys, depth + 1)) }
  for key in own {
    holder = if @rng.chance(0.3) {
      @named(:group([@entry(keys, depth + 2), key]))
    } else {
      copy key
    }

    entries.insert(@rng.between(0, entries.size), holder)
  }

  counters = keys.filter(key => key.body is :key(:number(_)))
  if may_vary and not counters.is_empty() and @rng.chance(0.5) {
    counter = pick(edit @rng, counters).name
    occurs = Occurs { min: @rng.between(0, 1), max: @rng.between(2, 3), counter }
    entries.push(Entry { ..@field_or_group(keys, depth + 1), occurs })
    if @rng.chance(0.3) { entries.push(@filler()) }
  }

  @named(:group(first + entries))
}

fn Maker.overlays(edit self, keys: [Entry], depth: Size) -> Entry {
  // The type field may be inside the overlays, at the same place in each.
  is_inside = keys.is_empty() or @rng.chance(0.15)
  key = if is_inside { @key() } else { pick(edit @rng, keys + keys.last_items(1)) }
  first: List<Entry> = if not is_inside {
    []
  } else if @rng.chance(0.5) {
    [key]
  } else {
    [@filler(), key]
  }

  var readings = List<Reading>()
  for rule in @rules(key, @rng.between(1, 3)) {
    entry = if is_inside or (depth + 1 < max_depth and @rng.chance(0.4)) {
      @group(first, keys + first.last_items(1), depth + 1, may_vary: true)
    } else {
      @field_or_group(keys, depth + 1)
    }

    readings.push(Reading { entry, rule })
  }

  name = if readings[0].rule is :unused { readings[0].entry.name } else { "(overlay)" }
  Entry { name, body: :overlays(readings) }
}

// Most of the types select one of the readings, and some select none.
fn Maker.rules(edit self, key: Entry, count: Size) -> List<Rule> {
  if @rng.chance(0.1) {
    used = @rng.below(count)
    return List.filled_by(count, at => if at == used { Rule.always } else { Rule.unused })
  }

  var codes = if key.body is :key(:text(_)) {
    text_codes.map(code => "'{code}'")
  } else {
    number_codes.map(code => "{code}")
  }

  @rng.shuffle(edit codes)
  if @rng.chance(0.4) { _ = codes.pop() }
  var shares = List.filled(count, List<Text>())
  for code in codes { shares[@rng.below(count)].push(code) }
  shares.map(share => if share.is_empty() { Rule.unused } else { Rule.when(key.name, share) })
}

pub fn Entry.copybook(self, level: Size = 1, redefines: Str = "") -> Text {
  var text = "{level} {@name}{redefines}"
  if @occurs is some(occurs) {
    text.add(match occurs.counter {
      none => " OCCURS {occurs.max}"
      some(counter) => " OCCURS {occurs.min} TO {occurs.max} DEPENDING ON {counter}"
    })
  }

  match @body {
    :field(form) | :key(form) => "{text} {form.clauses()}.\n"
    :filler(size) => "{text} PIC X({size}).\n"
    :group(entries) => "{text}.\n" + entries.map(entry => entry.copybook(level + 1)).join("")
    :overlays(readings) => overlays_copybook(readings, level)
  }
}

fn overlays_copybook(readings: [Reading], level: Size) -> Text {
  var text = ""
  for at, reading in readings {
    match reading.rule {
      :unused => {}
      :always => text.add("*@ALWAYS\n")
      :when(key, codes) => {
        // The types may be on one line, or on one each.
        between = if at % 2 == 0 { " " } else { "\n*@WHEN {key} = " }
        text.add("*@WHEN {key} = {codes.join(between)}\n")
      }
    }

    redefines = if at == 0 or level == 1 { "" } else { " REDEFINES {readings[0].entry.name}" }
    text.add(reading.entry.copybook(level, redefines))
  }

  text
}

// The size of one occurrence.
pub fn Entry.element_size(self) -> Size {
  match @body {
    :field(form) | :key(form) => form.size()
    :filler(size) => size
    :group(entries) => entries.sum(entry => entry.size())
    :overlays(readings) =>
      readings.map(reading => reading.entry.size()).max() else panic("it has one")
  }
}

pub fn Entry.size(self) -> Size { @element_size() * (@occurs?.max else 1) }
