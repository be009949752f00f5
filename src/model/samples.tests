// Writes a record for a generated layout, and notes the outline that it should have on the way. An
// offset is just the number of bytes written so far, and a key's value is found by its name.
import random { Rng }
import ../fault { Fault, Reason }
import ./fields { Form, Stored, pick }
import ./layouts { Entry, Occurs, Reading }

// `needs` has an item for each line: the bytes that it can't be read without, if there are any.
pub data Sample { bytes: List<u8>, lines: List<Line>, needs: List<Need?> }
pub data Need { field: Text, start: Size, end: Size }

// What one row of the outline should say.
pub data Line {
  label: Text,
  depth: Size,
  start: Size,
  size: Size,
  shown: Text? = none,
  blame: Blame? = none,
}

// The field that's at fault, its raw bytes, and the record offset of the offending one.
pub data Blame { field: Text, raw: List<u8>, offset: Size, reason: Reason }

// `damage` is the chance that each field is spoiled.
pub fn any_sample(edit rng: Rng, layout: Entry, damage: F64) -> Sample {
  var writer = Writer { rng: random.new(rng.next()), damage }
  writer.choose_keys(layout)
  writer.write(layout, 0)
  Sample {
    bytes: writer.bytes,
    lines: writer.drafts.map(draft => writer.finished(draft)),
    needs: writer.drafts.map(draft => writer.need_of(draft)),
  }
}

// The same record in a file that ends after `size` of its bytes.
pub fn Sample.cut_to(self, size: Size) -> Sample {
  var short = Sample { bytes: @bytes[..size], lines: [], needs: [] }
  var unread_depth: Size? = none  // Nothing is read below a line that's cut off.
  for at, line in @lines {
    if line.start > size or (unread_depth is some(depth) and line.depth > depth) { continue }
    unread_depth = none
    short.needs.push(@needs[at])
    if @needs[at] is some(need) and need.end > size {
      raw = @bytes[min(need.start, size)..size]
      blame = Blame { field: need.field, raw, offset: size, reason: :cut_off }
      short.lines.push(Line { ..line, shown: none, blame })
      unread_depth = line.depth
    } else {
      short.lines.push(line)

      // The file ends in an overlay or a repeat that wasn't read.
      if line.blame is not none and size < line.start + line.size {
        raw = @bytes[line.start..size]
        blame = Blame { field: line.label, raw, offset: size, reason: :cut_off }
        short.lines.push(Line { ..line, depth: line.depth + 1, shown: none, blame })
        short.needs.push(Need { field: line.label, start: line.start, end: line.start + line.size })
      }
    }
  }

  short
}

// The occurrences of the field that a line needs, which are those whose bytes hold it.
pub fn Sample.subscripts(self, at: Size) -> Text {
  start = @needs[at]?.start else panic("that line shows no field")
  numbers = @lines[..at + 1]
    .filter(outer => outer.start <= start < outer.start + outer.size)
    .filter(outer => not outer.label.starts_with("("))
    .filter_map(outer => outer.label.cut('(').1.map(rest => copy rest.trim_suffix(")")))
  if numbers.is_empty() { "" } else { "({numbers.join(",")})" }
}

// One occurrence of a key. Its value is chosen first, since it may come after what it controls.
data Key { name: Text, stored: Stored, code: Text, start: Size? = none }

// `key` is the one that controls the line, and `reason` is set if its value wasn't one of use.
data Draft { line: Line, key: Size? = none, reason: Reason? = none, need: Need? = none }

data Writer {
  rng: Rng,
  damage: F64,
  bytes: List<u8> = [],
  drafts: List<Draft> = [],
  keys: List<Key> = [],
  latest: Map<Text, Size> = Map(),  // each name's place in `keys`
}

fn Writer.choose_keys(edit self, entry: Entry) {
  match entry.body {
    :field(_) | :filler(_) => {}
    :key(form) => {
      (code, sound) = @key_value(form)
      stored = @perhaps_damaged(form, sound)
      @latest[entry.name] = @keys.size
      @keys.push(Key {
        name: entry.name,
        stored,
        code: if stored.fault is none { code } else { "?" },
      })
    }
    :group(entries) => for inner in entries { @choose_keys(inner) }
    :overlays(readings) => for reading in readings { @choose_keys(reading.entry) }
  }
}

// Returns the value as a rule would write it, and as it's stored.
fn Writer.key_value(edit self, form: Form) -> (Text, Stored) {
  is_odd = @rng.chance(@damage)
  match form {
    :text(size) => {
      text = if is_odd { "BA" } else { pick(edit @rng, layouts.text_codes) }
      ("'{text}'", fields.store_text(text, size))
    }
    :number(number) => {
      odd = if number.is_signed { -1 } else { 4 }
      value = if is_odd { odd } else { pick(edit @rng, layouts.number_codes) }
      digits = value.abs().zero_pad(number.whole)
      ("{value}", fields.store_number(edit @rng, number, digits, value < 0))
    }
  }
}

fn Writer.perhaps_damaged(edit self, form: Form, sound: Stored) -> Stored {
  if @rng.chance(@damage) { fields.damaged(edit @rng, form, sound) } else { sound }
}

fn Writer.write(edit self, entry: Entry, depth: Size) {
  line = Line { label: entry.name, depth, start: @bytes.size, size: entry.size() }
  if entry.occurs is some(occurs) { @repeat(entry, occurs, line) } else { @element(entry, line) }
}

fn Writer.element(edit self, entry: Entry, line: Line) {
  match entry.body {
    :field(form) => {
      sound = fields.any_value(edit @rng, form)
      @field(entry.name, @perhaps_damaged(form, sound), line)
    }
    :key(_) => {
      key = @latest[entry.name]
      @keys[key].start = line.start
      @field(entry.name, @keys[key].stored, line)
    }
    :filler(_) => @noise(entry.name, line)
    :group(entries) => {
      @drafts.push(Draft { line })
      for inner in entries { @write(inner, line.depth + 1) }
    }
    :overlays(readings) => @overlays(readings, line)
  }
}

fn Writer.field(edit self, name: Str, stored: Stored, line: Line) {
  blame = stored.fault.map(found => blame_for(name, stored, line.start, found))
  need = Need { field: name, start: line.start, end: line.start + line.size }
  @drafts.push(Draft { line: Line { ..line, shown: stored.shown, blame }, need })
  @bytes.extend(stored.bytes)
}

fn blame_for(field: Str, stored: Stored, start: Size, found: Fault) -> Blame {
  Blame { field, raw: stored.bytes, offset: start + found.at, reason: found.reason }
}

fn Writer.noise(edit self, name: Str, line: Line) {
  need = Need { field: name, start: line.start, end: line.start + line.size }
  @drafts.push(Draft { line, need })
  @bytes.append(@rng.bytes(line.size))
}

fn Writer.fill_rest(edit self, parent: Line) {
  size = parent.start + parent.size - @bytes.size
  if size > 0 {
    @noise("(unused)", Line {
      label: "(unused)",
      depth: parent.depth + 1,
      start: @bytes.size,
      size,
    })
  }
}

fn Writer.repeat(edit self, entry: Entry, occurs: Occurs, line: Line) {
  key = occurs.counter.map(name => @latest[name])
  count = if key is some(at) { @keys[at].code.to_int() else -1 } else { occurs.max }
  is_bad = not occurs.min <= count <= occurs.max
  @drafts.push(Draft { line, key, reason: if is_bad { :bad_count } else { none } })

  heading_end = @drafts.size
  for index in 0..count.clamp(0, occurs.max) {
    @choose_keys(entry)
    label = "{entry.name}({index + 1})"
    @element(entry, Line {
      label,
      depth: line.depth + 1,
      start: @bytes.size,
      size: entry.element_size(),
    })
  }

  @fill_rest(line)
  if is_bad { @drafts.truncate(heading_end) }
}

fn Writer.overlays(edit self, readings: [Reading], line: Line) {
  var key: Size? = none, chosen: Size? = none
  for at, reading in readings {
    if reading.rule is :always { chosen = at }
    if reading.rule is :when(name, codes) {
      key = @latest[name]
      if codes.has(@keys[@latest[name]].code) { chosen = at }
    }
  }

  shown = if key is some(at) { @keys[at].stored.shown } else { none }
  reason: Reason? = if chosen is none { :unknown_type } else { none }
  @drafts.push(Draft { line: Line { ..line, shown }, key, reason })

  // Under an unknown type, the bytes still suit one of the overlays, to tempt a guess.
  heading_end = @drafts.size
  @write(readings[chosen else @rng.below(readings.size)].entry, line.depth + 1)
  @fill_rest(line)
  if chosen is none { @drafts.truncate(heading_end) }
}

fn Writer.key_start(self, key: Size) -> Size {
  @keys[key].start else panic("a key in reach is written")
}

fn Writer.finished(self, draft: Draft) -> Line {
  (some(at), some(reason)) = (draft.key, draft.reason) else return draft.line
  found = @keys[at].stored.fault else Fault { at: 0, reason }
  Line { ..draft.line, blame: blame_for(@keys[at].name, @keys[at].stored, @key_start(at), found) }
}

fn Writer.need_of(self, draft: Draft) -> Need? {
  at = draft.key else return draft.need
  start = @key_start(at)
  Need { field: @keys[at].name, start, end: start + @keys[at].stored.bytes.size }
}
