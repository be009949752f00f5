// Facts about reading.stet's definitions that take induction.
part of reading

// Once an occurrence begins past the end of the record, it and those after it add no lines.
pub proof fn nothing_is_past_the_end(
  repeat: Repeat,
  index: Int,
  count: Int,
  start: Int,
  origins: [Int],
  source: Source,
) {
  require 0 <= index <= count
  claim if start + index * repeat.element.size > source.record.size {
    start + count * repeat.element.size > source.record.size
      and repeat_lines(repeat, count, start, origins, source)
        == repeat_lines(repeat, index, start, origins, source)
  }

  if index < count {
    nothing_is_past_the_end(repeat, index, count - 1, start, origins, source)
  }
}

pub spec fn is_flagged(found: [Line]) -> Bool { found.any(line => line.offender is not none) }

spec fn is_cut_off(found: [Line], source: Source) -> Bool {
  found.any(line => line.is_cut_off and line.offender == source.record.size)
}

// An item that the record ends in has a line that's cut off there.
pub proof fn short_is_cut_off(item: Item, start: Int, origins: [Int], source: Source) {
  require start >= 0, origins.all(origin => origin >= 0)
  claim if start <= source.record.size < start + item.size {
    is_cut_off(lines(item, start, origins, source), source)
  }

  match item.shape {
    :field(_) | :filler => {}
    :group(items) => short_group_is_cut_off(items, items.size, start, origins, source)
    :repeat(repeat) => {
      prove every count in 0..=repeat.max {
        if start <= source.record.size < start + count * repeat.element.size {
          is_cut_off(repeat_lines(repeat, count, start, origins, source), source)
        }
      } by {
        short_repeat_is_cut_off(repeat, count, start, origins, source)
      }
    }
    :choice(choice) => if choice.select(source.key(choice.type_field, origins)) is some(index) {
      short_is_cut_off(choice.overlays[index].item, start, origins, source)
    }
  }
}

proof fn short_group_is_cut_off(
  items: [Item],
  count: Int,
  start: Int,
  origins: [Int],
  source: Source,
) {
  require start >= 0, origins.all(origin => origin >= 0), 0 <= count <= items.size
  claim if start <= source.record.size < start + items[..count].sum(item => item.size) {
    is_cut_off(group_lines(items, count, start, origins, source), source)
  }

  if count > 0 {
    short_group_is_cut_off(items, count - 1, start, origins, source)
    short_is_cut_off(
      items[count - 1],
      start + items[..count - 1].sum(item => item.size),
      origins,
      source,
    )
  }
}

proof fn short_repeat_is_cut_off(
  repeat: Repeat,
  count: Int,
  start: Int,
  origins: [Int],
  source: Source,
) {
  require start >= 0, origins.all(origin => origin >= 0), count >= 0
  claim if start <= source.record.size < start + count * repeat.element.size {
    is_cut_off(repeat_lines(repeat, count, start, origins, source), source)
  }

  if count > 0 {
    spec origin = start + (count - 1) * repeat.element.size
    short_repeat_is_cut_off(repeat, count - 1, start, origins, source)
    short_is_cut_off(repeat.element.value, origin, origins + [origin], source)
  }
}
