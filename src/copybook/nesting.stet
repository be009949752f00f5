// Nests entries by their level numbers, and works out the size of each.
import ../layout { Field }
import ../mistake { Mistake }
import ../records { Length }
import ../zoned { SignPlace }
import ./entries { Entry }
import ./pictures { Usage }

// `size` is that of one occurrence.
pub data Node { entry: Entry, size: Length, body: Body }
pub type Body = field(Field) | group(List<Area>)

// A stretch of the record, with the entry that defines it and then any that redefine it.
pub data Area { nodes: List<Node>, size: Length }

// Returns none if the area has overlays to choose from.
pub fn Area.only_node(self) -> read Node? {
  if @nodes is [node] and node.entry.rules.is_empty() { node } else { none }
}

// The node that every record is read by, which is the only one or else the overlay that's marked
// *@ALWAYS. Returns none if a type chooses how the area is read.
pub fn Area.fixed_node(self) -> read Node? {
  @only_node() else @nodes.first_where(node => node.entry.rules.has(:always))
}

// A group's USAGE and SIGN apply to each field in it that doesn't have its own.
data Defaults { usage: Usage = :display, sign: SignPlace = SignPlace {} }

// Returns a group that holds the whole copybook, since that needn't have just one 01.
pub fn nest(all: [Entry]) -> Node {
  first = all.first() else fail Mistake { line: 1, message: "the layout has no fields" }
  node_of(Entry { line: first.line, level: 0, name: "RECORD" }, all, Defaults {})
}

// `below` has all of the entry's descendants. Each has a higher level, so this ends by level 49.
fn node_of(entry: Entry, below: [Entry], outer: Defaults) -> Node {
  defaults = Defaults { usage: entry.usage else outer.usage, sign: entry.sign else outer.sign }
  if entry.picture is some(written) {
    if not below.is_empty() { fail entry.mistake("has both a picture and fields") }
    picture =
      pictures.parse(entry.line, written, defaults.usage, defaults.sign, entry.is_blank_when_zero)
    field = Field { picture, notation: written + defaults.usage.suffix }
    return Node { entry, size: picture.size(), body: :field(field) }
  }

  if below.is_empty() { fail entry.mistake("has neither a picture nor fields") }
  areas = areas_of(below, defaults)
  check_nothing_moves(entry, areas)
  var size: Size = 0
  for area in areas { size = checked_length(entry, size + area.size) }
  Node { entry, size, body: :group(areas) }
}

// Compilers differ on whether what follows a varying repeat moves with it, so that's refused.
fn check_nothing_moves(entry: Entry, areas: [Area]) {
  varying = areas.find_where(area => area.varies()) else return
  if entry.occurs is not none {
    fail entry.mistake("repeats, so it can't hold a DEPENDING ON")
  }

  for area in areas[varying + 1..] {
    if area.only_node() is some(node) and node.is_filler() { continue }
    fail area.nodes[0].entry.mistake("follows a DEPENDING ON, so its offset isn't certain")
  }
}

// An area with overlays keeps its size, whatever they hold.
fn Area.varies(self) -> Bool {
  node = @only_node() else return false
  node.entry.occurs?.depending_on is not none
    or (node.body is :group(areas) and areas.any(area => area.varies()))
}

pub fn Node.is_filler(self) -> Bool { @body is :field(_) and @entry.name == entries.filler }

fn areas_of(all: [Entry], defaults: Defaults) -> List<Area> {
  var areas = List<Area>(), rest = all
  while rest.first() is some(entry) {
    if entry.level == 1 and all[0].level != 1 {
      fail entry.mistake("follows fields that have no 01")
    }

    rest = rest[1..]
    end = rest.find_where(next => next.level <= entry.level) else rest.size
    add_node(edit areas, node_of(entry, rest[..end], defaults))
    rest = rest[end..]
  }

  areas
}

fn add_node(edit areas: List<Area>, node: Node) {
  entry = node.entry
  size = checked_length(entry, node.size.checked_mul(entry.occurs?.max else 1))
  if entry.redefines is some(name)
      and not (areas.last() is some(last) and last.nodes.any(other => other.entry.name == name)) {
    fail entry.mistake("redefines {name}, which doesn't come just before it")
  }

  // Each 01 after the first is another reading of the whole record.
  if entry.redefines is not none or (entry.level == 1 and not areas.is_empty()) {
    edit area = areas[areas.size - 1]
    area.nodes.push(node)
    area.size = max(area.size, size)
  } else {
    areas.push(Area { nodes: [node], size })
  }
}

fn checked_length(entry: Entry, size: Int?) -> Length {
  if size is some(bytes) and Length.of(bytes) is some(length) { return length }
  fail entry.mistake("is too large")
}
