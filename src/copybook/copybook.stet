// Turns a COBOL copybook into a layout.
import ../layout { Choice, Item, Overlay, Reference, Repeat, Shape }
import ./entries
import ./nesting { Area, Node }
import ./references { Place }
import ./rules
import ./tokens

pub fn parse(source: Str) -> Item {
  node = nesting.nest(entries.parse(tokens.split(source)))
  root = element(node, Place {}, references.fixed_fields(node, Place {}))
  if root.shape is :group([only]) { only } else { root }
}

// Here and below, `visible` has the fields that are sure to be there when this part is read.
fn area_item(area: Area, place: Place, visible: List<Reference>) -> Item {
  if area.only_node() is some(node) { return node_item(node, place, visible) }

  // The area takes the name of its first entry, unless that's one of the readings.
  base = area.nodes[0].entry
  name = if base.rules.is_empty() { base.name } else { "(overlay)" }
  shape: Shape = if area.fixed_node() is some(node) {
    rules.check_only_rule(area, node)
    :group(padded(overlay_item(node, place, visible), area.size))
  } else {
    :choice(choice_of(area, place, visible))
  }

  Item { name, size: area.size, shape }
}

fn padded(item: Item, size: Size) -> List<Item> {
  if item.size == size { return [item] }
  [item, Item { name: "(unused)", size: size - item.size, shape: :filler }]
}

fn choice_of(area: Area, place: Place, visible: List<Reference>) -> Choice {
  // The type field may be inside the overlays, as when each kind of record has its own 01.
  inside = area.nodes.flat_map(node => references.unrepeated_fields(node, place))
  type_field = rules.type_field(area, visible + inside)
  overlays = area.nodes.filter(node => not node.entry.rules.is_empty()).map(node => {
    codes = rules.conditions(node).flat_map(condition => condition.codes)
    Overlay { codes, item: overlay_item(node, place, visible) }
  })

  Choice { type_field, overlays }
}

fn overlay_item(node: Node, place: Place, visible: List<Reference>) -> Item {
  node_item(node, place, visible + references.unrepeated_fields(node, place))
}

fn node_item(node: Node, place: Place, visible: List<Reference>) -> Item {
  occurs = node.entry.occurs else return element(node, place, visible)
  inner = Place { repeats: place.repeats + 1 }
  item = element(node, inner, visible + references.fixed_fields(node, inner))
  counter = occurs.depending_on.map(name => references.find(visible, name, node.entry.line))
  if counter is some(field) and not field.picture.is_whole_number() {
    fail node.entry.mistake("depends on {field.name}, which isn't a whole number")
  }

  repeat = Repeat { element: Box.of(item), min: occurs.min, max: occurs.max, counter }
  Item { name: node.entry.name, size: node.size * occurs.max, shape: :repeat(repeat) }
}

// One occurrence of a node.
fn element(node: Node, place: Place, visible: List<Reference>) -> Item {
  shape: Shape = match node.body {
    :field(_) if node.is_filler() => :filler
    :field(field) => :field(field)
    :group(areas) => {
      var items = List<Item>(), next = place
      for area in areas {
        items.push(area_item(area, next, visible))
        next.offset += area.size
      }

      :group(items)
    }
  }

  Item { name: node.entry.name, size: node.size, shape }
}
