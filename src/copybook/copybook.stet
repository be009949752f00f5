// Turns a COBOL copybook into a layout.
import ../layout { Item, Repeat, Shape }
import ./entries
import ./nesting { Area, Node }
import ./tokens

pub fn parse(source: Str) -> Item {
  root = element(nesting.nest(entries.parse(tokens.split(source))))
  if root.shape is :group([only]) { only } else { root }
}

fn area_item(area: Area) -> Item {
  if area.nodes.get(1) is some(second) { fail second.entry.mistake("has no rule that selects it") }
  node_item(area.nodes[0])
}

fn node_item(node: Node) -> Item {
  occurs = node.entry.occurs else return element(node)
  repeat = Repeat { element: Box.of(element(node)), max: occurs.max }
  Item { name: node.entry.name, size: node.size * occurs.max, shape: :repeat(repeat) }
}

// One occurrence of a node.
fn element(node: Node) -> Item {
  shape: Shape = match node.body {
    :field(_) if node.entry.name == entries.filler => :filler
    :field(field) => :field(field)
    :group(areas) => :group(areas.map(area_item))
  }

  Item { name: node.entry.name, size: node.size, shape }
}
