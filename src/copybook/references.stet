// Finds the field that another entry names.
import ../layout { Reference }
import ../mistake { Mistake }
import ./nesting { Node }

// Where a node starts, in the terms of a Reference.
pub data Place { repeats: Size = 0, offset: Size = 0 }

// The fields that one occurrence of this node has exactly once. That leaves out those in a repeat
// below it, or in an overlay that isn't always read.
pub fn fixed_fields(node: Node, place: Place) -> List<Reference> {
  match node.body {
    :field(field) => {
      name = node.entry.name
      [Reference { name, picture: field.picture, repeats: place.repeats, offset: place.offset }]
    }
    :group(areas) => {
      var fields = List<Reference>(), next = place
      for area in areas {
        if area.fixed_node() is some(child) { fields.append(unrepeated_fields(child, next)) }
        next.offset += area.size
      }

      fields
    }
  }
}

pub fn unrepeated_fields(node: Node, place: Place) -> List<Reference> {
  if node.entry.occurs is none { fixed_fields(node, place) } else { [] }
}

pub fn find(visible: [Reference], name: Str, line: Size) -> Reference {
  named = visible.filter(field => field.name == name)
  first = named.first()
    else fail Mistake { line, message: "{name} isn't a field, or is in another repeat or overlay" }

  if named.any(field => field != first) {
    fail Mistake { line, message: "more than one field is named {name}" }
  }

  first
}
