// Checks that the rules on an area's overlays leave nothing to guess.
import ../layout { Code, Reference }
import ../mistake { Mistake }
import ./entries { Condition }
import ./nesting { Area, Node }
import ./references

// `always` is the area's overlay that's marked *@ALWAYS.
pub fn check_only_rule(area: Area, always: Node) {
  if area.nodes.sum(node => node.entry.rules.size) > 1 {
    fail always.entry.mistake("is marked *@ALWAYS, so these bytes can't have another rule")
  }
}

pub fn conditions(node: Node) -> List<Condition> {
  node.entry.rules.filter_map(rule => if rule is :when(condition) { condition } else { none })
}

// The one field that all of the area's rules test.
pub fn type_field(area: Area, visible: [Reference]) -> Reference {
  all = area.nodes.flat_map(conditions)
  first = all.first() else fail area.nodes[1].entry.mistake(
    "is an overlay, so it needs *@WHEN FIELD = VALUE or *@ALWAYS on the line above it"
  )

  field = references.find(visible, first.field, first.line)
  var seen = List<Code>()
  for condition in all {
    line = condition.line
    other = references.find(visible, condition.field, line)
    if Reference { ..other, name: field.name } != field {
      fail Mistake { line, message: "these overlays are already selected by {field.name}" }
    }

    for code in condition.codes {
      if not can_hold(field, code) {
        fail Mistake { line, message: "{other.name} can never be {written(code)}" }
      }

      if seen.has(code) {
        fail Mistake { line, message: "{written(code)} already selects an overlay" }
      }

      seen.push(code)
    }
  }

  field
}

fn can_hold(field: Reference, code: Code) -> Bool {
  match code {
    :text(text) => field.picture is :text(length) and text.char_count() <= length
    :number(_) => field.picture.is_whole_number()
  }
}

fn written(code: Code) -> Text {
  match code {
    :text(text) => "'{text}'"
    :number(number) => "{number}"
  }
}
