// Finds the text in a record that could be a placeholder or a tag, or what's left of one.
import json { Tree }
import ./definitions/trees { mentions }
import ./marks { has_known_digits, resembles_mark }

// The digits of each placeholder and tag in one copy.
pub type Digits = Set<List<u8>>

pub fn is_lookalike(text: Str, digits: Digits) -> Bool {
  resembles_mark(text) or has_known_digits(text, digits)
}

pub fn lookalikes_in(value: Tree, digits: Digits = Set()) -> Set<Text> {
  var found = Set<Text>()
  collect_lookalikes(value, digits, edit found)
  found
}

fn collect_lookalikes(value: Tree, digits: Digits, edit found: Set<Text>) {
  claim every text: Text {
    found.has(text)
      == ((old found).has(text) or mentions(value, text) and is_lookalike(text, digits))
  }

  match value {
    :null | :bool(_) | :number(_) => {}
    :text(text) => if is_lookalike(text, digits) { found.add(text) }
    :list(items) => for item in items { collect_lookalikes(item, digits, edit found) }
    :object(fields) => for index, name in fields.names {
      if is_lookalike(name, digits) { found.add(name) }
      collect_lookalikes(fields.values[index], digits, edit found)
    }
  }
}
