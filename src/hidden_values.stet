// Finds the values in a record that the rules hide.
import json { Tree }
import ./definitions/scopes { has_hidden }
import ./patterns { Step }
import ./rules { Cursor }
import ./values

pub fn is_hidden(value: Tree, cursor: Cursor) -> Bool {
  cursor.has(:omitted) or cursor.has(:secret) and value is not :null
}

// Whether `pattern` leads to a value that's hidden, holds a hidden one or is a part of one.
pub fn holds_hidden_at(value: Tree, pattern: [Step], cursor: Cursor) -> Bool {
  claim if pattern.is_empty() { result == has_hidden(value, cursor.scope) }

  if is_hidden(value, cursor) { return values.has_any_at(value, pattern) }
  match value {
    :null | :bool(_) | :number(_) | :text(_) => {}
    :list(items) => {
      inside = cursor.items()
      for item in items {
        if holds_hidden_at(item, patterns.within_items(pattern), inside) { return true }
      }
    }
    :object(fields) => for index, name in fields.names {
      rest = patterns.within_member(pattern, name) else continue
      if holds_hidden_at(fields.values[index], rest, cursor.member(name)) { return true }
    }
  }

  false
}
