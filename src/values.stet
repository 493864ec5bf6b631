// Picks out parts of JSON values, and compares them.
import json { Tree }
import ./patterns { Step }
import ./refusals { Refused, refused }

// Returns one spelling for a value. Browsers and databases reorder members and respell numbers, so
// neither of those makes a different value.
pub fn normal_form(value: Tree) -> Text fails Refused {
  // A Tree's JSON is always valid, so only its size can be at fault.
  json.normalize(value.json()) catch _ { fail refused(:too_large, :top) }
}

// Returns `value` with only the parts that `pattern` leads to, or none if it leads to nothing. An
// item that has no such part becomes a null, so that the others keep their positions.
pub fn select(value: Tree, pattern: [Step]) -> Tree? {
  rest_in_items = patterns.inside_items(pattern) else return value
  match value {
    :null | :bool(_) | :number(_) | :text(_) => none
    :list(items) => {
      var parts = List<Tree>(), is_found = false
      for item in items {
        part = select(item, rest_in_items)
        if part is not none { is_found = true }
        parts.push(take part else :null)
      }

      if is_found { :list(parts) } else { none }
    }
    :object(fields) => {
      var parts = List<(Str, Tree)>()
      for index, name in fields.names {
        rest = patterns.inside_member(pattern, name) else continue
        if select(fields.values[index], rest) is some(part) { parts.push((name, part)) }
      }

      if parts.is_empty() { none } else { json.from_members(parts) }
    }
  }
}

// Whether `pattern` leads to the same values in both, in the same places.
pub fn agree_at(before: read Tree?, after: read Tree?, pattern: [Step]) -> Bool fails Refused {
  match (select_if_there(before, pattern), select_if_there(after, pattern)) {
    (some(was), some(now)) => was == now or normal_form(was) == normal_form(now)
    (none, none) => true
    else => false
  }
}

fn select_if_there(value: read Tree?, pattern: [Step]) -> Tree? { select(try value, pattern) }

// Returns the names of the members in which two objects don't agree at `pattern`.
pub fn changed_members(before: Tree, after: Tree, pattern: [Step]) -> List<Text> fails Refused {
  var changed = List<Text>()
  for name in names_of(before) {
    rest = patterns.inside_member(pattern, name) else continue
    if not agree_at(before.get(name), after.get(name), rest) { changed.push(name) }
  }

  for name in names_of(after) {
    rest = patterns.inside_member(pattern, name) else continue
    if before.get(name) is none and not agree_at(none, after.get(name), rest) { changed.push(name) }
  }

  changed
}

fn names_of(value: Tree) -> [Text] {
  if value is :object(fields) { fields.names } else { [] }
}

pub fn items_of(value: Tree) -> [Tree] {
  if value is :list(list) { list } else { [] }
}
