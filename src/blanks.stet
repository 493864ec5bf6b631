// An object is blank if it's shown with no members, or with only blank objects. Some pages leave
// such an object out, or send [] or null for it, though the viewer touched nothing. Restoring and
// merging both refuse that if it would lose an omitted field.
import json { Tree }
import ./definitions/blank_objects
import ./hidden_values { holds_hidden_at }
import ./rules { Cursor }

// A list's item is never blank if it could have omitted fields, since it has a tag.
fn is_blank(shown: Tree) -> Bool {
  claim result == blank_objects.is_blank(shown)

  :object(fields) = shown else return false
  for member in fields.values {
    if not is_blank(member) { return false }
  }

  true
}

// Every blank object has an empty one in it, or is one. Most copies have none, and aren't searched.
pub fn has_empty_object(shown: Tree) -> Bool {
  claim result == blank_objects.has_empty_object(shown)

  match shown {
    :null | :bool(_) | :number(_) | :text(_) => {}
    :list(list) => for item in list {
      if has_empty_object(item) { return true }
    }
    :object(fields) => {
      if fields.values.is_empty() { return true }
      for member in fields.values {
        if has_empty_object(member) { return true }
      }
    }
  }

  false
}

// Whether `value` was shown as a blank object, hides something, and didn't come back as an object.
// A secret would have been shown, so whatever is hidden in a blank object is omitted.
pub fn is_lost(shown: Tree, value: Tree, returned: read Tree?, cursor: Cursor) -> Bool {
  returned is not some(:object(_)) and is_blank(shown) and holds_hidden_at(value, [], cursor)
}
