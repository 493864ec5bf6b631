// Finds the hidden values whose places others have taken. A binding counts those as changed even if
// they're equal, or a refusal would tell the viewer whether they are.
import json { Tree }
import ../definitions/kept_values { is_displaced, is_displaced_in }
import ../patterns { Step }
import ../values

// Whether `pattern` leads to something that the viewer wasn't shown, within an item or a secret
// whose place another has taken.
fn displaces_hidden(
  original: Tree,
  sent: Tree,
  edited: Tree,
  pattern: [Step],
  tag_name: Str,
) -> Bool {
  claim result == is_displaced(original, sent, edited, pattern, tag_name)

  if has_lost_mark(sent, edited, tag_name) { return not values.agree_at(original, sent, pattern) }

  rest_in_items = patterns.inside_items(pattern) else return false
  for index, item in values.items_of(original) {
    shown = values.items_of(sent).get(index) else continue
    now = values.items_of(edited).get(index) else continue
    if displaces_hidden(item, shown, now, rest_in_items, tag_name) { return true }
  }

  not displaced_members(original, sent, edited, pattern, tag_name).is_empty()
}

// Returns the names of the members within which `pattern` leads to such a value.
pub fn displaced_members(
  original: Tree,
  sent: Tree,
  edited: Tree,
  pattern: [Step],
  tag_name: Str,
) -> List<Text> {
  claim every name: Text {
    result.has(name) == is_displaced_in(original, sent, edited, pattern, tag_name, name)
  }

  var displaced = List<Text>()
  for name in values.names_of(original) {
    if patterns.inside_member(pattern, name) is some(rest)
        and original.get(name) is some(was)
        and sent.get(name) is some(shown)
        and edited.get(name) is some(now)
        and displaces_hidden(was, shown, now, rest, tag_name) {
      displaced.push(name)
    }
  }

  displaced
}

// Visible text passes for a placeholder here, but then it agrees with the original.
fn has_lost_mark(sent: Tree, edited: Tree, tag_name: Str) -> Bool {
  if sent is :text(_) { return edited != sent }
  sent.get(tag_name) is some(tag) and edited.get(tag_name) != tag
}
