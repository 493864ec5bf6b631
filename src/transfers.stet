// Refuses an untagged item that seems to have been moved from another list. It counts as new where
// it is now, so its omitted fields would be lost. This reads only the two copies.
import json { Tree }
import ./hiding { OutgoingCopy }
import ./keying
import ./locations { Location }
import ./refusals { Refused, refused }
import ./retagging
import ./rules { Cursor, Rule, RuleIndex }

// `edited` has to have each tag that a key stands in for, and none from another list. An item that
// was removed from the untagged one's own list counts too, but `follow` has refused that already.
pub fn refuse_any(edited: Tree, sent: OutgoingCopy, rules: [Rule]) fails Refused {
  cursor = Cursor.at_top(rules)
  if not cursor.may_reach(:omitted) or not retagging.is_tag_missing(edited, cursor, sent.tag_name) {
    return
  }

  returned = entries_in(edited, cursor, sent.tag_name)
  kept_tags = Set.of(returned.map(entry => entry.tag))
  var removed_keys = Set<Key>()
  for entry in entries_in(sent.tree, cursor, sent.tag_name) {
    if entry.may_omit and not kept_tags.has(entry.tag) and entry.key is some(key) {
      removed_keys.add(key)
    }
  }

  for entry in returned {
    if entry.tag is none and entry.key is some(key) and removed_keys.has(key) {
      fail refused(:untagged_item, entry.location)
    }
  }
}

// An item's visible key, and the rule that names it.
data Key { rule: RuleIndex, value: Text }

// An object in a list. `may_omit` goes by the rules, so it doesn't tell what the item holds.
data Entry { tag: Text?, key: Key?, may_omit: Bool, location: Location }

// Returns an entry for each object in a list that a key rule reaches, at any depth.
fn entries_in(value: Tree, cursor: Cursor, tag_name: Str) -> List<Entry> {
  var found = List<Entry>()
  collect_entries(value, cursor, :top, tag_name, edit found)
  found
}

fn collect_entries(
  value: Tree,
  cursor: Cursor,
  location: Location,
  tag_name: Str,
  edit found: List<Entry>,
) {
  if not cursor.may_reach(:key) { return }
  match value {
    :null | :bool(_) | :number(_) | :text(_) => {}
    :list(items) => {
      inside = cursor.items()
      for index, item in items {
        at = location.item(index)
        if item is :object(_) { found.push(entry_of(item, inside, at, tag_name)) }
        collect_entries(item, inside, at, tag_name, edit found)
      }
    }
    :object(fields) => for index, name in fields.names {
      member = fields.values[index]
      if name == tag_name or member is not :list(_) | :object(_) { continue }
      collect_entries(member, cursor.member(name), location.member(name), tag_name, edit found)
    }
  }
}

fn entry_of(item: Tree, cursor: Cursor, location: Location, tag_name: Str) -> Entry {
  tag: Text? = if item.get(tag_name) is some(:text(text)) { text } else { none }
  Entry { tag, key: key_of(item, cursor), may_omit: cursor.may_reach(:omitted), location }
}

fn key_of(item: Tree, cursor: Cursor) -> Key? {
  value = try keying.key_of(item, try keying.shown_key_name(cursor))
  Key { rule: try cursor.key_rule(), value }
}
