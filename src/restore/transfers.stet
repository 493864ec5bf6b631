// Refuses an untagged item that seems to have been moved from another list. It counts as new where
// it is now, so its omitted fields would be lost. This reads only the two copies.
import json { Tree }
import ../definitions/moved_items {
  is_entry_in, is_entry_of, is_moved, moves_no_untagged_item, moves_untagged_item,
}
import ../definitions/sent_places { SentPlace }
import ../keying
import ../lemmas/about_faults
import ../locations { Location }
import ../redact/hiding { OutgoingCopy }
import ../refusals { Refused, refused }
import ../rules { Cursor, Rule, RuleIndex }
import ../values { is_scalar }
import ./retagging

// `edited` has to have each tag that a key stands in for, and none from another list. An item that
// was removed from the untagged one's own list counts too, but `follow` has refused that already.
pub fn refuse_any(edited: Tree, sent: OutgoingCopy, rules: [Rule]) fails Refused {
  spec place = SentPlace.at_top(sent, rules)

  claim if succeeds { moves_no_untagged_item(edited, place) }
  claim if fails refusal {
    refusal.reason == :untagged_item and any at: Location {
      refusal.path == at.pointer() and moves_untagged_item(edited, place, at)
    }
  }

  cursor = Cursor.at_top(rules)
  if not retagging.is_tag_missing(edited, cursor, sent.tag_name) {
    proof about_faults.tagged_copy_moves_no_item(edited, place)
    return
  }

  returned = entries_in(edited, cursor, sent.tag_name)
  shown = entries_in(sent.tree, cursor, sent.tag_name)
  removed_keys = keys_removed(shown, returned)
  proof about_faults.moved_items_were_removed(edited, place, shown, returned)
  for entry in returned {
    if entry.tag is none and entry.key is some(key) and removed_keys.has(key) {
      prove is_moved(entry, edited, place)
      fail refused(:untagged_item, entry.location)
    }
  }
}

// Returns the keys of the items that didn't come back, and could have omitted fields.
fn keys_removed(sent: [Entry], returned: [Entry]) -> Set<Key> {
  claim every key: Key {
    result.has(key) == any entry in sent {
      entry.key == key and entry.may_omit and every kept in returned { kept.tag != entry.tag }
    }
  }

  kept_tags = Set.of(returned.map(entry => entry.tag))
  var keys = Set<Key>()
  for entry in sent {
    if entry.may_omit and not kept_tags.has(entry.tag) and entry.key is some(key) { keys.add(key) }
  }

  keys
}

// An item's visible key, and the rule that names it.
pub data Key { rule: RuleIndex, value: Text }

// An object in a list, with its tag as JSON. `may_omit` goes by the rules, so it doesn't tell what
// the item holds.
pub data Entry { tag: Text?, key: Key?, may_omit: Bool, location: Location }

// Returns an entry for each object in a list that a key rule reaches, at any depth.
fn entries_in(value: Tree, cursor: Cursor, tag_name: Str) -> List<Entry> {
  claim every entry: Entry {
    result.has(entry) == is_entry_in(entry, value, cursor.scope, :top, tag_name)
  }

  var found = List<Entry>()
  collect_entries(value, cursor, :top, tag_name, edit found)
  found
}

fn collect_entries(
  value: Tree,
  cursor: Cursor,
  location: Location,
  tag_name: Str,
  edit found: List<Entry>,
) {
  claim every entry: Entry {
    found.has(entry)
      == ((old found).has(entry) or is_entry_in(entry, value, cursor.scope, location, tag_name))
  }

  if not cursor.may_reach(:key) { return }
  match value {
    :null | :bool(_) | :number(_) | :text(_) => {}
    :list(items) => {
      inside = cursor.items()
      for index, item in items {
        at = location.item(index)
        if item is :object(_) { found.push(entry_of(item, inside, at, tag_name)) }
        collect_entries(item, inside, at, tag_name, edit found)
      }
    }
    :object(fields) => for index, name in fields.names {
      member = fields.values[index]
      if name == tag_name or is_scalar(member) { continue }
      collect_entries(member, cursor.member(name), location.member(name), tag_name, edit found)
    }
  }
}

fn entry_of(item: Tree, cursor: Cursor, location: Location, tag_name: Str) -> Entry {
  claim every entry: Entry {
    is_entry_of(entry, item, cursor.scope, location, tag_name) == (entry == result)
  }

  tag = item.get(tag_name).map(value => value.json())
  Entry { tag, key: key_of(item, cursor), may_omit: cursor.may_reach(:omitted), location }
}

fn key_of(item: Tree, cursor: Cursor) -> Key? {
  rule = try keying.shown_key_rule(cursor)
  Key { rule: rule.index, value: try keying.key_of(item, rule.name) }
}
