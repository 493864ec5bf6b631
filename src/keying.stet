// Matches the items of two versions of a list, by their keys.
import json { Tree }
import ./definitions/item_keys { have_keys, key_in, key_owner, origins_by_key, sole_owner }
import ./definitions/rosters { Roster }
import ./rules { Cursor, KeyRule }
import ./values

// Returns the key in one spelling, or none unless the item has one that's text or a number. In an
// outline, a hidden key is neither.
pub fn key_of(item: Tree, key_name: Str) -> Text? {
  key = try item.get(key_name)
  if key is :text(_) | :number(_) { values.normal_form(key) } else { none }
}

// `origins` has the earlier position of each stored item, or none if it's new. `added` has the keys
// of those new ones.
pub data Matching { key_name: Str, origins: List<Int?>, added: Set<Text> }

// Returns none unless every item of both outlines has a key, which no other in its list has.
pub fn match_items(earlier: [Tree], stored: [Tree], key_name: Str) -> Matching? {
  from key_name
  claim (result is not none) == (have_keys(earlier, key_name) and have_keys(stored, key_name))
  claim if result is some(matching) {
    matching.origins == origins_by_key(earlier, stored, key_name)
  }

  earlier_positions = try positions_by_key(earlier, key_name)
  stored_keys = (try positions_by_key(stored, key_name)).keys()
  Matching {
    key_name,
    origins: stored_keys.map(key => earlier_positions.get(key)),
    added: Set.of(stored_keys.filter(key => not earlier_positions.has(key))),
  }
}

fn positions_by_key(items: [Tree], key_name: Str) -> Map<Text, Int>? {
  claim (result is not none) == have_keys(items, key_name)
  claim if result is some(positions) {
    positions.keys().map(key => some(key)) == items.map(item => key_in(item, key_name))
      and every key: Text {
        positions.get(key) == items.find_where(item => key_in(item, key_name) == key)
      }
  }

  var positions = Map<Text, Int>()
  for position, item in items {
    if positions.put(try key_of(item, key_name), position) is not none { return none }
  }

  positions
}

// Returns the index in `sent` of the only item with each untagged item's key, or else none.
// `cursor` is the items'.
pub fn match_untagged(edited: [Tree], sent: [Tree], cursor: Cursor, tag_name: Str) -> List<Int?> {
  spec roster = Roster { sent, scope: cursor.scope, tag_name }

  claim result == edited.map(item => key_owner(item, roster))

  key_name = shown_key_rule(cursor)?.name else return List.filled(edited.size, none)
  owners = owners_of_keys(sent, key_name)
  edited.map(item => {
    if item.get(tag_name) is none { try owners.get(try key_of(item, key_name)) } else { none }
  })
}

// A secret key was sent as a placeholder, which is no key, since it may have been pasted.
pub fn shown_key_rule(cursor: Cursor) -> KeyRule? {
  key = try cursor.key_rule()
  if cursor.member(key.name).has(:secret) { none } else { key }
}

// A key that several items have has no owner.
fn owners_of_keys(items: [Tree], key_name: Str) -> Map<Text, Int?> {
  claim every key: Text {
    (result.get(key) else none) == sole_owner(items, key_name, key)
  }

  var owners = Map<Text, Int?>()
  for position, item in items {
    invariant every seen: Text {
      count = items[..position].count(other => key_in(other, key_name) == seen)
      match owners.get(seen) {
        none => count == 0
        some(none) => count > 1
        some(owner) =>
          count == 1 and owner == items.find_where(other => key_in(other, key_name) == seen)
      }
    }

    key = key_of(item, key_name) else continue
    owners[key] = if owners.has(key) { none } else { position }
  }

  owners
}
