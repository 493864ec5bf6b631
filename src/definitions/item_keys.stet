// What an item's key is, and which item has it. All that these share with the code is
// `normal_form`.
import json { Tree }
import ../values
import ./rosters { Roster }

pub spec fn key_in(item: Tree, key_name: Str) -> Text? {
  key = try item.member_named(key_name)
  if key is :text(_) | :number(_) { values.normal_form(key) } else { none }
}

pub spec fn have_keys(items: [Tree], key_name: Str) -> Bool {
  every index, item in items {
    key_in(item, key_name) is not none
      and every other in 0..index { key_in(items[other], key_name) != key_in(item, key_name) }
  }
}

pub spec fn origins_by_key(earlier: [Tree], stored: [Tree], key_name: Str) -> [Int?] {
  stored.map(item => earlier.find_where(other => key_in(other, key_name) == key_in(item, key_name)))
}

// Where the item stood that was sent with an untagged item's key, if that key isn't a secret.
pub spec fn key_owner(item: Tree, roster: Roster) -> Int? {
  name = try roster.scope.key_name()
  if roster.scope.member(name).has(:secret) { return none }
  if item.member_named(roster.tag_name) is not none { return none }
  sole_owner(roster.sent, name, try key_in(item, name))
}

pub spec fn sole_owner(items: [Tree], key_name: Str, key: Str) -> Int? {
  if items.count(item => key_in(item, key_name) == key) != 1 { return none }
  items.find_where(item => key_in(item, key_name) == key)
}
