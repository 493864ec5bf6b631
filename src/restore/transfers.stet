// Refuses an untagged item that seems to have been moved from another list. It counts as new where
// it is now, so its omitted fields would be lost. This reads only the two copies.
import json { Tree }
import ../definitions/item_keys { key_in }
import ../definitions/refusal_paths { points_into, shows_nothing_hidden }
import ../definitions/retagged_copies { has_every_tag }
import ../definitions/scopes { Scope }
import ../keying
import ../locations { Location }
import ../redact/hiding { OutgoingCopy }
import ../refusals { Refused, refused }
import ../rules { Cursor, Rule, RuleIndex }
import ./retagging

// `edited` has to have each tag that a key stands in for, and none from another list. An item that
// was removed from the untagged one's own list counts too, but `follow` has refused that already.
pub fn refuse_any(edited: Tree, sent: OutgoingCopy, rules: [Rule]) fails Refused {
  claim if succeeds { has_none(edited, sent, rules) }
  claim if fails refusal { is_grounded(refusal, edited, sent, rules) }
  claim if fails refusal { shows_nothing_hidden(refusal, edited, rules, sent.tag_name) }

  cursor = Cursor.at_top(rules)
  if not retagging.is_tag_missing(edited, cursor, sent.tag_name) {
    proof tagged_copy_has_none(edited, sent, rules)
    return
  }

  returned = entries_in(edited, cursor, sent.tag_name)
  removed_keys = keys_removed(entries_in(sent.tree, cursor, sent.tag_name), returned)
  for entry in returned {
    if entry.tag is none and entry.key is some(key) and removed_keys.has(key) {
      prove entry.is_transfer(edited, sent, rules)
      proof entries_are_within(entry, edited, cursor.scope, :top, sent.tag_name)
      fail refused(:untagged_item, entry.location)
    }
  }
}

// Returns the keys of the items that didn't come back, and could have omitted fields.
fn keys_removed(sent: [Entry], returned: [Entry]) -> Set<Key> {
  claim every key: Key {
    result.has(key) == any entry in sent {
      entry.key == key and entry.may_omit and every kept in returned { kept.tag != entry.tag }
    }
  }

  kept_tags = Set.of(returned.map(entry => entry.tag))
  var keys = Set<Key>()
  for entry in sent {
    if entry.may_omit and not kept_tags.has(entry.tag) and entry.key is some(key) { keys.add(key) }
  }

  keys
}

// An item's visible key, and the rule that names it.
data Key { rule: RuleIndex, value: Text }

// An object in a list, with its tag as JSON. `may_omit` goes by the rules, so it doesn't tell what
// the item holds.
data Entry { tag: Text?, key: Key?, may_omit: Bool, location: Location }

// Returns an entry for each object in a list that a key rule reaches, at any depth.
fn entries_in(value: Tree, cursor: Cursor, tag_name: Str) -> List<Entry> {
  claim every entry: Entry {
    result.has(entry) == entry.is_in(value, cursor.scope, :top, tag_name)
  }

  var found = List<Entry>()
  collect_entries(value, cursor, :top, tag_name, edit found)
  found
}

fn collect_entries(
  value: Tree,
  cursor: Cursor,
  location: Location,
  tag_name: Str,
  edit found: List<Entry>,
) {
  claim every entry: Entry {
    found.has(entry)
      == ((old found).has(entry) or entry.is_in(value, cursor.scope, location, tag_name))
  }

  if not cursor.may_reach(:key) { return }
  match value {
    :null | :bool(_) | :number(_) | :text(_) => {}
    :list(items) => {
      inside = cursor.items()
      for index, item in items {
        at = location.item(index)
        if item is :object(_) { found.push(entry_of(item, inside, at, tag_name)) }
        collect_entries(item, inside, at, tag_name, edit found)
      }
    }
    :object(fields) => for index, name in fields.names {
      member = fields.values[index]
      if name == tag_name or member is not :list(_) | :object(_) { continue }
      collect_entries(member, cursor.member(name), location.member(name), tag_name, edit found)
    }
  }
}

fn entry_of(item: Tree, cursor: Cursor, location: Location, tag_name: Str) -> Entry {
  claim every entry: Entry {
    entry.describes(item, cursor.scope, location, tag_name) == (entry == result)
  }

  tag = item.get(tag_name).map(value => value.json())
  Entry { tag, key: key_of(item, cursor), may_omit: cursor.may_reach(:omitted), location }
}

fn key_of(item: Tree, cursor: Cursor) -> Key? {
  value = try keying.key_of(item, try keying.shown_key_name(cursor))
  Key { rule: try cursor.key_rule(), value }
}

pub spec fn has_none(edited: Tree, sent: OutgoingCopy, rules: [Rule]) -> Bool {
  every entry: Entry { not entry.is_transfer(edited, sent, rules) }
}

pub spec fn is_grounded(refusal: Refused, edited: Tree, sent: OutgoingCopy, rules: [Rule]) -> Bool {
  any entry: Entry {
    entry.is_transfer(edited, sent, rules) and refusal == refused(:untagged_item, entry.location)
  }
}

// Whether it came back with no tag, and with the key of one that could have omitted fields, and
// whose tag came back nowhere.
spec fn Entry.is_transfer(self, edited: Tree, sent: OutgoingCopy, rules: [Rule]) -> Bool {
  top = Scope.at_top(rules)
  @is_in(edited, top, :top, sent.tag_name)
    and @tag is none
    and @key is not none
    and any removed: Entry {
      removed.is_in(sent.tree, top, :top, sent.tag_name)
        and removed.key == @key
        and removed.may_omit
        and every kept: Entry {
          not kept.is_in(edited, top, :top, sent.tag_name) or kept.tag != removed.tag
        }
    }
}

spec fn Entry.is_in(self, value: Tree, scope: Scope, location: Location, tag_name: Str) -> Bool {
  scope.may_reach(:key) and match value {
    :null | :bool(_) | :number(_) | :text(_) => false
    :list(items) => any index, item in items {
      item is :object(_) and @describes(item, scope.items(), location.item(index), tag_name)
        or @is_in(item, scope.items(), location.item(index), tag_name)
    }
    :object(fields) => any index, name in fields.names {
      name != tag_name
        and @is_in(fields.values[index], scope.member(name), location.member(name), tag_name)
    }
  }
}

spec fn Entry.describes(self, item: Tree, scope: Scope, location: Location, tag_name: Str) -> Bool {
  has_tag = if item.member_named(tag_name) is some(tag) { @tag == tag.json() } else { @tag is none }
  has_key = if scope.key_rule() is some(rule)
      and scope.key_name() is some(name)
      and not scope.member(name).has(:secret)
      and key_in(item, name) is some(value) {
    @key is some(key) and key.rule == rule and key.value == value
  } else {
    @key is none
  }

  has_tag and has_key and @may_omit == scope.may_reach(:omitted) and @location == location
}

pub proof fn tagged_copy_has_none(edited: Tree, sent: OutgoingCopy, rules: [Rule]) {
  require has_every_tag(edited, Scope.at_top(rules), sent.tag_name)
  claim has_none(edited, sent, rules)

  prove every entry: Entry { not entry.is_transfer(edited, sent, rules) } by {
    keyed_entries_have_tags(entry, edited, Scope.at_top(rules), :top, sent.tag_name)
  }
}

proof fn keyed_entries_have_tags(
  entry: Entry,
  value: Tree,
  scope: Scope,
  location: Location,
  tag_name: Str,
) {
  require has_every_tag(value, scope, tag_name), entry.tag is none, entry.key is not none
  claim not entry.is_in(value, scope, location, tag_name)
}

proof fn entries_are_within(
  entry: Entry,
  value: Tree,
  scope: Scope,
  location: Location,
  tag_name: Str,
) {
  claim if entry.is_in(value, scope, location, tag_name) {
    points_into(value, location, entry.location, scope.rules, tag_name)
  }
}
