// What it means for an untagged item to have been moved from another list.
import json { Tree }
import ../locations { Location }
import ../restore/transfers { Entry }
import ./item_keys { key_in }
import ./scopes { Scope }
import ./sent_places { SentPlace }

pub spec fn moves_no_untagged_item(edited: Tree, place: SentPlace) -> Bool {
  every entry: Entry { not is_moved(entry, edited, place) }
}

pub spec fn moves_untagged_item(edited: Tree, place: SentPlace, at: Location) -> Bool {
  any entry: Entry { is_moved(entry, edited, place) and entry.location == at }
}

// Whether an item came back with no tag, and with the key of one that could have omitted fields,
// and whose tag came back nowhere.
pub spec fn is_moved(entry: Entry, edited: Tree, place: SentPlace) -> Bool {
  SentPlace { scope, location, tag_name, .. } = place
  sent = place.sent else return false
  is_entry_in(entry, edited, scope, location, tag_name)
    and entry.tag is none
    and entry.key is not none
    and any removed: Entry {
      is_entry_in(removed, sent, scope, location, tag_name)
        and removed.key == entry.key
        and removed.may_omit
        and every kept: Entry {
          not is_entry_in(kept, edited, scope, location, tag_name) or kept.tag != removed.tag
        }
    }
}

// Whether the entry is that of an object in a list that a key rule reaches, at any depth.
pub spec fn is_entry_in(
  entry: Entry,
  value: Tree,
  scope: Scope,
  location: Location,
  tag_name: Str,
) -> Bool {
  scope.may_reach(:key) and match value {
    :null | :bool(_) | :number(_) | :text(_) => false
    :list(items) => any index, item in items {
      item is :object(_) and is_entry_of(entry, item, scope.items(), location.item(index), tag_name)
        or is_entry_in(entry, item, scope.items(), location.item(index), tag_name)
    }
    :object(fields) => any index, name in fields.names {
      name != tag_name
        and is_entry_in(
          entry,
          fields.values[index],
          scope.member(name),
          location.member(name),
          tag_name,
        )
    }
  }
}

pub spec fn is_entry_of(
  entry: Entry,
  item: Tree,
  scope: Scope,
  location: Location,
  tag_name: Str,
) -> Bool {
  has_tag = if item.member_named(tag_name) is some(tag) {
    entry.tag == tag.json()
  } else {
    entry.tag is none
  }

  has_key = if scope.key_rule() is some(rule)
      and scope.key_name() is some(name)
      and not scope.member(name).has(:secret)
      and key_in(item, name) is some(value) {
    entry.key is some(key) and key.rule == rule and key.value == value
  } else {
    entry.key is none
  }

  has_tag and has_key and entry.may_omit == scope.may_reach(:omitted) and entry.location == location
}
