// Gives an item that came back with no tag the tag of the one that was sent with its key. It reads
// only the two copies, so it can't depend on a hidden value.
import json { Fields, Tree }
import ../definitions/retagged_copies { Identity, has_every_tag, is_retagged }
import ../items
import ../keying
import ../lemmas/about_tags
import ../redact/hiding { OutgoingCopy }
import ../rules { Cursor, Rule }
import ../values { is_scalar, item_at }
import ./places { Place }

// If no tag is missing from a list that has a key rule, the edit is borrowed, which saves a copy.
pub type Retagged = as_it_came(read Tree) | with_tags(Tree)

pub fn Retagged.tree(self) -> read Tree {
  match self {
    :as_it_came(edited) => edited
    :with_tags(tagged) => tagged
  }
}

pub fn retag(edited: Tree, sent: OutgoingCopy, rules: [Rule]) -> Retagged {
  spec identity = Identity.at_top(sent, rules)

  from edited
  claim (result is :as_it_came(_)) == has_every_tag(edited, identity.scope, sent.tag_name)
  claim if result is :as_it_came(_) { result.tree() == edited }
  claim is_retagged(result.tree(), edited, identity) by {
    if result is :as_it_came(_) { about_tags.tagged_copy_needs_no_key(edited, identity) }
  }

  top = Place.at_top(sent, rules)
  if not is_tag_missing(edited, top.cursor, sent.tag_name) { return :as_it_came(edited) }
  :with_tags(retag_value(edited, top, none))
}

pub fn is_tag_missing(value: Tree, cursor: Cursor, tag_name: Str) -> Bool {
  claim result == not has_every_tag(value, cursor.scope, tag_name)

  if not cursor.may_reach(:key) {
    proof about_tags.no_tag_is_needed_beyond_keys(value, cursor.scope, tag_name)
    return false
  }

  match value {
    :null | :bool(_) | :number(_) | :text(_) => {}
    :list(list) => {
      inside = cursor.items()
      has_key_rule = inside.key_rule() is not none
      for item in list {
        if has_key_rule and item is :object(_) and item.get(tag_name) is none { return true }
        if is_tag_missing(item, inside, tag_name) { return true }
      }
    }
    :object(fields) => for index, name in fields.names {
      if is_tag_missing(fields.values[index], cursor.member(name), tag_name) { return true }
    }
  }

  false
}

// Only an item that's known by its key has a `lost_tag`.
fn retag_value(edited: Tree, place: Place, lost_tag: read Tree?) -> Tree {
  proved require lost_tag is none or edited.member_named(place.tag_name) is none
  claim is_retagged(result, edited, identity_at(place, lost_tag))

  if lost_tag is none and not place.cursor.may_reach(:key) {
    proof about_tags.no_tag_is_needed_beyond_keys(edited, place.cursor.scope, place.tag_name)
    proof about_tags.tagged_copy_needs_no_key(edited, identity_at(place, none))
    return edited
  }

  match edited {
    :null | :bool(_) | :number(_) | :text(_) => edited
    :list(list) => retag_items(list, place)
    :object(fields) => retag_members(fields, place, lost_tag)
  }
}

fn retag_items(edited: List<Tree>, place: Place) -> Tree {
  spec identity = identity_at(place, none)

  claim is_retagged(result, :list(edited), identity)

  sent = place.sent_items()
  inside = place.cursor.items()

  // A list that's itself an item is known only by the marks in it, which may have been moved there.
  // So it may have been taken for another, whose keys are those of other items.
  by_key: List<Int?> = if place.cursor.is_item {
    List.filled(edited.size, none)
  } else {
    keying.match_untagged(edited, sent, inside, place.tag_name)
  }

  by_marks = items.match_marked(edited, sent, inside, place.tag_name)
  var tagged = List<Tree>(), followed = Set<Int?>()
  for index, item in edited {
    invariant tagged.size == index
    invariant every found: Int? {
      followed.has(found) == any other in edited[..index] { identity.origin_of(other) == found }
    }

    invariant every done in 0..index {
      is_retagged(tagged[done], edited[done], identity.of_item(edited[done], edited[..done]))
    }

    // A second copy of an item gets its tag, and so is refused. It isn't followed any further, or
    // many small copies of one large item would each cost as much as that item.
    origin = by_key[index] else by_marks[index]
    is_first = followed.add(origin)
    lost_tag = item_at(place.sent, by_key[index])?.get(place.tag_name)
    tagged.push(
      if is_scalar(item) {
        item
      } else {
        retag_value(item, place.item(index, if is_first { origin } else { none }), lost_tag)
      }
    )
  }

  :list(tagged)
}

fn retag_members(edited: Box<Fields>, place: Place, lost_tag: read Tree?) -> Tree {
  spec identity = identity_at(place, lost_tag)

  proved require lost_tag is none or not edited.names.has(place.tag_name)
  claim is_retagged(result, :object(edited), identity)

  var members = List<(Str, Tree)>()
  for index, name in edited.names {
    invariant members.map(entry => entry.0) == edited.names[..index]
    invariant every done in 0..index {
      is_retagged(members[done].1, edited.values[done], identity.of_member(edited.names[done]))
    }

    value = edited.values[index]
    tagged = if is_scalar(value) {
      copy value
    } else {
      retag_value(value, place.member(name), none)
    }

    members.push((name, tagged))
  }

  if lost_tag is some(tag) { members.push((place.tag_name, tag)) }

  json.from_members(members)
}

spec fn identity_at(place: Place, lost_tag: Tree?) -> Identity {
  Identity { sent: place.sent, lost_tag, scope: place.cursor.scope, tag_name: place.tag_name }
}
