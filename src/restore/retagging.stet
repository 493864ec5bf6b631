// Gives an item that came back with no tag the tag of the one that was sent with its key. It reads
// only the two copies, so it can't depend on a hidden value.
import json { Fields, Tree }
import ../definitions/retagged_copies { Identity, has_every_tag, is_retagged }
import ../items
import ../keying
import ../lemmas/about_tags
import ../redact/hiding { OutgoingCopy }
import ../rules { Cursor, Rule }
import ../values { item_at, items_of }

// Returns none if no tag is missing from a list that has a key rule, which saves making a copy.
pub fn retag(edited: Tree, sent: OutgoingCopy, rules: [Rule]) -> Tree? {
  spec identity = Identity.at_top(sent, rules)

  claim (result is none) == has_every_tag(edited, identity.scope, sent.tag_name)
  claim is_retagged(result else edited, edited, identity) by {
    if result is none { about_tags.tagged_copy_needs_no_key(edited, identity) }
  }

  cursor = Cursor.at_top(rules)
  if not is_tag_missing(edited, cursor, sent.tag_name) { return none }
  top = Place { sent: sent.tree, lost_tag: none, cursor, tag_name: sent.tag_name }
  top.retag(edited)
}

pub fn is_tag_missing(value: Tree, cursor: Cursor, tag_name: Str) -> Bool {
  claim result == not has_every_tag(value, cursor.scope, tag_name)

  if not cursor.may_reach(:key) {
    proof about_tags.no_tag_is_needed_beyond_keys(value, cursor.scope, tag_name)
    return false
  }

  match value {
    :null | :bool(_) | :number(_) | :text(_) => {}
    :list(list) => {
      inside = cursor.items()
      has_key_rule = inside.key_rule() is not none
      for item in list {
        if has_key_rule and item is :object(_) and item.get(tag_name) is none { return true }
        if is_tag_missing(item, inside, tag_name) { return true }
      }
    }
    :object(fields) => for index, name in fields.names {
      if is_tag_missing(fields.values[index], cursor.member(name), tag_name) { return true }
    }
  }

  false
}

// A place in the edited copy. `sent` is none within a value that the viewer added, and only an item
// that's known by its key has a `lost_tag`.
type Place { sent: read Tree?, lost_tag: read Tree?, cursor: Cursor, tag_name: Str }

fn Place.member(self, name: Str) -> Place {
  cursor = @cursor.member(name)
  Place { ..self, sent: @sent?.get(name), lost_tag: none, cursor }
}

fn Place.item(self, origin: Int?, key_owner: Int?) -> Place {
  lost_tag = item_at(@sent, key_owner)?.get(@tag_name)
  Place { ..self, sent: item_at(@sent, origin), lost_tag, cursor: @cursor.items() }
}

fn Place.retag(self, edited: Tree) -> Tree {
  proved require @lost_tag is none or edited.member_named(@tag_name) is none
  claim is_retagged(result, edited, @identity())

  match edited {
    :null | :bool(_) | :number(_) | :text(_) => edited
    :list(list) => @retag_items(list)
    :object(fields) => @retag_members(fields)
  }
}

fn Place.retag_items(self, edited: List<Tree>) -> Tree {
  claim is_retagged(result, :list(edited), @identity())

  sent = if @sent is some(list) { items_of(list) } else { [] }
  inside = @cursor.items()

  // A list that's itself an item is known only by the marks in it, which may have been moved there.
  // So it may have been taken for another, whose keys are those of other items.
  by_key: List<Int?> = if @cursor.is_item {
    List.filled(edited.size, none)
  } else {
    keying.match_untagged(edited, sent, inside, @tag_name)
  }

  by_marks = items.match_marked(edited, sent, inside, @tag_name)
  var tagged = List<Tree>(), followed = Set<Int?>()
  for index, item in edited {
    invariant tagged.size == index
    invariant every found: Int? {
      followed.has(found) == any other in edited[..index] { @identity().origin_of(other) == found }
    }

    invariant every done in 0..index {
      is_retagged(tagged[done], edited[done], @identity().of_item(edited[done], edited[..done]))
    }

    // A second copy of an item gets its tag, and so is refused. It isn't followed any further, or
    // many small copies of one large item would each cost as much as that item.
    origin = by_key[index] else by_marks[index]
    is_first = followed.add(origin)
    tagged.push(@item(if is_first { origin } else { none }, by_key[index]).retag(item))
  }

  :list(tagged)
}

fn Place.retag_members(self, edited: Box<Fields>) -> Tree {
  proved require @lost_tag is none or not edited.names.has(@tag_name)
  claim is_retagged(result, :object(edited), @identity())

  var members = List<(Str, Tree)>()
  for index, name in edited.names {
    invariant members.map(entry => entry.0) == edited.names[..index]
    invariant every done in 0..index {
      is_retagged(members[done].1, edited.values[done], @identity().of_member(edited.names[done]))
    }

    members.push((name, @member(name).retag(edited.values[index])))
  }

  if @lost_tag is some(tag) { members.push((@tag_name, tag)) }

  json.from_members(members)
}

spec fn Place.identity(self) -> Identity {
  Identity { sent: @sent, lost_tag: @lost_tag, scope: @cursor.scope, tag_name: @tag_name }
}
