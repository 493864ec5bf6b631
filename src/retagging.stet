// Gives an item that came back with no tag the tag of the one that was sent with its key. It reads
// only the two copies, so it can't depend on a hidden value.
import json { Fields, Tree }
import ./hiding { OutgoingCopy }
import ./items
import ./keying
import ./rules { Cursor, Rule }
import ./values { item_at, items_of }

// Returns none if no tag is missing from a list that has a key rule, which saves making a copy.
pub fn retag(edited: Tree, sent: OutgoingCopy, rules: [Rule]) -> Tree? {
  cursor = Cursor.at_top(rules)
  if not is_tag_missing(edited, cursor, sent.tag_name) { return none }
  Place { sent: sent.tree, lost_tag: none, cursor, tag_name: sent.tag_name }.retag(edited)
}

fn is_tag_missing(value: Tree, cursor: Cursor, tag_name: Str) -> Bool {
  if not cursor.may_reach(:key) { return false }
  match value {
    :null | :bool(_) | :number(_) | :text(_) => {}
    :list(list) => {
      inside = cursor.items()
      has_key_rule = inside.key_name() is not none
      for item in list {
        if has_key_rule and item is :object(_) and item.get(tag_name) is none { return true }
        if is_tag_missing(item, inside, tag_name) { return true }
      }
    }
    :object(fields) => for index, name in fields.names {
      if is_tag_missing(fields.values[index], cursor.member(name), tag_name) { return true }
    }
  }

  false
}

// A place in the edited copy. `sent` is none within a value that the viewer added, and only an item
// that's known by its key has a `lost_tag`.
type Place { sent: read Tree?, lost_tag: read Tree?, cursor: Cursor, tag_name: Str }

fn Place.member(self, name: Str) -> Place {
  Place { ..self, sent: @sent?.get(name), lost_tag: none, cursor: @cursor.member(name) }
}

fn Place.item(self, origin: Int?, key_owner: Int?) -> Place {
  lost_tag = item_at(@sent, key_owner)?.get(@tag_name)
  Place { ..self, sent: item_at(@sent, origin), lost_tag, cursor: @cursor.items() }
}

fn Place.retag(self, edited: Tree) -> Tree {
  match edited {
    :null | :bool(_) | :number(_) | :text(_) => edited
    :list(list) => @retag_items(list)
    :object(fields) => @retag_members(fields)
  }
}

fn Place.retag_items(self, edited: List<Tree>) -> Tree {
  sent = if @sent is some(list) { items_of(list) } else { [] }
  inside = @cursor.items()
  by_key = keying.match_untagged(edited, sent, inside, @tag_name)
  by_marks = items.match_marked(edited, sent, inside, @tag_name)
  var tagged = List<Tree>(), followed = Set<Int?>()
  for index, item in edited {
    // A second copy of an item gets its tag, and so is refused. It isn't followed any further, or
    // many small copies of one large item would each cost as much as that item.
    origin = by_key[index] else by_marks[index]
    is_first = followed.add(origin)
    tagged.push(@item(if is_first { origin } else { none }, by_key[index]).retag(item))
  }

  :list(tagged)
}

fn Place.retag_members(self, edited: Box<Fields>) -> Tree {
  var members = List<(Str, Tree)>()
  for index, name in edited.names {
    members.push((name, @member(name).retag(edited.values[index])))
  }

  if @lost_tag is some(tag) { members.push((@tag_name, tag)) }

  json.from_members(members)
}
