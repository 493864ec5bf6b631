// What it means for a field to be unchanged. These definitions are for claims, and all that they
// share with the code is `normal_form`.
import json { Tree }
import ../patterns { Step }
import ../values { normal_form }
import ./outgoing_copies { is_exactly }
import ./restored_records { items_in }
import ./scopes { past_item, past_member }

pub spec fn is_same(before: Tree, after: Tree) -> Bool {
  is_exactly(before, after) or normal_form(before) is some(form) and normal_form(after) == form
}

pub spec fn leads_somewhere(value: Tree, path: [Step]) -> Bool {
  rest_in_items = past_item(path) else return true
  match value {
    :null | :bool(_) | :number(_) | :text(_) => false
    :list(items) => any item in items { leads_somewhere(item, rest_in_items) }
    :object(fields) => any index, name in fields.names {
      past_member(path, name) is some(rest) and leads_somewhere(fields.values[index], rest)
    }
  }
}

// Whether `path` leads to the same values in both, in the same places, through lists of the same
// size.
pub spec fn agree(before: Tree, after: Tree, path: [Step]) -> Bool {
  rest_in_items = past_item(path) else return is_same(before, after)
  if before is :list(items) and after is :list(others) and items.size == others.size {
    every index, item in items { agree(item, others[index], rest_in_items) }
  } else if before is :object(_) and after is :object(_) {
    every name: Text { agree_in_member(before, after, path, name) }
  } else {
    not leads_somewhere(before, path) and not leads_somewhere(after, path)
  }
}

pub spec fn agree_in_member(before: Tree, after: Tree, path: [Step], name: Str) -> Bool {
  rest = past_member(path, name) else return true
  match (before.member_named(name), after.member_named(name)) {
    (some(was), some(now)) => agree(was, now, rest)
    (some(only), none) | (none, some(only)) => not leads_somewhere(only, rest)
    (none, none) => true
  }
}

// Whether `path` passes a place that no longer has the mark that it was sent with, and from there
// leads to something that the copy didn't show as it is.
pub spec fn is_displaced(
  original: Tree,
  sent: Tree,
  edited: Tree,
  path: [Step],
  tag_name: Str,
) -> Bool {
  decreases (original.weight(), 1)

  has_lost_tag = sent.member_named(tag_name) is some(tag) and edited.member_named(tag_name) != tag
  has_lost_placeholder = sent is :text(_) and edited != sent
  if has_lost_tag or has_lost_placeholder { return not agree(original, sent, path) }
  (any index, item in items_in(original) {
    past_item(path) is some(rest)
      and items_in(sent).get(index) is some(shown)
      and items_in(edited).get(index) is some(now)
      and is_displaced(item, shown, now, rest, tag_name)
  })
    or any name: Text {
      is_displaced_in(original, sent, edited, path, tag_name, name)
    }
}

pub spec fn is_displaced_in(
  original: Tree,
  sent: Tree,
  edited: Tree,
  path: [Step],
  tag_name: Str,
  name: Str,
) -> Bool {
  decreases (original.weight(), 0)

  past_member(path, name) is some(rest)
    and original.member_named(name) is some(was)
    and sent.member_named(name) is some(shown)
    and edited.member_named(name) is some(now)
    and is_displaced(was, shown, now, rest, tag_name)
}
