// What it means for a value to be unchanged. All that these share with the code is `normal_form`.
import json { Tree }
import ../patterns { Step }
import ../values { normal_form }
import ./scopes { past_item, past_member }
import ./trees { leads_somewhere }

// Whether two trees are the same, down to the order of members and the spelling of numbers. `==`
// also compares an object's private index, of which json's claims say nothing.
pub spec fn is_exactly(first: Tree, second: Tree) -> Bool {
  match first {
    :null | :bool(_) | :number(_) | :text(_) => first == second
    :list(items) => second is :list(others)
      and others.size == items.size
      and every index, item in items { is_exactly(item, others[index]) }
    :object(fields) => second is :object(others)
      and others.names == fields.names
      and every index, value in fields.values { is_exactly(value, others.values[index]) }
  }
}

pub spec fn is_same(before: Tree, after: Tree) -> Bool {
  is_exactly(before, after) or normal_form(before) is some(form) and normal_form(after) == form
}

pub spec fn are_same(first: Tree?, second: Tree?) -> Bool {
  one = first else return second is none
  second is some(other) and is_same(one, other)
}

// Whether `path` leads to the same values in both, in the same places, through lists of the same
// size.
pub spec fn agree(before: Tree, after: Tree, path: [Step]) -> Bool {
  rest_in_items = past_item(path) else return is_same(before, after)
  if before is :list(items) and after is :list(others) and items.size == others.size {
    every index, item in items { agree(item, others[index], rest_in_items) }
  } else if before is :object(_) and after is :object(_) {
    every name: Text { agree_in_member(before, after, path, name) }
  } else {
    not leads_somewhere(before, path) and not leads_somewhere(after, path)
  }
}

pub spec fn agree_in_member(before: Tree, after: Tree, path: [Step], name: Str) -> Bool {
  rest = past_member(path, name) else return true
  match (before.member_named(name), after.member_named(name)) {
    (some(was), some(now)) => agree(was, now, rest)
    (some(only), none) | (none, some(only)) => not leads_somewhere(only, rest)
    (none, none) => true
  }
}
