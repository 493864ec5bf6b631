// Picks out parts of JSON values, and compares them.
import json { Tree }
import ./definitions/equality { agree, agree_in_member, is_exactly }
import ./definitions/trees { leads_somewhere, member_in }
import ./patterns { Step }

// Returns one spelling for a value. Browsers and databases reorder members and respell numbers, so
// neither of those makes a different value. Returns none for a value that's too large.
pub fn normal_form(value: Tree) -> Text? {
  // A Tree's JSON is always valid, so only its size can be at fault.
  json.normalize(value.json()) catch _ { return none }
}

// The same, but a value that's too large is spelled as it stands.
pub fn spelling(value: Tree) -> Text { normal_form(value) else value.json() }

// This is `==`, but it reads only the parts of an object that json's claims describe.
fn are_equal(first: Tree, second: Tree) -> Bool {
  claim result == is_exactly(first, second)

  match first {
    :null | :bool(_) | :number(_) | :text(_) => first == second
    :list(items) => second is :list(others) and are_all_equal(items, others)
    :object(fields) => second is :object(others)
      and fields.names == others.names
      and are_all_equal(fields.values, others.values)
  }
}

fn are_all_equal(first: [Tree], second: [Tree]) -> Bool {
  claim result
    == (first.size == second.size
      and every index, value in first { is_exactly(value, second[index]) })

  if first.size != second.size { return false }
  for index, value in first {
    if not are_equal(value, second[index]) { return false }
  }

  true
}

pub fn has_any_at(value: Tree, pattern: [Step]) -> Bool {
  claim result == leads_somewhere(value, pattern)

  rest_in_items = patterns.inside_items(pattern) else return true
  match value {
    :null | :bool(_) | :number(_) | :text(_) => {}
    :list(items) => for item in items {
      if has_any_at(item, rest_in_items) { return true }
    }
    :object(fields) => for index, name in fields.names {
      rest = patterns.inside_member(pattern, name) else continue
      if has_any_at(fields.values[index], rest) { return true }
    }
  }

  false
}

// Whether `pattern` leads to the same values in both, in the same places.
pub fn agree_at(before: Tree, after: Tree, pattern: [Step]) -> Bool {
  claim result == agree(before, after, pattern)

  rest_in_items = patterns.inside_items(pattern)
    else return are_equal(before, after)
      or normal_form(before) is some(form) and normal_form(after) == form

  if before is :list(items) and after is :list(others) and items.size == others.size {
    for index, item in items {
      if not agree_at(item, others[index], rest_in_items) { return false }
    }

    true
  } else if before is :object(_) and after is :object(_) {
    changed_members(before, after, pattern).is_empty()
  } else {
    not has_any_at(before, pattern) and not has_any_at(after, pattern)
  }
}

// Whether both are absent, or they differ only in the order of members and the spelling of numbers.
pub fn are_alike(first: read Tree?, second: read Tree?) -> Bool {
  one = first else return second is none
  second is some(other) and agree_at(one, other, [])
}

// Returns the names of the members in which two objects don't agree at `pattern`.
pub fn changed_members(before: Tree, after: Tree, pattern: [Step]) -> List<Text> {
  claim every name: Text {
    result.has(name) == not agree_in_member(before, after, pattern, name)
  }

  var changed = List<Text>()
  for index, name in names_of(before) {
    invariant every done in names_of(before)[..index] {
      changed.has(done) or agree_in_member(before, after, pattern, done)
    }

    if has_changed(before, after, pattern, name) { changed.push(name) }
  }

  for index, name in names_of(after) {
    invariant every found in changed { not agree_in_member(before, after, pattern, found) }
    invariant every done in names_of(before) {
      changed.has(done) or agree_in_member(before, after, pattern, done)
    }

    invariant every done in names_of(after)[..index] {
      changed.has(done) or agree_in_member(before, after, pattern, done)
    }

    if before.get(name) is none and has_changed(before, after, pattern, name) { changed.push(name) }
  }

  changed
}

fn has_changed(before: Tree, after: Tree, pattern: [Step], name: Str) -> Bool {
  claim result == not agree_in_member(before, after, pattern, name)

  rest = patterns.inside_member(pattern, name) else return false
  match (before.get(name), after.get(name)) {
    (some(was), some(now)) => not agree_at(was, now, rest)
    (some(only), none) | (none, some(only)) => has_any_at(only, rest)
    (none, none) => false
  }
}

// A walk can pass over such a value, and save working out its place.
pub fn is_scalar(value: Tree) -> Bool { value is not :list(_) | :object(_) }

pub fn names_of(value: Tree) -> [Text] {
  if value is :object(fields) { fields.names } else { [] }
}

// Returns the names of the first one's members, and then those that only the second has.
pub fn names_in_either(first: read Tree?, second: read Tree?) -> List<Text> {
  claim every name: Text {
    result.has(name) == (member_in(first, name) is not none or member_in(second, name) is not none)
  }

  var names = List<Text>()
  if first is some(object) { names.extend(names_of(object)) }
  if second is some(object) {
    names.append(names_of(object).filter(name => first?.get(name) is none))
  }

  names
}

pub fn items_of(value: Tree) -> [Tree] {
  if value is :list(list) { list } else { [] }
}

pub fn item_at(list: read Tree?, position: Int?) -> read Tree? { items_of(try list)[try position] }
