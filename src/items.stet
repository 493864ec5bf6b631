// Follows a list's items through moves, insertions and deletions. It goes by their marks alone, and
// never guesses from a position or a likeness.
import json { Tree }
import ./definitions/refusal_grounds { has_bad_item }
import ./definitions/rosters {
  Roster, are_distinct, are_unambiguous, drops_an_item, is_untagged, marks_carried, origin_among,
  share_a_mark,
}
import ./locations { Location }
import ./refusals { Refused, refused }
import ./rules { Cursor }

// Returns the index in `sent` that each edited item came from, or none for a new item. `cursor` is
// the items', and `location` is the list's.
pub fn follow(
  edited: [Tree],
  sent: [Tree],
  cursor: Cursor,
  tag_name: Str,
  location: Location,
) -> List<Int?> fails Refused {
  spec roster = Roster { sent, scope: cursor.scope, tag_name }

  claim are_unambiguous(roster.marks())
  claim if succeeds {
    every index, item in edited { result[index] == roster.origin_of(item) }
  }

  claim if succeeds { result.size == edited.size and are_distinct(result) }
  claim if succeeds {
    every index, origin in result {
      if origin is some(owner) {
        0 <= owner < sent.size and share_a_mark(edited[index], sent[owner], tag_name)
      }
    }
  }

  claim if succeeds {
    every item in edited { not roster.may_have_lost_tag(edited, item) }
  }

  claim if fails refusal {
    any at: Location {
      refusal.path == at.pointer() and has_bad_item(edited, roster, location, refusal.reason, at)
    }
  }

  sent_marks = sent.map(item => marks_on(item, cursor, tag_name))
  edited_marks = edited.map(item => marks_on(item, cursor, tag_name))
  prove sent_marks == roster.marks()
  prove every index, item in edited {
    origin_among(edited_marks[index], sent_marks) == roster.origin_of(item)
  }

  origins = find_origins(edited_marks, sent_marks) catch repeat {
    fail refused(:duplicate_item, location.item(repeat.index))
  }

  prove origins == edited.map(item => roster.origin_of(item))

  // A page that drops a tag seems to delete one item and add another, which would silently lose the
  // omitted fields. Whether the item really had any mustn't affect the answer.
  if cursor.may_reach(:omitted) and has_deletion(origins, sent_marks) {
    for index, item in edited {
      if origins[index] is none and lacks_tag(item, tag_name) {
        fail refused(:untagged_item, location.item(index))
      }
    }
  }

  origins
}

// Returns the same origins as `follow`, but refuses nothing.
pub fn match_marked(edited: [Tree], sent: [Tree], cursor: Cursor, tag_name: Str) -> List<Int?> {
  spec roster = Roster { sent, scope: cursor.scope, tag_name }

  claim are_unambiguous(roster.marks())
  claim result == edited.map(item => roster.origin_of(item))

  sent_marks = sent.map(item => marks_on(item, cursor, tag_name))
  owners = owners_of_marks(sent_marks)
  var origins = List<Int?>()
  for item in edited {
    origins.push(first_owner(marks_on(item, cursor, tag_name), owners, proof_only(sent_marks)))
  }

  origins
}

// Returns the marks that say which item this is. A placeholder inside an object isn't one of them,
// since it may have been pasted there. A list has nowhere to put a tag, so it goes by its items'.
fn marks_on(item: Tree, cursor: Cursor, tag_name: Str) -> List<Text> {
  claim result == marks_carried(item, cursor.scope, tag_name)

  var marks = List<Text>()
  add_marks(item, cursor, tag_name, edit marks)
  marks
}

fn add_marks(item: Tree, cursor: Cursor, tag_name: Str, edit marks: List<Text>) {
  claim marks == old marks + marks_carried(item, cursor.scope, tag_name)

  match item {
    :null | :bool(_) | :number(_) => {}
    :text(text) => if cursor.has(:secret) { marks.push(text) }
    :object(_) => if item.get(tag_name) is some(:text(tag)) { marks.push(tag) }
    :list(items) => {
      inside = cursor.items()
      for inner in items { add_marks(inner, inside, tag_name, edit marks) }
    }
  }
}

type Repeat { index: Int }

// Each item is given as the marks that it carries.
fn find_origins(edited: [List<Text>], sent: [List<Text>]) -> List<Int?> fails Repeat {
  claim are_unambiguous(sent)
  claim if succeeds { result.size == edited.size }
  claim if succeeds {
    every index, origin in result { origin == origin_among(edited[index], sent) }
  }

  // No two items come from the same one.
  claim if succeeds { are_distinct(result) }
  claim if fails repeat {
    edited.get(repeat.index) is some(carried)
      and origin_among(carried, sent) is some(origin)
      and any earlier in 0..repeat.index { origin_among(edited[earlier], sent) == origin }
  }

  owners = owners_of_marks(sent)
  var origins = List<Int?>(), taken = Set<Int>()
  for index, carried in edited {
    invariant every earlier in origins {
      if earlier is some(owner) { taken.has(owner) }
    }

    invariant every owner in taken { origins.has(owner) }

    origin = first_owner(carried, owners, proof_only(sent))
    if origin is some(owner) {
      if taken.has(owner) { fail Repeat { index } }
      taken.add(owner)
    }

    origins.push(origin)
  }

  origins
}

fn owners_of_marks(sent: [List<Text>]) -> Map<Text, Int> {
  claim are_unambiguous(sent)
  claim every mark, owner in result { 0 <= owner < sent.size and sent[owner].has(mark) }
  claim every carried in sent {
    every mark in carried { result.has(mark) }
  }

  var owners = Map<Text, Int>()
  for index, carried in sent {
    for mark in carried {
      // A hidden value could otherwise go to the wrong item.
      if owners.put(mark, index) is not none { panic("SHA-256 gives each place its own mark") }
    }
  }

  owners
}

fn first_owner(carried: [Text], owners: Map<Text, Int>, sent: ProofOnly<List<List<Text>>>) -> Int? {
  proved require every mark: Text {
    owners.get(mark) == sent.find_where(marks => marks.has(mark))
  }

  claim result == origin_among(carried, sent)

  for mark in carried {
    if owners.get(mark) is some(owner) { return owner }
  }

  none
}

fn has_deletion(origins: [Int?], sent: [List<Text>]) -> Bool {
  claim result == drops_an_item(origins, sent)

  remaining = Set.of(origins.filter_map(origin => origin))
  for index, carried in sent {
    if not carried.is_empty() and not remaining.has(index) { return true }
  }

  false
}

fn lacks_tag(item: Tree, tag_name: Str) -> Bool {
  claim result == is_untagged(item, tag_name)

  match item {
    :null | :bool(_) | :number(_) | :text(_) => false
    :object(_) => item.get(tag_name) is none
    :list(items) => items.any(inner => lacks_tag(inner, tag_name))
  }
}
