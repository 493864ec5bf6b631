// Which item of the outgoing copy an edited item is. These definitions are for claims, and use none
// of the code that they judge.
import json { Tree }
import ./scopes { Scope }

// The items of one list as they were sent. `scope` is the items' own.
pub spec data Roster { sent: List<Tree>, scope: Scope, tag_name: Text }

pub spec fn Roster.marks_on(self, item: Tree) -> [Text] { marks_carried(item, @scope, @tag_name) }

pub spec fn Roster.marks(self) -> [List<Text>] { @sent.map(item => @marks_on(item)) }

// Where an edited item stood when it was sent, or none if it's new.
pub spec fn Roster.origin_of(self, item: Tree) -> Int? {
  claim if result is some(origin) {
    0 <= origin < @sent.size and share_a_mark(item, @sent[origin], @tag_name)
  }

  origin_among(@marks_on(item), @marks())
}

// Whether the item at `index` is the same original as an earlier one.
pub spec fn Roster.is_repeat(self, edited: [Tree], index: Int) -> Bool {
  0 <= index < edited.size
    and @origin_of(edited[index]) is not none
    and any earlier in 0..index { @origin_of(edited[earlier]) == @origin_of(edited[index]) }
}

// Whether a new item might be a deleted one without its tag, so that omitted fields would be lost.
pub spec fn Roster.may_have_lost_tag(self, edited: [Tree], item: Tree) -> Bool {
  opaque
  @scope.may_reach(:omitted)
    and @origin_of(item) is none
    and is_untagged(item, @tag_name)
    and drops_an_item(edited.map(each => @origin_of(each)), @marks())
}

pub spec fn is_untagged(item: Tree, tag_name: Str) -> Bool {
  match item {
    :null | :bool(_) | :number(_) | :text(_) => false
    :object(_) => item.member_named(tag_name) is none
    :list(items) => any inner in items { is_untagged(inner, tag_name) }
  }
}

pub spec fn drops_an_item(origins: [Int?], sent: [List<Text>]) -> Bool {
  any index, marks in sent { marks.size > 0 and not origins.has(index) }
}

pub spec fn marks_carried(item: Tree, scope: Scope, tag_name: Str) -> [Text] {
  claim every mark in result { carries(item, mark, tag_name) }

  match item {
    :null | :bool(_) | :number(_) => []
    :text(text) => if scope.has(:secret) { [text] } else { [] }
    :object(_) => if item.member_named(tag_name) is some(:text(tag)) { [tag] } else { [] }
    :list(items) => items.flat_map(inner => marks_carried(inner, scope.items(), tag_name))
  }
}

// An item goes by the first of its marks that was sent in this list.
pub spec fn origin_among(carried: [Text], sent: [List<Text>]) -> Int? {
  claim match result {
    some(origin) => 0 <= origin < sent.size and any mark in carried { sent[origin].has(mark) }
    none => every mark in carried {
      every marks in sent { not marks.has(mark) }
    }
  }

  if carried.size == 0 { return none }
  sent.find_where(marks => marks.has(carried[0])) else origin_among(carried[1..], sent)
}

// Whether no two items have a mark in common.
pub spec fn are_unambiguous(sent: [List<Text>]) -> Bool {
  every index, marks in sent {
    every mark in marks {
      every other in 0..sent.size { other == index or not sent[other].has(mark) }
    }
  }
}

spec data Mark { text: Text }

pub spec fn share_a_mark(edited: Tree, sent: Tree, tag_name: Str) -> Bool {
  any mark: Mark {
    carries(edited, mark.text, tag_name) and carries(sent, mark.text, tag_name)
  }
}

// Whether a list item is this mark, has it as its tag, or is a list of which an item carries it.
pub spec fn carries(item: Tree, mark: Str, tag_name: Str) -> Bool {
  match item {
    :null | :bool(_) | :number(_) => false
    :text(text) => text == mark
    :object(_) => item.member_named(tag_name) is some(:text(tag)) and tag == mark
    :list(items) => any inner in items { carries(inner, mark, tag_name) }
  }
}

pub spec fn are_distinct(origins: [Int?]) -> Bool {
  every later in 0..origins.size {
    every earlier in 0..later { origins[later] is none or origins[later] != origins[earlier] }
  }
}
