// Finds the marks that are left in a record once its hidden values are back. The viewer has pasted
// those somewhere else, typed into them or brought them from another copy.
import json { Tree }
import ./locations { Location }
import ./marks { resembles_mark }
import ./refusals { Refused, refused }

// Text that the original already had is real data, whatever it looks like.
pub fn refuse_any(restored: Tree, original: Tree) fails Refused {
  claim succeeds == adds_no_mark(restored, original)

  var real = Set<Text>()
  collect_lookalikes(original, edit real)
  check(restored, real, :top)
}

fn collect_lookalikes(value: Tree, edit found: Set<Text>) {
  claim every text: Text {
    found.has(text) == ((old found).has(text) or mentions(value, text) and resembles_mark(text))
  }

  match value {
    :null | :bool(_) | :number(_) => {}
    :text(text) => if resembles_mark(text) { found.add(text) }
    :list(items) => for item in items { collect_lookalikes(item, edit found) }
    :object(fields) => for index, name in fields.names {
      if resembles_mark(name) { found.add(name) }
      collect_lookalikes(fields.values[index], edit found)
    }
  }
}

fn check(value: Tree, real: Set<Text>, location: Location) fails Refused {
  claim succeeds == every text: Text {
    if mentions(value, text) and resembles_mark(text) { real.has(text) }
  }

  match value {
    :null | :bool(_) | :number(_) => {}
    :text(text) => check_text(text, real, location)
    :list(items) => for index, item in items { check(item, real, location.item(index)) }
    :object(fields) => for index, name in fields.names {
      member = location.member(name)
      check_text(name, real, member)
      check(fields.values[index], real, member)
    }
  }
}

fn check_text(text: Str, real: Set<Text>, location: Location) fails Refused {
  if resembles_mark(text) and not real.has(text) { fail refused(:misplaced_placeholder, location) }
}

pub spec fn adds_no_mark(restored: Tree, original: Tree) -> Bool {
  every text: Text {
    if mentions(restored, text) and resembles_mark(text) { mentions(original, text) }
  }
}

// Whether `text` is a string or a member's name, at any depth.
spec fn mentions(value: Tree, text: Str) -> Bool {
  match value {
    :null | :bool(_) | :number(_) => false
    :text(own) => own == text
    :list(items) => any item in items { mentions(item, text) }
    :object(fields) => fields.names.has(text)
      or any member in fields.values { mentions(member, text) }
  }
}
