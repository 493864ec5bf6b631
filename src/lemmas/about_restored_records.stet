// Lemmas about where the values in a faithfully restored record come from.
import json { Tree }
import ../definitions/restored_records { History, is_faithful }
import ../definitions/trees { names_in }

// Whether all that's in `saved`, at any depth, is something that the viewer wrote there.
spec fn is_all_typed(saved: Tree, edited: Tree) -> Bool {
  match edited {
    :null | :bool(_) | :number(_) | :text(_) => saved == edited
    :list(items) => saved is :list(saved_items)
      and saved_items.size == items.size
      and every index, item in items { is_all_typed(saved_items[index], item) }
    :object(fields) => saved is :object(_) and every name: Text {
      if saved.member_named(name) is some(value) {
        any index, typed in fields.values {
          fields.names[index] == name and is_all_typed(value, typed)
        }
      }
    }
  }
}

// Nothing of a secret is saved once its placeholder has been replaced. The same goes for a value
// that the viewer added, as each part of the replacement is.
pub proof fn replacing_keeps_nothing(saved: Tree, edited: Tree, history: History) {
  spec is_new = history.sent is :null or history.sent is :text(_) and edited != history.sent

  claim if is_new and is_faithful(saved, edited, history) { is_all_typed(saved, edited) }
}

// A member that's saved is one that the viewer sent back, unless it's omitted. Then it's the
// original's, whatever they sent.
pub proof fn members_are_edited_or_omitted(saved: Tree, edited: Tree, history: History) {
  require is_faithful(saved, edited, history)
  claim if edited is :object(_) and saved is :object(fields) {
    every index, name in fields.names {
      if history.scope.omits(name) {
        history.original.has_member(name, fields.values[index])
      } else {
        name != history.tag_name and names_in(edited).has(name)
      }
    }
  }
}
