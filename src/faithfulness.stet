// What it means for a saved record to have the viewer's edits, and hidden values only where they
// belong. These definitions are for claims, and use none of the code that they judge.
import json { Fields, Tree }
import ./rosters { share_a_mark }

// What an edited value used to be. For one that the viewer added, both trees are null.
pub spec data History { sent: Tree, original: Tree, tag_name: Text }

spec fn History.of_new_value(self) -> History { History { ..self, sent: :null, original: :null } }

spec fn History.of_member(self, name: Str) -> History {
  sent = @sent.member_named(name) else return @of_new_value()
  original = @original.member_named(name) else return @of_new_value()
  History { ..self, sent, original }
}

// An item has a history only if it carries a mark of the one that was sent at `origin`.
pub spec fn History.of_item(self, item: Tree, origin: Int) -> History {
  if @sent is :list(sent)
      and @original is :list(original)
      and 0 <= origin < min(sent.size, original.size)
      and share_a_mark(item, sent[origin], @tag_name) {
    History { ..self, sent: sent[origin], original: original[origin] }
  } else {
    @of_new_value()
  }
}

// Whether `saved` has all that the viewer sent back but the tags, and the rest of it came from the
// same place in the same item of the original.
pub spec fn is_faithful(saved: Tree, edited: Tree, history: History) -> Bool {
  match edited {
    :null | :bool(_) | :number(_) => saved == edited
    :text(_) => saved == edited or edited == history.sent and saved == history.original
    :list(items) => saved is :list(saved_items)
      and saved_items.size == items.size
      and every index, item in items {
        any origin: Int {
          is_faithful(saved_items[index], item, history.of_item(item, origin))
        }
      }
    :object(fields) => saved is :object(_)
      and (every name in fields.names {
        name == history.tag_name or saved.member_named(name) is not none
      })
      and every name: Text {
        if saved.member_named(name) is some(value) {
          is_faithful_member(name, value, fields, history)
        }
      }
  }
}

// A member that the viewer didn't send comes back only to an object that they were shown. One that
// they typed over a placeholder gets nothing.
pub spec fn is_faithful_member(name: Str, saved: Tree, edited: Fields, history: History) -> Bool {
  if name == history.tag_name or not edited.names.has(name) {
    return history.sent is :object(_) and history.original.has_member(name, saved)
  }

  any index, value in edited.values {
    edited.names[index] == name and is_faithful(saved, value, history.of_member(name))
  }
}

// Whether all that's in `saved`, at any depth, is something that the viewer wrote there.
spec fn is_all_typed(saved: Tree, edited: Tree) -> Bool {
  match edited {
    :null | :bool(_) | :number(_) | :text(_) => saved == edited
    :list(items) => saved is :list(saved_items)
      and saved_items.size == items.size
      and every index, item in items { is_all_typed(saved_items[index], item) }
    :object(fields) => saved is :object(_) and every name: Text {
      if saved.member_named(name) is some(value) {
        any index, typed in fields.values {
          fields.names[index] == name and is_all_typed(value, typed)
        }
      }
    }
  }
}

// Nothing of a secret is saved once its placeholder has been replaced. The same goes for a value
// that the viewer added, as each part of the replacement is.
pub proof fn replacing_keeps_nothing(saved: Tree, edited: Tree, history: History) {
  spec is_new = history.sent is :null or history.sent is :text(_) and edited != history.sent

  claim if is_new and is_faithful(saved, edited, history) { is_all_typed(saved, edited) }
}
