// What it means for an outgoing copy to show all that's visible, and nothing that's hidden.
import json { Tree }
import ../marks { PlaceId, usual_tag_name }
import ./scopes { Scope }

// What may be shown at one place in a record. Its `id` comes from the seed and the way there.
pub spec data View { scope: Scope, id: PlaceId, tag_name: Text }

// Tags have their usual name, unless the viewer would see a member of that name.
pub spec fn View.at_top(record: Tree, scope: Scope, id: PlaceId) -> View {
  is_taken = shows_name(record, scope, usual_tag_name)
  View { scope, id, tag_name: if is_taken { id.spare_tag_name() } else { usual_tag_name } }
}

pub spec fn View.member(self, name: Str) -> View {
  View { ..self, scope: @scope.member(name), id: @id.member(name) }
}

pub spec fn View.item(self, index: Int) -> View {
  View { ..self, scope: @scope.items(), id: @id.item(index) }
}

// Whether `shown` is `original` in the same order, but with a mark for each secret, a tag on each
// item that a rule reaches, and no omitted field.
pub spec fn is_copy(shown: Tree, original: Tree, view: View) -> Bool {
  match original {
    :null => shown is :null
    _ if view.scope.has(:secret) => shown is :text(mark) and mark == view.id.mark()
    :bool(_) | :number(_) | :text(_) => shown == original
    :list(items) => shown is :list(shown_items)
      and shown_items.size == items.size
      and every index, item in items { is_copy(shown_items[index], item, view.item(index)) }
    :object(fields) => has_copied_names(shown, view.scope.visible(fields.names), view)
      and every index, name in fields.names {
        view.scope.omits(name)
          or shown.member_named(name) is some(member)
            and is_copy(member, fields.values[index], view.member(name))
      }
  }
}

pub spec fn has_copied_names(shown: Tree, visible: [Text], view: View) -> Bool {
  :object(fields) = shown else return false
  if visible.has(view.tag_name) { return false }
  if not view.scope.needs_tag() { return fields.names == visible }
  fields.names == visible + [view.tag_name]
    and shown.member_named(view.tag_name) is some(:text(tag))
    and tag == view.id.mark()
}

// Whether the viewer may see a member of this name, at any depth.
pub spec fn shows_name(value: Tree, scope: Scope, wanted: Str) -> Bool {
  not scope.has(:secret) and match value {
    :null | :bool(_) | :number(_) | :text(_) => false
    :list(items) => any item in items { shows_name(item, scope.items(), wanted) }
    :object(fields) => any index, name in fields.names {
      not scope.omits(name)
        and (name == wanted or shows_name(fields.values[index], scope.member(name), wanted))
    }
  }
}

// Whether two records differ only in the values of secrets that are set, and in omitted fields,
// which either may lack.
pub spec fn differ_only_in_hidden(first: Tree, second: Tree, scope: Scope) -> Bool {
  match first {
    :null => second is :null
    _ if scope.has(:secret) => second is not :null
    :bool(_) | :number(_) | :text(_) => first == second
    :list(items) => second is :list(others)
      and others.size == items.size
      and every index, item in items { differ_only_in_hidden(item, others[index], scope.items()) }
    :object(fields) => second is :object(others)
      and scope.visible(others.names) == scope.visible(fields.names)
      and every index, name in fields.names {
        scope.omits(name)
          or second.member_named(name) is some(other)
            and differ_only_in_hidden(fields.values[index], other, scope.member(name))
      }
  }
}
