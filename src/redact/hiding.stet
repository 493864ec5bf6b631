// Makes the outgoing copy of a record.
import json { Fields, Tree }
import ../definitions/outgoing_copies { View, is_copy, shows_name }
import ../definitions/scopes { Scope }
import ../marks { PlaceId, usual_tag_name }
import ../rules { Cursor, Rule }

// `tag_name` is the member that holds a list item's tag.
pub data OutgoingCopy { tree: Tree, tag_name: Text }

type TagNameTaken {}

// A place in the record that's being copied.
type RecordPlace { cursor: Cursor, id: PlaceId, tag_name: Str }

fn RecordPlace.member(self, name: Str) -> RecordPlace {
  RecordPlace { ..self, cursor: @cursor.member(name), id: @id.member(name) }
}

fn RecordPlace.item(self, index: Int) -> RecordPlace {
  RecordPlace { ..self, cursor: @cursor.items(), id: @id.item(index) }
}

// The same arguments always give the same copy.
pub fn outgoing_copy(record: Tree, rules: [Rule], seed: [u8]) -> OutgoingCopy {
  spec view = View.at_top(record, Scope.at_top(rules), PlaceId.at_top(seed))

  claim result.tag_name == view.tag_name and is_copy(result.tree, record, view)

  id = PlaceId.at_top(seed)
  tagged_copy(record, rules, id, usual_tag_name)
    else tagged_copy(record, rules, id, id.spare_tag_name())
    else panic("a record can't have a mark from a seed that was drawn after it")
}

// Returns none if the viewer would see a member of the record's own that's called `tag_name`.
fn tagged_copy(record: Tree, rules: [Rule], id: PlaceId, tag_name: Str) -> OutgoingCopy? {
  top = RecordPlace { cursor: Cursor.at_top(rules), id, tag_name }
  tree = hide(record, top) catch TagNameTaken(_) { return none }
  OutgoingCopy { tree, tag_name }
}

fn hide(value: Tree, place: RecordPlace) -> Tree fails TagNameTaken {
  claim if succeeds { is_copy(result, value, place.view()) }
  claim fails == shows_name(value, place.cursor.scope, place.tag_name)

  match value {
    :null => value  // A secret that isn't set has nothing to hide.
    _ if place.cursor.has(:secret) => :text(place.id.mark())
    :bool(_) | :number(_) | :text(_) => value
    :list(items) => hide_items(items, place)
    :object(fields) => hide_members(fields, place)
  }
}

fn hide_items(items: List<Tree>, place: RecordPlace) -> Tree fails TagNameTaken {
  proved require not place.cursor.scope.has(:secret)
  claim if succeeds { is_copy(result, :list(items), place.view()) }
  claim fails == shows_name(:list(items), place.cursor.scope, place.tag_name)

  var shown = List<Tree>()
  for index, item in items { shown.push(hide(item, place.item(index))) }
  :list(shown)
}

fn hide_members(fields: Box<Fields>, place: RecordPlace) -> Tree fails TagNameTaken {
  proved require not place.cursor.scope.has(:secret)
  claim if succeeds { is_copy(result, :object(fields), place.view()) }
  claim fails == shows_name(:object(fields), place.cursor.scope, place.tag_name)

  var shown = List<(Str, Tree)>()
  for index, name in fields.names {
    invariant shown.map(entry => entry.0) == place.cursor.scope.visible(fields.names[..index])
    invariant every entry in shown {
      entry.0 != place.tag_name and any done in 0..index {
        entry.0 == fields.names[done]
          and is_copy(entry.1, fields.values[done], place.view().member(entry.0))
      }
    }

    member = place.member(name)
    if member.cursor.has(:omitted) { continue }
    if name == place.tag_name { fail TagNameTaken {} }
    shown.push((name, hide(fields.values[index], member)))
  }

  if place.cursor.needs_tag() { shown.push((place.tag_name, :text(place.id.mark()))) }

  json.from_members(shown)
}

spec fn RecordPlace.view(self) -> View {
  View { scope: @cursor.scope, id: @id, tag_name: @tag_name }
}
