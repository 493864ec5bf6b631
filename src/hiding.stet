// Makes the outgoing copy of a record.
import json { Fields, Tree }
import ./locations { Location }
import ./marks { PlaceId, tag_name }
import ./refusals { Refused, refused }
import ./rules { Cursor, Rule }

type Place { cursor: Cursor, id: PlaceId, location: Location, is_item: Bool = false }

fn Place.member(self, name: Str) -> Place {
  Place { cursor: @cursor.member(name), id: @id.member(name), location: @location.member(name) }
}

fn Place.item(self, index: Int) -> Place {
  Place {
    cursor: @cursor.items(),
    id: @id.item(index),
    location: @location.item(index),
    is_item: true,
  }
}

// This goes by the rules and not by what the item holds, or a tag would give an omitted field away.
fn Place.needs_tag(self) -> Bool {
  @is_item and (@cursor.may_reach(:secret) or @cursor.may_reach(:omitted))
}

// The same arguments always give the same copy.
pub fn outgoing_copy(record: Tree, rules: [Rule], seed: [u8]) -> Tree fails Refused {
  hide(record, Place { cursor: Cursor.at_top(rules), id: PlaceId.at_top(seed), location: :top })
}

fn hide(value: Tree, place: Place) -> Tree fails Refused {
  match value {
    :null => value  // A secret that isn't set has nothing to hide.
    _ if place.cursor.has(:secret) => :text(place.id.mark())
    :bool(_) | :number(_) | :text(_) => value
    :list(items) => hide_items(items, place)
    :object(fields) => hide_members(fields, place)
  }
}

fn hide_items(items: [Tree], place: Place) -> Tree fails Refused {
  var shown = List<Tree>()
  for index, item in items { shown.push(hide(item, place.item(index))) }
  :list(shown)
}

fn hide_members(fields: Fields, place: Place) -> Tree fails Refused {
  var shown = List<(Str, Tree)>()
  for index, name in fields.names {
    member = place.member(name)
    if name == tag_name { fail refused(:reserved_name, member.location) }
    if not member.cursor.has(:omitted) { shown.push((name, hide(fields.values[index], member))) }
  }

  if place.needs_tag() { shown.push((tag_name, :text(place.id.mark()))) }

  json.from_members(shown)
}
