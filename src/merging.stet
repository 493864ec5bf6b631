// Puts the hidden values back into an edited copy, by walking it alongside the copy that was sent
// and the original.
import json { Fields, Tree }
import ./hiding { OutgoingCopy }
import ./items
import ./locations { Location }
import ./marks { new_item_tag }
import ./refusals { Refused, refused }
import ./rules { Cursor, Rule }

// What an edited value used to be, in the record and as the viewer saw it.
type Source { original: read Tree, sent: read Tree }

fn Source.member(self, name: Str) -> Source? {
  Source { original: try @original.get(name), sent: try @sent.get(name) }
}

fn Source.item(self, index: Int) -> Source {
  Source { original: items_of(@original)[index], sent: items_of(@sent)[index] }
}

fn items_of(value: Tree) -> [Tree] {
  if value is :list(list) { list } else { [] }
}

// A place in the edited copy. One that the viewer added has no source, and so gets no hidden value.
type Place { source: Source?, cursor: Cursor, location: Location, tag_name: Str }

fn Place.member(self, name: Str) -> Place {
  Place {
    ..self,
    source: @source?.member(name),
    cursor: @cursor.member(name),
    location: @location.member(name),
  }
}

fn Place.item(self, index: Int, origin: Int?) -> Place {
  source = if origin is some(position) { @source?.item(position) } else { none }
  Place { ..self, source, cursor: @cursor.items(), location: @location.item(index) }
}

fn Place.accepts_tag(self, tag: Tree) -> Bool {
  tag == :text(new_item_tag) or @source is some(source) and source.sent.get(@tag_name) == tag
}

// `sent` has to be the copy that `rules` made of `original`.
pub fn merge(edited: Tree, sent: OutgoingCopy, original: Tree, rules: [Rule]) -> Tree
    fails Refused {
  source = Source { original, sent: sent.tree }
  top = Place { source, cursor: Cursor.at_top(rules), location: :top, tag_name: sent.tag_name }
  merge_value(edited, top)
}

fn merge_value(edited: Tree, place: Place) -> Tree fails Refused {
  match edited {
    :text(_) if place.source is some(source) and edited == source.sent => source.original
    :null | :bool(_) | :number(_) | :text(_) => edited
    :list(list) => merge_items(list, place)
    :object(fields) => merge_members(fields, place)
  }
}

fn merge_items(edited: [Tree], place: Place) -> Tree fails Refused {
  sent = if place.source is some(source) { items_of(source.sent) } else { [] }
  origins = items.follow(edited, sent, place.cursor.items(), place.tag_name, place.location)
  var merged = List<Tree>()
  for index, item in edited {
    merged.push(merge_value(item, place.item(index, origins[index])))
  }

  :list(merged)
}

fn merge_members(edited: Fields, place: Place) -> Tree fails Refused {
  var members = List<(Str, Tree)>()
  for index, name in edited.names {
    if name == place.tag_name {
      if not place.accepts_tag(edited.values[index]) { fail refused(:foreign_item, place.location) }

      continue
    }

    member = place.member(name)
    if member.cursor.has(:omitted) { fail refused(:forbidden_field, member.location) }
    members.push((name, merge_value(edited.values[index], member)))
  }

  if place.source is some(source) and source.original is :object(original) {
    for index, name in original.names {
      if place.cursor.member(name).has(:omitted) {
        // It goes back to its old position, or to the end if the object is now too short for that.
        members.insert(min(index, members.size), (name, original.values[index]))
      }
    }
  }

  json.from_members(members)
}
