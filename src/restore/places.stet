// Follows an edited copy down, beside the copy that was sent and the original.
import json { Tree }
import ../definitions/restored_records { History }
import ../definitions/sent_places { SentPlace }
import ../locations { Location }
import ../redact/hiding { OutgoingCopy }
import ../rules { Cursor, Rule }
import ../values { item_at, items_of }

// A place in the edited copy. `sent` is none within a value that the viewer added. So is
// `original`, which is none everywhere for a walk that has no need to read a hidden value.
pub data Place {
  sent: read Tree?,
  original: read Tree?,
  cursor: Cursor,
  location: Location,
  tag_name: Str,
}

pub fn Place.at_top(sent: OutgoingCopy, rules: [Rule], original: read Tree? = none) -> Place {
  cursor = Cursor.at_top(rules)
  Place { sent: sent.tree, original, cursor, location: :top, tag_name: sent.tag_name }
}

pub fn Place.member(self, name: Str) -> Place {
  Place {
    sent: @sent?.get(name),
    original: @original?.get(name),
    cursor: @cursor.member(name),
    location: @location.member(name),
    tag_name: @tag_name,
  }
}

// `index` is where the item is now, and `origin` is where it was sent, or none if it's new.
pub fn Place.item(self, index: Int, origin: Int?) -> Place {
  Place {
    sent: item_at(@sent, origin),
    original: item_at(@original, origin),
    cursor: @cursor.items(),
    location: @location.item(index),
    tag_name: @tag_name,
  }
}

pub fn Place.sent_items(self) -> [Tree] {
  if @sent is some(list) { items_of(list) } else { [] }
}

// What an edited value used to be, in the record and as the viewer saw it.
pub data Source { original: read Tree, sent: read Tree }

// A value that the viewer added has no source, and so gets no hidden value.
pub fn Place.source(self) -> Source? { Source { original: try @original, sent: try @sent } }

pub spec fn Place.sent_place(self) -> SentPlace {
  SentPlace { sent: @sent, scope: @cursor.scope, location: @location, tag_name: @tag_name }
}

pub spec fn Place.history(self) -> History {
  added = History {
    sent: :null,
    original: :null,
    scope: @cursor.scope,
    location: @location,
    tag_name: @tag_name,
  }

  source = @source() else return added
  History { ..added, sent: source.sent, original: source.original }
}
