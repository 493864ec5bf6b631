// Why a record couldn't be redacted, or an edit couldn't be saved.
import json { Json }
import ./locations { Location }

pub table Reason        | message: Str {
  too_large             | "is 1 GiB or more as JSON"
  record_changed        | "has changed since this copy of it was made"
  misplaced_placeholder | "holds a placeholder that wasn't sent there, or part of one"
  duplicate_item        | "is a second copy of a list item"
  untagged_item         | "needs either the tag that it was sent with, or the tag \"new\""
  foreign_item          | "has a tag from another list, or from another copy"
  forbidden_field       | "can't be written by this viewer"
  stale_secret          | "has to be entered again, as a field that it's bound to has changed"
  locked_field          | "can't be changed by this viewer"
  conflict              | "can't be merged with what's been saved since this copy was made"
}

// `path` is a JSON Pointer. A refusal holds no hidden value, so it can be sent to the viewer.
pub data Refused { reason: Reason, path: Text }

pub Refused is Json

pub Refused is Shown {
  fn text(self) -> Text {
    "{if @path.is_empty() { "the record" } else { @path }} {@reason.message}"
  }
}

pub fn refused(reason: Reason, location: Location) -> Refused {
  Refused { reason, path: location.pointer() }
}
