// A record or a copy as the viewer reads it, so that versions of it can be compared.
import json { Tree }
import ../definitions/merged_records { is_outline, is_without_tags }
import ../definitions/trees { without_tag }
import ../rules { Cursor }

// Returns a value without its omitted fields, and with `true` for each secret that's set. Whatever
// is decided from this can't depend on a hidden value.
pub fn outline(value: Tree, cursor: Cursor) -> Tree {
  claim is_outline(result, value, cursor.scope)

  match value {
    :null => value
    _ if cursor.has(:secret) => :bool(true)
    :bool(_) | :number(_) | :text(_) => value
    :list(items) => {
      inside = cursor.items()
      :list(items.map(item => outline(item, inside)))
    }
    :object(fields) => {
      var members = List<(Str, Tree)>()
      for index, name in fields.names {
        invariant members.map(entry => entry.0) == cursor.scope.visible(fields.names[..index])
        invariant every entry in members {
          any done in 0..index {
            entry.0 == fields.names[done]
              and is_outline(entry.1, fields.values[done], cursor.scope.member(entry.0))
          }
        }

        inside = cursor.member(name)
        if not inside.has(:omitted) { members.push((name, outline(fields.values[index], inside))) }
      }

      json.from_members(members)
    }
  }
}

pub fn without_tags(value: Tree, tag_name: Str) -> Tree {
  claim is_without_tags(result, value, tag_name)

  match value {
    :null | :bool(_) | :number(_) | :text(_) => value
    :list(items) => :list(items.map(item => without_tags(item, tag_name)))
    :object(fields) => {
      var members = List<(Str, Tree)>()
      for index, name in fields.names {
        invariant members.map(entry => entry.0) == without_tag(fields.names[..index], tag_name)
        invariant every entry in members {
          any done in 0..index {
            entry.0 == fields.names[done]
              and is_without_tags(entry.1, fields.values[done], tag_name)
          }
        }

        if name != tag_name {
          members.push((name, without_tags(fields.values[index], tag_name)))
        }
      }

      json.from_members(members)
    }
  }
}
