// What a refusal's path may tell the viewer. This doesn't go by what's wrong with the edit.
import json { Tree }
import ../locations { Location }
import ../patterns { Step }
import ../refusals { Reason, Refused }
import ../rules { Rule }
import ./refusal_grounds { past_names }
import ./restored_records { History }
import ./scopes { written_beside }
import ./trees { mentions }

pub spec fn shows_nothing_hidden(refusal: Refused, edited: Tree, history: History) -> Bool {
  opaque
  any at: Location {
    refusal.path == at.pointer() and may_be_shown(at, refusal.reason, edited, history)
  }
}

// A path is made only of what the viewer sent, and of names that a binding spells out. A locked
// field may have been left out, so its path may also end with a name that the copy showed.
pub spec fn may_be_shown(at: Location, reason: Reason, edited: Tree, history: History) -> Bool {
  History { location, scope, tag_name, .. } = history
  points_into(edited, location, at, scope.rules, tag_name)
    or reason == :locked_field
      and at is :inside(child)
      and points_into(edited, location, child.parent, scope.rules, tag_name)
      and mentions(history.sent, child.step)
}

// Whether `at` is a place within `edited`, which is at `location`, or is such a place followed by
// names from a bound path. A tag is no such place, since the viewer may not have sent it.
pub spec fn points_into(
  edited: Tree,
  location: Location,
  at: Location,
  rules: [Rule],
  tag_name: Str,
) -> Bool {
  at == location
    or (any path in bound_paths(rules) {
      any start in 0..=path.size { at == past_names(location, path[start..]) }
    })
    or match edited {
      :null | :bool(_) | :number(_) | :text(_) => false
      :list(items) => any index, item in items {
        points_into(item, location.item(index), at, rules, tag_name)
      }
      :object(fields) => any index, name in fields.names {
        name != tag_name
          and points_into(fields.values[index], location.member(name), at, rules, tag_name)
      }
    }
}

pub spec fn bound_paths(rules: [Rule]) -> [List<Step>] {
  rules.flat_map(rule => rule.bindings.map(binding => binding.field) + written_beside(rule))
}
