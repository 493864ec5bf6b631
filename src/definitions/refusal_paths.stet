// What a refusal's path may tell the viewer. This doesn't go by why the edit was refused.
import json { Tree }
import ../locations { Location }
import ../patterns { Step }
import ../refusals { Refused }
import ../rules { Rule }
import ./refusal_grounds { past_names }
import ./restored_records { History }
import ./scopes { written_beside }
import ./trees { mentions }

// Whether the path is made only of what the viewer sent, and of names that a binding spells out.
pub spec fn shows_nothing_hidden(
  refusal: Refused,
  edited: Tree,
  rules: [Rule],
  tag_name: Str,
) -> Bool {
  refusal.path == "" or any at: Location {
    refusal.path == at.pointer() and points_into(edited, :top, at, rules, tag_name)
  }
}

// Whether `at` is a place within `edited`, which is at `location`, or is such a place followed by
// names from a bound path. A tag is no such place, since the viewer may not have sent it.
pub spec fn points_into(
  edited: Tree,
  location: Location,
  at: Location,
  rules: [Rule],
  tag_name: Str,
) -> Bool {
  at == location
    or (any path in bound_paths(rules) {
      any start in 0..=path.size { at == past_names(location, path[start..]) }
    })
    or match edited {
      :null | :bool(_) | :number(_) | :text(_) => false
      :list(items) => any index, item in items {
        points_into(item, location.item(index), at, rules, tag_name)
      }
      :object(fields) => any index, name in fields.names {
        name != tag_name
          and points_into(fields.values[index], location.member(name), at, rules, tag_name)
      }
    }
}

pub spec fn bound_paths(rules: [Rule]) -> [List<Step>] {
  rules.flat_map(rule => rule.bindings.map(binding => binding.field) + written_beside(rule))
}

pub spec fn shows_only_a_sent_name(refusal: Refused, edited: Tree, history: History) -> Bool {
  refusal.reason == :locked_field and any at: Location {
    refusal.path == at.pointer() and names_what_was_sent(at, edited, history)
  }
}

// Whether `at` is a place in the edited copy, or is such a place followed by a name that was sent.
pub spec fn names_what_was_sent(at: Location, edited: Tree, history: History) -> Bool {
  History { location, scope, tag_name, .. } = history
  points_into(edited, location, at, scope.rules, tag_name)
    or at is :inside(child)
      and points_into(edited, location, child.parent, scope.rules, tag_name)
      and mentions(history.sent, child.step)
}
