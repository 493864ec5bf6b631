// What a refusal's path may tell the viewer. This doesn't go by why the edit was refused.
import json { Tree }
import ../locations { Location }
import ../patterns { Step }
import ../refusals { Reason, Refused }
import ../rules { Rule, RuleIndex }
import ./kept_values { Part }
import ./refusal_grounds { has_fault, is_along, past_names }
import ./restored_records { History }
import ./scopes { past_item, past_member, written_beside }

// Whether the path is made only of what the viewer sent, and of names that a binding spells out.
pub spec fn shows_nothing_hidden(
  refusal: Refused,
  edited: Tree,
  rules: [Rule],
  tag_name: Str,
) -> Bool {
  refusal.path == "" or any at: Location {
    refusal.path == at.pointer() and points_into(edited, :top, at, rules, tag_name)
  }
}

// Whether `at` is a place within `edited`, which is at `location`, or is such a place followed by
// names from a bound path. A tag is no such place, since the viewer may not have sent it.
pub spec fn points_into(
  edited: Tree,
  location: Location,
  at: Location,
  rules: [Rule],
  tag_name: Str,
) -> Bool {
  at == location
    or (any path in bound_paths(rules) {
      any start in 0..=path.size { at == past_names(location, path[start..]) }
    })
    or match edited {
      :null | :bool(_) | :number(_) | :text(_) => false
      :list(items) => any index, item in items {
        points_into(item, location.item(index), at, rules, tag_name)
      }
      :object(fields) => any index, name in fields.names {
        name != tag_name
          and points_into(fields.values[index], location.member(name), at, rules, tag_name)
      }
    }
}

spec fn bound_paths(rules: [Rule]) -> [List<Step>] {
  rules.flat_map(rule => rule.bindings.map(binding => binding.field) + written_beside(rule))
}

spec fn is_within(part: Part, at: Location) -> Bool {
  part.edited is some(edited)
    and points_into(
      edited, part.history.location, at, part.history.scope.rules, part.history.tag_name,
    )
}

pub proof fn grounded_refusals_show_nothing(edited: Tree, history: History) {
  claim every reason: Reason {
    every at: Location {
      if has_fault(Part { edited, history }, reason, at) {
        points_into(edited, history.location, at, history.scope.rules, history.tag_name)
      }
    }
  } by {
    faults_are_within(Part { edited, history }, reason, at)
  }
}

proof fn faults_are_within(part: Part, reason: Reason, at: Location) {
  decreases part.weight()
  claim if has_fault(part, reason, at) { is_within(part, at) }

  prove every index: Int {
    if part.item(index) is some(inner) and has_fault(inner, reason, at) { is_within(part, at) }
  } by {
    if part.item(index) is some(item) { faults_are_within(item, reason, at) }
  }

  prove every name: Text {
    if part.member(name) is some(inner) and has_fault(inner, reason, at) { is_within(part, at) }
  } by {
    if part.member(name) is some(member) { faults_are_within(member, reason, at) }
  }

  prove every rule: RuleIndex {
    if part.keeps(rule, :placeholder(at)) { is_within(part, at) }
  } by {
    placeholders_are_within(part, rule, at)
  }

  prove every rule: RuleIndex {
    every field in part.bound_fields(rule) {
      if is_along(field, part, at) { is_within(part, at) }
    }
  } by {
    bound_fields_are_within(part, field, 0, at)
  }
}

proof fn placeholders_are_within(part: Part, rule: RuleIndex, at: Location) {
  decreases part.weight()
  claim if part.keeps(rule, :placeholder(at)) { is_within(part, at) }

  prove every index: Int {
    if part.item(index) is some(inner) and inner.keeps(rule, :placeholder(at)) {
      is_within(part, at)
    }
  } by {
    if part.item(index) is some(item) { placeholders_are_within(item, rule, at) }
  }

  prove every name: Text {
    if part.member(name) is some(inner) and inner.keeps(rule, :placeholder(at)) {
      is_within(part, at)
    }
  } by {
    if part.member(name) is some(member) { placeholders_are_within(member, rule, at) }
  }
}

proof fn bound_fields_are_within(part: Part, path: [Step], start: Int, at: Location) {
  require bound_paths(part.history.scope.rules).has(path), 0 <= start <= path.size
  decreases part.weight()
  claim if is_along(path[start..], part, at) { is_within(part, at) }

  prove every index: Int {
    if part.item(index) is some(inner)
        and past_item(path[start..]) is some(inside)
        and is_along(inside, inner, at) {
      is_within(part, at)
    }
  } by {
    if part.item(index) is some(item) and past_item(path[start..]) is some(rest) {
      bound_fields_are_within(item, path, path.size - rest.size, at)
    }
  }

  prove every name: Text {
    if part.member(name) is some(inner)
        and past_member(path[start..], name) is some(inside)
        and is_along(inside, inner, at) {
      is_within(part, at)
    }
  } by {
    if part.member(name) is some(member) { bound_fields_are_within(member, path, start + 1, at) }
  }
}
