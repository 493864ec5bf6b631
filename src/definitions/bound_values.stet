// The harm that bindings are there to stop: a hidden value that's kept, while a value at its bound
// path is another. Unlike kept_values.stet, this follows the whole path from the top of the record,
// and compares one value at a time, so it doesn't share the code's idea of where to check.
import json { Tree }
import ../patterns { Step }
import ../restore/bindings { Means }
import ../rules { Binding, Rule, RuleIndex }
import ./equality { is_same }
import ./kept_values { Part }
import ./scopes { Route, past_member }
import ./trees { items_in }

// The way to one value.
pub type Way = start | member(Way, Text) | item(Way, Int)

pub spec fn Way.route(self) -> Route {
  match self {
    :start => :top
    :member(parent, name) => :member(parent.route(), name)
    :item(parent, _) => :item(parent.route())
  }
}

pub spec fn Way.value_in(self, root: Tree?) -> Tree? {
  match self {
    :start => root
    :member(parent, name) => (try parent.value_in(root)).member_named(name)
    :item(parent, index) => items_in(try parent.value_in(root)).get(index)
  }
}

// The part's history is its own item's, wherever that has moved from.
pub spec fn Way.part_in(self, whole: Part) -> Part? {
  match self {
    :start => whole
    :member(parent, name) => (try parent.part_in(whole)).member(name)
    :item(parent, index) => (try parent.part_in(whole)).item(index)
  }
}

// One binding of one hidden value, which `rule` hides and the viewer may keep by `means`.
pub spec data Bond { rule: RuleIndex, pattern: List<Step>, binding: Binding, means: Means }

// A path that's beside the hidden field and begins with * can't be spelled from the top.
pub spec fn Bond.is_among(self, rules: [Rule]) -> Bool {
  rules.get(@rule) is some(rule)
    and rule.pattern == @pattern
    and rule.bindings.has(@binding)
    and @binding.shared <= @pattern.size
    and not (@binding.is_beside is some(true) and @binding.field.first() is some(:wildcard))
}

pub spec fn Bond.path(self) -> [Step] { @pattern.first_items(@binding.shared) + @binding.field }

// What's left of the bound path at a place that's past the steps which it shares with the rule's.
pub spec fn Bond.rest_at(self, route: Route) -> [Step]? {
  rest = try route.rest_of(@path())
  if rest.size <= @binding.field.size { rest } else { none }
}

// Whether each value that `path` leads to is the same in both, or is in neither.
pub spec fn is_untouched(before: Tree?, after: Tree?, path: [Step]) -> Bool {
  every way: Way {
    if way.route().rest_of(path) is some(rest) and rest.size == 0 {
      match (way.value_in(before), way.value_in(after)) {
        (some(was), some(now)) => is_same(was, now)
        (was, now) => was is none and now is none
      }
    }
  }
}

// Take any list or object on the way to a hidden value that's kept. If the bound path ends there,
// all of it is as it was. If the path turns off into another member, so is all that it leads to.
pub spec fn Bond.holds_at(self, way: Way, own: Str, other: Str, whole: Part, saved: Tree) -> Bool {
  holder = way.part_in(whole) else return true
  now = way.value_in(saved) else return true
  rest = @rest_at(way.route()) else return true
  was = holder.history.original
  if holder.edited is none { return true }  // An omitted value is saved whole, by `is_faithful`.
  if rest.size == 0 {
    return not holder.keeps(@rule, @means) or is_untouched(was, now, rest)
  }

  member = holder.member(own) else return true
  path = past_member(rest, other) else return true
  other == own
    or not member.keeps(@rule, @means)
    or is_untouched(was.member_named(other), now.member_named(other), path)
}

// One of a rule's bound paths that doesn't begin with /. `field` is the steps that the caller
// wrote.
pub data Neighbor { rule: RuleIndex, binding: Binding, path: Text, field: List<Step>, means: Means }

pub spec fn Neighbor.is_among(self, rules: [Rule]) -> Bool {
  rules.get(@rule) is some(rule)
    and rule.bindings.has(@binding)
    and @binding.says(rule.pattern, @path)
    and not @path.starts_with("/")
    and patterns.parse_beside(@path, []) returns steps
    and steps == @field
}

// Take any object whose member `own` is kept, and is where the rule's path ends. All that the bound
// path leads to from that object, through any other member, is as it was.
pub spec fn Neighbor.holds_at(
  self,
  way: Way,
  own: Str,
  other: Str,
  whole: Part,
  saved: Tree,
) -> Bool {
  holder = way.part_in(whole) else return true
  now = way.value_in(saved) else return true
  member = holder.member(own) else return true
  rest = member.history.scope.rest_of_rule(@rule) else return true
  path = past_member(@field, other) else return true
  was = holder.history.original
  if was is not :object(_) or rest.size > 0 { return true }
  other == own
    or not member.keeps(@rule, @means)
    or is_untouched(was.member_named(other), now.member_named(other), path)
}
