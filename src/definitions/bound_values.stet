// The harm that bindings are there to stop: a hidden value that's kept, while a value at its bound
// path is another. Unlike kept_values.stet, this follows the whole path from the top of the record,
// and compares one value at a time, so it doesn't share the code's idea of where to check.
import json { Tree }
import ../patterns { Step }
import ../restore/bindings { Means }
import ../rules { Binding, Rule, RuleIndex }
import ./equality { agree, agree_in_member, is_same }
import ./kept_values { Part }
import ./scopes { Route, Scope, as_relative, past_member, written_beside }
import ./trees { items_in, leads_somewhere }

// The way to one value.
pub type Way = start | member(Way, Text) | item(Way, Int)

pub spec fn Way.route(self) -> Route {
  match self {
    :start => :top
    :member(parent, name) => :member(parent.route(), name)
    :item(parent, _) => :item(parent.route())
  }
}

pub spec fn Way.value_in(self, root: Tree?) -> Tree? {
  match self {
    :start => root
    :member(parent, name) => (try parent.value_in(root)).member_named(name)
    :item(parent, index) => items_in(try parent.value_in(root)).get(index)
  }
}

// The part's history is its own item's, wherever that has moved from.
pub spec fn Way.part_in(self, whole: Part) -> Part? {
  match self {
    :start => whole
    :member(parent, name) => (try parent.part_in(whole)).member(name)
    :item(parent, index) => (try parent.part_in(whole)).item(index)
  }
}

// One binding of one hidden value, which `rule` hides and the viewer may keep by `means`.
pub spec data Bond { rule: RuleIndex, pattern: List<Step>, binding: Binding, means: Means }

// A path that's beside the hidden field and begins with * can't be spelled from the top.
pub spec fn Bond.is_among(self, rules: [Rule]) -> Bool {
  rules.get(@rule) is some(rule)
    and rule.pattern == @pattern
    and rule.bindings.has(@binding)
    and @binding.shared <= @pattern.size
    and not (@binding.is_beside is some(true) and @binding.field.first() is some(:wildcard))
}

pub spec fn Bond.path(self) -> [Step] { @pattern.first_items(@binding.shared) + @binding.field }

// What's left of the bound path at a place that's past the steps which it shares with the rule's.
pub spec fn Bond.rest_at(self, route: Route) -> [Step]? {
  rest = try route.rest_of(@path())
  if rest.size <= @binding.field.size { rest } else { none }
}

// Whether each value that `path` leads to is the same in both, or is in neither.
pub spec fn is_untouched(before: Tree?, after: Tree?, path: [Step]) -> Bool {
  every way: Way {
    if way.route().rest_of(path) is some(rest) and rest.size == 0 {
      match (way.value_in(before), way.value_in(after)) {
        (some(was), some(now)) => is_same(was, now)
        (was, now) => was is none and now is none
      }
    }
  }
}

// Take any list or object on the way to a hidden value that's kept. If the bound path ends there,
// all of it is as it was. If the path turns off into another member, so is all that it leads to.
pub spec fn Bond.holds_at(self, way: Way, own: Str, other: Str, whole: Part, saved: Tree) -> Bool {
  holder = way.part_in(whole) else return true
  now = way.value_in(saved) else return true
  rest = @rest_at(way.route()) else return true
  was = holder.history.original
  if holder.edited is none { return true }  // An omitted value is saved whole, by `is_faithful`.
  if rest.size == 0 {
    return not holder.keeps(@rule, @means) or is_untouched(was, now, rest)
  }

  member = holder.member(own) else return true
  path = past_member(rest, other) else return true
  other == own
    or not member.keeps(@rule, @means)
    or is_untouched(was.member_named(other), now.member_named(other), path)
}

// One of a rule's bound paths that doesn't begin with /. `field` is the steps that the caller
// wrote.
pub data Neighbor { rule: RuleIndex, binding: Binding, path: Text, field: List<Step>, means: Means }

pub spec fn Neighbor.is_among(self, rules: [Rule]) -> Bool {
  rules.get(@rule) is some(rule)
    and rule.bindings.has(@binding)
    and @binding.says(rule.pattern, @path)
    and not @path.starts_with("/")
    and patterns.parse_beside(@path, []) returns steps
    and steps == @field
}

// Take any object whose member `own` is kept, and is where the rule's path ends. All that the bound
// path leads to from that object, through any other member, is as it was.
pub spec fn Neighbor.holds_at(
  self,
  way: Way,
  own: Str,
  other: Str,
  whole: Part,
  saved: Tree,
) -> Bool {
  holder = way.part_in(whole) else return true
  now = way.value_in(saved) else return true
  member = holder.member(own) else return true
  rest = member.history.scope.rest_of_rule(@rule) else return true
  path = past_member(@field, other) else return true
  was = holder.history.original
  if was is not :object(_) or rest.size > 0 { return true }
  other == own
    or not member.keeps(@rule, @means)
    or is_untouched(was.member_named(other), now.member_named(other), path)
}

pub proof fn honoring_is_enough(
  whole: Part,
  saved: Tree,
  bond: Bond,
  way: Way,
  own: Str,
  other: Str,
) {
  require whole.honors_bindings(saved), whole.history.scope.route is :top
  require bond.is_among(whole.history.scope.rules)
  claim bond.holds_at(way, own, other, whole, saved)

  nothing_on_the_way_is_stale(whole, saved, bond, way)
  agreeing_is_untouched(way.part_in(whole)?.history.original, way.value_in(saved), [])
  if way.part_in(whole) is some(part)
      and way.value_in(saved) is some(value)
      and bond.rest_at(way.route()) is some(field)
      and past_member(field, other) is some(inside) {
    members_of_fresh_are_fresh(part, value, field, bond, own)
    prove if part.member(own) is some(kept) and kept.keeps(bond.rule, bond.means) and other != own {
      not part.has_changed_in(value, field, other)
        and agree_in_member(part.history.original, value, field, other)
    }

    agreeing_is_untouched(
      part.history.original.member_named(other),
      value.member_named(other),
      inside,
    )
  }
}

pub proof fn honoring_keeps_neighbors(
  whole: Part,
  saved: Tree,
  neighbor: Neighbor,
  way: Way,
  own: Str,
  other: Str,
) {
  require whole.honors_bindings(saved), whole.history.scope.route is :top
  claim if neighbor.is_among(whole.history.scope.rules) {
    neighbor.holds_at(way, own, other, whole, saved)
  }

  if not neighbor.is_among(whole.history.scope.rules) { return }
  parts_honor_bindings(whole, saved, way)
  holder = way.part_in(whole) else return
  now = way.value_in(saved) else return
  member = holder.member(own) else return
  rest = member.history.scope.rest_of_rule(neighbor.rule) else return
  path = past_member(neighbor.field, other) else return
  was = holder.history.original
  if was is not :object(_) or rest.size > 0 or other == own { return }
  if not member.keeps(neighbor.rule, neighbor.means) { return }
  neighbor_is_checked(holder.history.scope, neighbor, own, other)
  prove holder.honors(now, neighbor.field, neighbor.rule)
  prove not holder.is_stale(now, neighbor.field, neighbor.rule, neighbor.means)
  prove not holder.is_stale_in(own, now, neighbor.field, neighbor.rule, neighbor.means)
  prove not holder.has_changed_in(now, neighbor.field, other)
  agreeing_is_untouched(was.member_named(other), now.member_named(other), path)
}

// The path is checked in the object that holds the hidden field, unless it leads only into that
// field.
proof fn neighbor_is_checked(scope: Scope, neighbor: Neighbor, own: Str, other: Str) {
  require neighbor.is_among(scope.rules)
  require scope.member(own).rest_of_rule(neighbor.rule) is some([])
  require other != own, past_member(neighbor.field, other) is not none
  claim scope.bound_fields(neighbor.rule, false).has(neighbor.field)

  rule = scope.rules[neighbor.rule]
  shared_steps_go_together(scope.route, rule.pattern, rule.pattern, 0)
  prove as_relative(neighbor.binding, rule.pattern) == neighbor.field
  if rule.pattern.last() is some(:wildcard) {
    prove written_beside(rule).has(neighbor.field)
  } else {
    prove neighbor.binding.field == neighbor.field
    prove scope.route.is_fork(rule, neighbor.binding, false)
  }
}

proof fn nothing_on_the_way_is_stale(whole: Part, saved: Tree, bond: Bond, way: Way) {
  require whole.honors_bindings(saved), whole.history.scope.route is :top
  require bond.is_among(whole.history.scope.rules)
  claim if way.part_in(whole) is some(part)
      and way.value_in(saved) is some(value)
      and bond.rest_at(way.route()) is some(rest) {
    not part.is_stale(value, rest, bond.rule, bond.means)
  }

  parts_honor_bindings(whole, saved, way)
  if way is :member(above, name)
      and above.part_in(whole) is some(object)
      and above.value_in(saved) is some(saved_object)
      and bond.rest_at(above.route()) is some(field) {
    members_of_fresh_are_fresh(object, saved_object, field, bond, name)
  }

  if way is :member(parent, _) | :item(parent, _) {
    nothing_on_the_way_is_stale(whole, saved, bond, parent)
    if bond.rest_at(parent.route()) is not none { return }
  }

  if way.part_in(whole) is some(holder)
      and way.value_in(saved) is some(now)
      and bond.rest_at(way.route()) is not none {
    paths_part_together(bond, way.route())
    field_is_checked(holder, now, bond)
  }
}

proof fn parts_honor_bindings(whole: Part, saved: Tree, way: Way) {
  require whole.honors_bindings(saved), whole.history.scope.route is :top
  claim if way.part_in(whole) is some(part) and way.value_in(saved) is some(value) {
    part.honors_bindings(value)
      and part.history.scope.route == way.route()
      and part.history.scope.rules == whole.history.scope.rules
  }
}

proof fn members_of_fresh_are_fresh(part: Part, saved: Tree, field: [Step], bond: Bond, own: Str) {
  claim if not part.is_stale(saved, field, bond.rule, bond.means) and field.size > 0 {
    not part.is_stale_in(own, saved, field, bond.rule, bond.means)
  }
}

// Where the bound path has just used up the shared steps, so has the rule's.
proof fn paths_part_together(bond: Bond, route: Route) {
  require bond.binding.shared <= bond.pattern.size, bond.rest_at(route) is not none
  require if route is :member(parent, _) | :item(parent) { bond.rest_at(parent) is none }
  claim bond.rest_at(route) == some(bond.binding.field)
  claim route.rest_of(bond.pattern) == some(bond.pattern[bond.binding.shared..])
    and not route.has_skipped_list(bond.pattern)

  if route is :member(above, _) | :item(above) {
    shared_steps_go_together(above, bond.path(), bond.pattern, bond.binding.shared)
  }
}

proof fn shared_steps_go_together(route: Route, first: [Step], second: [Step], shared: Int) {
  require 0 <= shared <= min(first.size, second.size), first[..shared] == second[..shared]
  claim if route.rest_of(first) is some(rest) {
    used = first.size - rest.size
    0 <= used
      and rest == first[used..]
      and (used >= shared or route.rest_of(second) == some(second[used..]))
  }

  if route is :member(parent, _) | :item(parent) {
    shared_steps_go_together(parent, first, second, shared)
  }
}

// The check is made either here, or in each item of the lists that both paths skip.
proof fn field_is_checked(part: Part, saved: Tree, bond: Bond) {
  spec scope = part.history.scope
  spec field = bond.binding.field

  require part.honors_bindings(saved), bond.is_among(scope.rules)
  require scope.route.rest_of(bond.pattern) == some(bond.pattern[bond.binding.shared..])
  require field.first() is some(:name(_)) or not scope.route.has_skipped_list(bond.pattern)
  decreases part.weight()

  claim not part.is_stale(saved, field, bond.rule, bond.means)

  if scope.route.is_fork(scope.rules[bond.rule], bond.binding, part.history.original is :list(_)) {
    prove part.bound_fields(bond.rule).has(field)
    return
  }

  prove every index, value in items_in(saved) {
    if part.item(index) is some(inner) { not inner.is_stale(value, field, bond.rule, bond.means) }
  } by {
    if part.item(index) is some(item) { field_is_checked(item, value, bond) }
  }
}

spec fn agree_if_there(before: Tree?, after: Tree?, path: [Step]) -> Bool {
  match (before, after) {
    (some(was), some(now)) => agree(was, now, path)
    (some(only), none) | (none, some(only)) => not leads_somewhere(only, path)
    (none, none) => true
  }
}

spec fn has_any_at(value: Tree?, path: [Step]) -> Bool {
  value is some(tree) and leads_somewhere(tree, path)
}

proof fn agreeing_is_untouched(before: Tree?, after: Tree?, path: [Step]) {
  claim if agree_if_there(before, after, path) { is_untouched(before, after, path) }

  if not agree_if_there(before, after, path) { return }
  prove every way: Way {
    if way.route().rest_of(path) is some(rest) and rest.size == 0 {
      agree_if_there(way.value_in(before), way.value_in(after), rest)
    }
  } by {
    agreement_goes_down(before, after, path, way)
  }
}

proof fn agreement_goes_down(before: Tree?, after: Tree?, path: [Step], way: Way) {
  require agree_if_there(before, after, path)
  claim if way.route().rest_of(path) is some(rest)
      and (has_any_at(way.value_in(before), rest) or has_any_at(way.value_in(after), rest)) {
    agree_if_there(way.value_in(before), way.value_in(after), rest)
  }

  if way is :member(parent, _) | :item(parent, _) {
    agreement_goes_down(before, after, path, parent)
  }

  if way is :member(above, name)
      and above.route().rest_of(path) is some(field)
      and above.value_in(before) is some(was)
      and above.value_in(after) is some(now) {
    prove if field.size > 0 and agree(was, now, field) {
      agree_in_member(was, now, field, name) or was is not :object(_) or now is not :object(_)
    }
  }
}
