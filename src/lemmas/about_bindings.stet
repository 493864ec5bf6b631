// Lemmas that an edit which honors its bindings, as kept_values.stet defines that, does none of the
// harm that bound_values.stet describes.
import json { Tree }
import ../definitions/bound_values { Bond, Neighbor, Way, is_untouched }
import ../definitions/equality { agree, agree_in_member }
import ../definitions/kept_values { Part }
import ../definitions/scopes { Route, Scope, as_relative, past_member, written_beside }
import ../definitions/trees { items_in, leads_somewhere }
import ../patterns { Step }

pub proof fn honoring_is_enough(
  whole: Part,
  saved: Tree,
  bond: Bond,
  way: Way,
  own: Str,
  other: Str,
) {
  require whole.honors_bindings(saved), whole.history.scope.route is :top
  require bond.is_among(whole.history.scope.rules)
  claim bond.holds_at(way, own, other, whole, saved)

  nothing_on_the_way_is_stale(whole, saved, bond, way)
  agreeing_is_untouched(way.part_in(whole)?.history.original, way.value_in(saved), [])
  if way.part_in(whole) is some(part)
      and way.value_in(saved) is some(value)
      and bond.rest_at(way.route()) is some(field)
      and past_member(field, other) is some(inside) {
    members_of_fresh_are_fresh(part, value, field, bond, own)
    prove if part.member(own) is some(kept) and kept.keeps(bond.rule, bond.means) and other != own {
      not part.has_changed_in(value, field, other)
        and agree_in_member(part.history.original, value, field, other)
    }

    agreeing_is_untouched(
      part.history.original.member_named(other),
      value.member_named(other),
      inside,
    )
  }
}

pub proof fn honoring_keeps_neighbors(
  whole: Part,
  saved: Tree,
  neighbor: Neighbor,
  way: Way,
  own: Str,
  other: Str,
) {
  require whole.honors_bindings(saved), whole.history.scope.route is :top
  claim if neighbor.is_among(whole.history.scope.rules) {
    neighbor.holds_at(way, own, other, whole, saved)
  }

  if not neighbor.is_among(whole.history.scope.rules) { return }
  parts_honor_bindings(whole, saved, way)
  holder = way.part_in(whole) else return
  now = way.value_in(saved) else return
  member = holder.member(own) else return
  rest = member.history.scope.rest_of_rule(neighbor.rule) else return
  path = past_member(neighbor.field, other) else return
  was = holder.history.original
  if was is not :object(_) or rest.size > 0 or other == own { return }
  if not member.keeps(neighbor.rule, neighbor.means) { return }
  neighbor_is_checked(holder.history.scope, neighbor, own, other)
  prove holder.honors(now, neighbor.field, neighbor.rule)
  prove not holder.is_stale(now, neighbor.field, neighbor.rule, neighbor.means)
  prove not holder.is_stale_in(own, now, neighbor.field, neighbor.rule, neighbor.means)
  prove not holder.has_changed_in(now, neighbor.field, other)
  agreeing_is_untouched(was.member_named(other), now.member_named(other), path)
}

// The path is checked in the object that holds the hidden field, unless it leads only into that
// field.
proof fn neighbor_is_checked(scope: Scope, neighbor: Neighbor, own: Str, other: Str) {
  require neighbor.is_among(scope.rules)
  require scope.member(own).rest_of_rule(neighbor.rule) is some([])
  require other != own, past_member(neighbor.field, other) is not none
  claim scope.bound_fields(neighbor.rule, false).has(neighbor.field)

  rule = scope.rules[neighbor.rule]
  shared_steps_go_together(scope.route, rule.pattern, rule.pattern, 0)
  prove as_relative(neighbor.binding, rule.pattern) == neighbor.field
  if rule.pattern.last() is some(:wildcard) {
    prove written_beside(rule).has(neighbor.field)
  } else {
    prove neighbor.binding.field == neighbor.field
    prove scope.route.is_fork(rule, neighbor.binding, false)
  }
}

proof fn nothing_on_the_way_is_stale(whole: Part, saved: Tree, bond: Bond, way: Way) {
  require whole.honors_bindings(saved), whole.history.scope.route is :top
  require bond.is_among(whole.history.scope.rules)
  claim if way.part_in(whole) is some(part)
      and way.value_in(saved) is some(value)
      and bond.rest_at(way.route()) is some(rest) {
    not part.is_stale(value, rest, bond.rule, bond.means)
  }

  parts_honor_bindings(whole, saved, way)
  if way is :member(above, name)
      and above.part_in(whole) is some(object)
      and above.value_in(saved) is some(saved_object)
      and bond.rest_at(above.route()) is some(field) {
    members_of_fresh_are_fresh(object, saved_object, field, bond, name)
  }

  if way is :member(parent, _) | :item(parent, _) {
    nothing_on_the_way_is_stale(whole, saved, bond, parent)
    if bond.rest_at(parent.route()) is not none { return }
  }

  if way.part_in(whole) is some(holder)
      and way.value_in(saved) is some(now)
      and bond.rest_at(way.route()) is not none {
    paths_part_together(bond, way.route())
    field_is_checked(holder, now, bond)
  }
}

proof fn parts_honor_bindings(whole: Part, saved: Tree, way: Way) {
  require whole.honors_bindings(saved), whole.history.scope.route is :top
  claim if way.part_in(whole) is some(part) and way.value_in(saved) is some(value) {
    part.honors_bindings(value)
      and part.history.scope.route == way.route()
      and part.history.scope.rules == whole.history.scope.rules
  }
}

proof fn members_of_fresh_are_fresh(part: Part, saved: Tree, field: [Step], bond: Bond, own: Str) {
  claim if not part.is_stale(saved, field, bond.rule, bond.means) and field.size > 0 {
    not part.is_stale_in(own, saved, field, bond.rule, bond.means)
  }
}

// Where the bound path has just used up the shared steps, so has the rule's.
proof fn paths_part_together(bond: Bond, route: Route) {
  require bond.binding.shared <= bond.pattern.size, bond.rest_at(route) is not none
  require if route is :member(parent, _) | :item(parent) { bond.rest_at(parent) is none }
  claim bond.rest_at(route) == some(bond.binding.field)
  claim route.rest_of(bond.pattern) == some(bond.pattern[bond.binding.shared..])
    and not route.has_skipped_list(bond.pattern)

  if route is :member(above, _) | :item(above) {
    shared_steps_go_together(above, bond.path(), bond.pattern, bond.binding.shared)
  }
}

proof fn shared_steps_go_together(route: Route, first: [Step], second: [Step], shared: Int) {
  require 0 <= shared <= min(first.size, second.size), first[..shared] == second[..shared]
  claim if route.rest_of(first) is some(rest) {
    used = first.size - rest.size
    0 <= used
      and rest == first[used..]
      and (used >= shared or route.rest_of(second) == some(second[used..]))
  }

  if route is :member(parent, _) | :item(parent) {
    shared_steps_go_together(parent, first, second, shared)
  }
}

// The check is made either here, or in each item of the lists that both paths skip.
proof fn field_is_checked(part: Part, saved: Tree, bond: Bond) {
  spec scope = part.history.scope
  spec field = bond.binding.field

  require part.honors_bindings(saved), bond.is_among(scope.rules)
  require scope.route.rest_of(bond.pattern) == some(bond.pattern[bond.binding.shared..])
  require field.first() is some(:name(_)) or not scope.route.has_skipped_list(bond.pattern)
  decreases part.weight()

  claim not part.is_stale(saved, field, bond.rule, bond.means)

  if scope.route.is_fork(scope.rules[bond.rule], bond.binding, part.history.original is :list(_)) {
    prove part.bound_fields(bond.rule).has(field)
    return
  }

  prove every index, value in items_in(saved) {
    if part.item(index) is some(inner) { not inner.is_stale(value, field, bond.rule, bond.means) }
  } by {
    if part.item(index) is some(item) { field_is_checked(item, value, bond) }
  }
}

spec fn agree_if_there(before: Tree?, after: Tree?, path: [Step]) -> Bool {
  match (before, after) {
    (some(was), some(now)) => agree(was, now, path)
    (some(only), none) | (none, some(only)) => not leads_somewhere(only, path)
    (none, none) => true
  }
}

spec fn has_any_at(value: Tree?, path: [Step]) -> Bool {
  value is some(tree) and leads_somewhere(tree, path)
}

proof fn agreeing_is_untouched(before: Tree?, after: Tree?, path: [Step]) {
  claim if agree_if_there(before, after, path) { is_untouched(before, after, path) }

  if not agree_if_there(before, after, path) { return }
  prove every way: Way {
    if way.route().rest_of(path) is some(rest) and rest.size == 0 {
      agree_if_there(way.value_in(before), way.value_in(after), rest)
    }
  } by {
    agreement_goes_down(before, after, path, way)
  }
}

proof fn agreement_goes_down(before: Tree?, after: Tree?, path: [Step], way: Way) {
  require agree_if_there(before, after, path)
  claim if way.route().rest_of(path) is some(rest)
      and (has_any_at(way.value_in(before), rest) or has_any_at(way.value_in(after), rest)) {
    agree_if_there(way.value_in(before), way.value_in(after), rest)
  }

  if way is :member(parent, _) | :item(parent, _) {
    agreement_goes_down(before, after, path, parent)
  }

  if way is :member(above, name)
      and above.route().rest_of(path) is some(field)
      and above.value_in(before) is some(was)
      and above.value_in(after) is some(now) {
    prove if field.size > 0 and agree(was, now, field) {
      agree_in_member(was, now, field, name) or was is not :object(_) or now is not :object(_)
    }
  }
}
