// What the rules say about one place in a record. These definitions are for claims, and use none of
// the code that they judge.
import json { Tree }
import ../patterns { Pattern, Step }
import ../rules { Binding, Rule, RuleIndex, Treatment }
import ./trees { leads_somewhere }

// The way from the top of a record to a place in it. Rules don't tell a list's items apart.
pub spec type Route = top | member(Route, Text) | item(Route)

// What's left of a path at the end of the route, or none if it doesn't lead that far.
pub spec fn Route.rest_of(self, path: [Step]) -> [Step]? {
  match self {
    :top => path
    :member(parent, name) => past_member(try parent.rest_of(path), name)
    :item(parent) => past_item(try parent.rest_of(path))
  }
}

// Whether the route has just gone into a list's items, without using up a step of the path.
pub spec fn Route.has_skipped_list(self, path: [Step]) -> Bool {
  self is :item(parent) and parent.rest_of(path) is some(rest) and rest.first() is some(:name(_))
}

pub spec fn past_member(path: [Step], name: Str) -> [Step]? {
  if path.size == 0 or path[0] is :name(wanted) and wanted != name { return none }
  path[1..]
}

pub spec fn past_item(path: [Step]) -> [Step]? {
  if path.size == 0 { return none }
  if path[0] is :wildcard { path[1..] } else { path }
}

pub spec data Scope { rules: List<Rule>, route: Route }

pub spec fn Scope.at_top(rules: [Rule]) -> Scope { Scope { rules, route: :top } }

pub spec fn Scope.member(self, name: Str) -> Scope {
  Scope { ..self, route: :member(@route, name) }
}

pub spec fn Scope.items(self) -> Scope { Scope { ..self, route: :item(@route) } }

// Whether the path of such a rule ends here.
pub spec fn Scope.has(self, treatment: Treatment) -> Bool {
  opaque
  any rule in @rules {
    rule.treatment == treatment and @route.rest_of(rule.pattern) is some(rest) and rest.size == 0
  }
}

// Whether the path of such a rule ends here or passes through.
pub spec fn Scope.may_reach(self, treatment: Treatment) -> Bool {
  opaque
  any rule in @rules {
    rule.treatment == treatment and @route.rest_of(rule.pattern) is not none
  }
}

pub spec fn Scope.omits(self, name: Str) -> Bool { @member(name).has(:omitted) }

pub spec fn Scope.visible(self, names: [Text]) -> [Text] { names.filter(name => not @omits(name)) }

pub spec fn Scope.needs_tag(self) -> Bool {
  @route is :item(_) and (@may_reach(:secret) or @may_reach(:omitted) or @may_reach(:key))
}

// The member that's the key of the item here. The first rule to name one counts.
pub spec fn Scope.key_name(self) -> Text? {
  opaque
  @key_named_by(@rules[try @rules.find_where(rule => @key_named_by(rule) is not none)])
}

pub spec fn Scope.key_rule(self) -> Int? {
  opaque
  @rules.find_where(rule => @key_named_by(rule) is not none)
}

pub spec fn Scope.key_named_by(self, rule: Rule) -> Text? {
  if rule.treatment == :key and @route.rest_of(rule.pattern) is some([:name(name)]) { return name }
  none
}

// Whether the next step of a secret or omitting rule's path is this very name.
pub spec fn Scope.hides_by_name(self, name: Str) -> Bool {
  opaque
  any rule in @rules {
    rule.treatment != :key
      and @route.rest_of(rule.pattern) is some(rest)
      and begins_with(rest, name)
  }
}

pub spec fn begins_with(path: [Step], name: Str) -> Bool {
  path.first() is some(:name(first)) and first == name
}

// Whether a rule hides `value`, which is here, or something inside it.
pub spec fn Scope.hides_part_of(self, index: RuleIndex, value: Tree) -> Bool {
  @rest_of_rule(index) is some(rest) and leads_somewhere(value, rest)
}

pub spec fn Scope.rest_of_rule(self, index: RuleIndex) -> [Step]? {
  @route.rest_of((try @rules.get(index)).pattern)
}

// Those of a rule's bound fields whose paths part from its own here, as paths from here.
pub spec fn Scope.bound_fields(self, index: RuleIndex, is_list: Bool) -> [List<Step>] {
  opaque
  rule = @rules.get(index) else return []
  forks = rule.bindings
    .filter(binding => @route.is_fork(rule, binding, is_list))
    .map(binding => binding.field)
  hides_each_member = not is_list and @route.rest_of(rule.pattern) is some([:wildcard])
  if hides_each_member { forks + written_beside(rule) } else { forks }
}

// Whether `path` is what's left here of any bound path.
pub spec fn Route.binds(self, rules: [Rule], path: [Step], is_list: Bool) -> Bool {
  scope = Scope { rules, route: self }
  @inherits(rules, path) or any rule: RuleIndex {
    scope.rest_of_rule(rule) is not none and scope.bound_fields(rule, is_list).has(path)
  }
}

// The same, for one that parted from its rule's path further up.
pub spec fn Route.inherits(self, rules: [Rule], path: [Step]) -> Bool {
  match self {
    :top => false
    :member(parent, name) => any whole: Pattern {
      parent.binds(rules, whole, false) and past_member(whole, name) == some(path)
    }
    :item(parent) => any whole: Pattern {
      parent.binds(rules, whole, true) and past_item(whole) == some(path)
    }
  }
}

// Those of a rule's bound paths that may have been written without a / in front, as they were
// written. Each was put after the steps that come before the rule's last name.
pub spec fn written_beside(rule: Rule) -> [List<Step>] {
  rule.bindings.filter_map(binding => as_relative(binding, rule.pattern))
}

pub spec fn as_relative(binding: Binding, hidden: [Step]) -> List<Step>? {
  start = hidden.find_last_where(step => step is :name(_)) else 0
  if binding.is_beside is not some(false) and start <= binding.shared <= hidden.size {
    hidden[start..binding.shared] + binding.field
  } else {
    none
  }
}

pub spec fn Route.is_fork(self, rule: Rule, binding: Binding, is_list: Bool) -> Bool {
  rest = @rest_of(rule.pattern) else return false
  if binding.shared + rest.size != rule.pattern.size { return false }
  is_outermost = not @has_skipped_list(rule.pattern)
  is_innermost = not (is_list and rest.first() is some(:name(_)))
  match binding.field.first() {
    none => is_outermost
    some(:wildcard) if binding.is_beside is some(false) => is_outermost
    some(:wildcard) if binding.is_beside is none => is_outermost or is_innermost
    else => is_innermost
  }
}

pub spec fn has_hidden(value: Tree, scope: Scope) -> Bool {
  scope.has(:omitted) or match value {
    :null => false
    _ if scope.has(:secret) => true
    :bool(_) | :number(_) | :text(_) => false
    :list(items) => any item in items { has_hidden(item, scope.items()) }
    :object(fields) => any index, name in fields.names {
      has_hidden(fields.values[index], scope.member(name))
    }
  }
}
