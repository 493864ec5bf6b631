// Rules say which values are hidden and which are keys, and a Cursor follows them down through a
// record.
import json { Json, Tree }
import ./definitions/scopes { Scope, written_beside }
import ./patterns { BadPath, Pattern, Step }
import ./values

pub type Treatment = secret | omitted | key

// A field that a hidden value is bound to. Its path has its first `shared` steps in common with the
// rule's, and those lead to the same item. `field` is the rest of it. A path that `is_beside` the
// hidden field begins in the object that holds it, so a wildcard there never stands for items. A
// rule that an older version stored doesn't say which it is.
pub data Binding { shared: Size, field: Pattern, is_beside: Bool? }

pub type Rule {
  internal readonly treatment: Treatment,
  internal readonly pattern: Pattern,
  internal readonly bindings: List<Binding>,
}
  // Any other rule would silently leave a value in view or unbound.
  claim @treatment == :secret or @pattern.last() is some(:name(_))
  claim every binding in @bindings { binding.shared <= @pattern.size }
  claim @treatment != :key or @bindings.is_empty()

pub Rule is Json

// Shows each value at `path` as a placeholder. The viewer may replace it or remove it, and may keep
// it only while the fields in `bound_to` stay as they were. If `path` ends with `*`, a bound path
// that doesn't begin with / binds both beside the last name in `path` and beside each hidden
// member.
pub fn Rule.secret(path: Str, bound_to: [Str] = []) -> Rule fails BadPath {
  claim if succeeds { result.says(:secret, path, bound_to) }

  parse_rule(:secret, path, bound_to)
}

// Leaves each field at `path` out of the copy. The viewer can neither read it nor write it, and so
// can't change the fields in `bound_to` while it's there.
pub fn Rule.omit(path: Str, bound_to: [Str] = []) -> Rule fails BadPath {
  claim if succeeds { result.says(:omitted, path, bound_to) }

  parse_rule(:omitted, path, bound_to)
}

// Names the member that tells a list's items apart, as /servers/*/id does, so that `merge` can
// match them with the items that are stored now. It also stands in for a tag that a page has
// dropped. It hides nothing.
pub fn Rule.key(path: Str) -> Rule fails BadPath {
  claim if succeeds { result.says(:key, path, []) }

  parse_rule(:key, path, [])
}

spec fn Rule.says(self, treatment: Treatment, path: Str, bound_to: [Str]) -> Bool {
  @treatment == treatment
    and patterns.parse(path) returns pattern
    and @pattern == pattern
    and @bindings.size == bound_to.size
    and every index, binding in @bindings { binding.says(@pattern, bound_to[index]) }
}

pub spec fn Binding.says(self, hidden: [Step], path: Str) -> Bool {
  patterns.parse_beside(path, hidden) returns steps
    and @shared <= hidden.size
    and hidden[..@shared] + @field == steps
    and (@field.size == 0 or hidden.get(@shared) != @field[0])
    and @is_beside == some(not path.starts_with("/"))
}

fn parse_rule(treatment: Treatment, path: Str, bound_to: [Str]) -> Rule fails BadPath {
  proved require treatment != :key or bound_to.is_empty()

  pattern = patterns.parse(path)

  // An item that was left out would have no place to go back to, once its list had been edited.
  if treatment == :omitted and pattern.last() is not some(:name(_)) {
    fail BadPath { path, mistake: :omits_every_item }
  }

  if treatment == :key and pattern.last() is not some(:name(_)) {
    fail BadPath { path, mistake: :unnamed_key }
  }

  bindings = bound_to.map(field => bind(pattern, field))
  Rule { treatment, pattern, bindings }
}

fn bind(hidden: [Step], path: Str) -> Binding fails BadPath {
  claim if succeeds { result.says(hidden, path) }

  field = patterns.parse_beside(path, hidden)
  var shared = 0
  while shared < min(hidden.size, field.size) and hidden[shared] == field[shared] { shared += 1 }
  Binding { shared, field: field[shared..], is_beside: not path.starts_with("/") }
}

// Returns the bound paths as they were written, except for those that are known to be from the top.
fn Rule.relative_paths(self) -> List<Pattern> {
  claim result == written_beside(self)

  start = patterns.steps_before_last_name(@pattern)
  var paths = List<Pattern>()
  for binding in @bindings {
    if binding.is_beside is some(false) or binding.shared < start { continue }
    paths.push(@pattern[start..binding.shared] + binding.field)
  }

  paths
}

// A rule's position in the list of rules.
pub type RuleIndex = Size

// A rule whose path has matched so far, and the steps that it has left. It `has_skipped_list` if it
// has gone into a list's items since it last used up a step.
type Lead { index: RuleIndex, rule: read Rule, rest: [Step], has_skipped_list: Bool = false }

spec fn Lead.is_in(self, scope: Scope) -> Bool {
  @index < scope.rules.size
    and @rule == scope.rules[@index]
    and scope.route.rest_of(@rule.pattern) == some(@rest)
    and @has_skipped_list == scope.route.has_skipped_list(@rule.pattern)
}

// Whether a binding's `field` begins at this place.
fn Lead.is_at_fork(self, binding: Binding, is_list: Bool) -> Bool {
  if binding.shared != @rule.pattern.size - @rest.size { return false }

  // A path that ends at a list covers its items too, so they needn't be compared again.
  step = binding.field.first() else return not @has_skipped_list

  // If both paths skip a list, they part inside the item that has the hidden value.
  is_past_lists = not is_list or patterns.first_name(@rest) is none
  if step is :name(_) { return is_past_lists }

  // From the top, a wildcard stands for the items of the first list that the rule's own path skips.
  match binding.is_beside {
    some(false) => not @has_skipped_list
    some(true) => is_past_lists
    none => is_past_lists or not @has_skipped_list  // Either guess could lose the binding.
  }
}

// The rules that apply at one place in a record, or may apply further down.
pub type Cursor {
  leads: List<Lead>,
  pub readonly is_item: Bool,
  pub readonly scope: ProofOnly<Scope>,
}
  claim @is_item == (@scope.route is :item(_))

  // It has a lead for each rule that reaches the place, and for no other.
  claim every lead in @leads { lead.is_in(@scope) }
  claim every index, rule in @scope.rules {
    @scope.route.rest_of(rule.pattern) is none or any lead in @leads { lead.index == index }
  }

  // They're in the order of the rules.
  claim every position, lead in @leads {
    every earlier in 0..position { @leads[earlier].index < lead.index }
  }

pub fn Cursor.at_top(rules: [Rule]) -> Cursor {
  claim result.scope == Scope.at_top(rules)

  var leads = List<Lead>()
  for index, rule in rules { leads.push(Lead { index, rule, rest: rule.pattern }) }
  Cursor { leads, is_item: false, scope: proof_only(Scope.at_top(rules)) }
}

pub fn Cursor.member(self, name: Str) -> Cursor {
  claim result.scope == @scope.member(name)

  var leads = List<Lead>()
  for lead in @leads {
    if patterns.inside_member(lead.rest, name) is some(rest) {
      leads.push(Lead { ..lead, rest, has_skipped_list: false })
    }
  }

  Cursor { leads, is_item: false, scope: proof_only(@scope.member(name)) }
}

pub fn Cursor.items(self) -> Cursor {
  claim result.scope == @scope.items()

  var leads = List<Lead>()
  for lead in @leads {
    if patterns.inside_items(lead.rest) is some(rest) {
      has_skipped_list = patterns.first_name(lead.rest) is not none
      leads.push(Lead { ..lead, rest, has_skipped_list })
    }
  }

  Cursor { leads, is_item: true, scope: proof_only(@scope.items()) }
}

// Whether a rule gives the value here this treatment.
pub fn Cursor.has(self, treatment: Treatment) -> Bool {
  claim result == @scope.has(treatment)

  @leads.any(lead => lead.rest.is_empty() and lead.rule.treatment == treatment)
}

// Whether a rule could give this treatment to the value here, or to one inside it.
pub fn Cursor.may_reach(self, treatment: Treatment) -> Bool {
  claim result == @scope.may_reach(treatment)

  @leads.any(lead => lead.rule.treatment == treatment)
}

// Whether a rule could hide the value here, or one inside it.
pub fn Cursor.may_hide(self) -> Bool { @may_reach(:secret) or @may_reach(:omitted) }

// Whether an object here is sent with a tag. This goes by the rules and not by what the item holds,
// or a tag would give an omitted field away.
pub fn Cursor.needs_tag(self) -> Bool {
  claim result == @scope.needs_tag()

  @is_item and (@may_hide() or @may_reach(:key))
}

// A key rule, and the member that it names.
pub data KeyRule { index: RuleIndex, name: Str }

// Returns the rule that names the key of the item here. The first to name one counts.
pub fn Cursor.key_rule(self) -> KeyRule? {
  claim match result {
    some(key) => @scope.key_rule() == key.index and @scope.key_name() == key.name
    none => @scope.key_rule() is none and @scope.key_name() is none
  }

  for lead in @leads {
    if lead.rule.treatment == :key and lead.rest is [:name(name)] {
      return KeyRule { index: lead.index, name }
    }
  }

  none
}

// Returns the names that the paths of secret and omitting rules give the members here.
pub fn Cursor.hiding_names(self) -> List<Str> {
  claim every name: Text { result.has(name) == @scope.hides_by_name(name) }

  @leads.filter_map(lead => {
    if lead.rule.treatment == :key { none } else { patterns.first_name(lead.rest) }
  })
}

// Returns the rules that reach this place.
pub fn Cursor.rules(self) -> List<RuleIndex> {
  claim every rule: RuleIndex { result.has(rule) == (@scope.rest_of_rule(rule) is not none) }

  @leads.map(lead => lead.index)
}

// Returns the rules that hide the value here or a part of it, since keeping a value keeps its
// parts.
pub fn Cursor.rules_within(self, value: Tree) -> List<RuleIndex> {
  claim every rule: RuleIndex { result.has(rule) == @scope.hides_part_of(rule, value) }

  @leads.filter(lead => values.has_any_at(value, lead.rest)).map(lead => lead.index)
}

// Returns those of a rule's bound fields whose paths part from its own here, as paths from here.
pub fn Cursor.bound_fields(self, rule: RuleIndex, is_list: Bool) -> List<Pattern> {
  claim result == @scope.bound_fields(rule, is_list)

  lead = @leads.first_where(each => each.index == rule) else panic("the rule reaches this place")
  var fields = List<Pattern>()
  for binding in lead.rule.bindings {
    if lead.is_at_fork(binding, is_list) { fields.push(binding.field) }
  }

  // A final wildcard also binds beside each member that it hides. That's worked out here, and isn't
  // kept in the rule, so that it holds for a rule that an older version stored.
  if lead.rest is [:wildcard] and not is_list { fields.append(lead.rule.relative_paths()) }

  fields
}
