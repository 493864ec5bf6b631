// Rules say which values are hidden, and a Cursor follows them down through a record.
import json { Json }
import ./patterns { BadPath, Pattern, Step }

pub type Treatment = secret | omitted

pub type Rule { treatment: Treatment, pattern: Pattern }

pub Rule is Json

// Shows each value at `path` as a placeholder. The viewer may keep it, replace it or remove it.
pub fn Rule.secret(path: Str) -> Rule fails BadPath {
  Rule { treatment: :secret, pattern: patterns.parse(path) }
}

// Leaves each field at `path` out of the copy. The viewer can neither read it nor write it.
pub fn Rule.omit(path: Str) -> Rule fails BadPath {
  pattern = patterns.parse(path)

  // An item that was left out would have no place to go back to, once its list had been edited.
  if pattern.last() is some(:wildcard) { fail BadPath { path, mistake: :omits_every_item } }
  Rule { treatment: :omitted, pattern }
}

// A rule whose path has matched so far, and the steps that it has left.
type Lead { rule: read Rule, rest: [Step] }

// The rules that apply at one place in a record, or may apply further down.
pub type Cursor { leads: List<Lead> }

pub fn Cursor.at_top(rules: [Rule]) -> Cursor {
  var leads = List<Lead>()
  for rule in rules { leads.push(Lead { rule, rest: rule.pattern }) }
  Cursor { leads }
}

pub fn Cursor.member(self, name: Str) -> Cursor {
  var leads = List<Lead>()
  for lead in @leads {
    if patterns.inside_member(lead.rest, name) is some(rest) { leads.push(Lead { ..lead, rest }) }
  }

  Cursor { leads }
}

pub fn Cursor.items(self) -> Cursor {
  var leads = List<Lead>()
  for lead in @leads {
    if patterns.inside_items(lead.rest) is some(rest) { leads.push(Lead { ..lead, rest }) }
  }

  Cursor { leads }
}

// Whether a rule gives the value here this treatment.
pub fn Cursor.has(self, treatment: Treatment) -> Bool {
  @leads.any(lead => lead.rest.is_empty() and lead.rule.treatment == treatment)
}

// Whether a rule could give this treatment to the value here, or to one inside it.
pub fn Cursor.may_reach(self, treatment: Treatment) -> Bool {
  @leads.any(lead => lead.rule.treatment == treatment)
}
