// Refuses an edit that keeps a hidden value but changes a field that it's bound to.
import json { Tree }
import ./locations { Location }
import ./patterns { Step }
import ./refusals { Refused, refused }
import ./rules { Cursor, RuleIndex }
import ./values

// One value at each stage of its round trip.
pub data Versions { original: read Tree, sent: read Tree, edited: read Tree, merged: read Tree }

// The viewer's versions are compared too, so that a secret that's typed again always counts as
// changed. Otherwise the answer would tell the viewer whether they had guessed it.
fn Versions.has_changed(self, field: [Step]) -> Bool fails Refused {
  not (values.agree_at(@sent, @edited, field) and values.agree_at(@original, @merged, field))
}

// How the viewer kept a hidden value.
pub type Means = placeholder(Location) | omission

// The rules whose values were put back within one part of a record. Values that share a rule share
// the bindings that are checked from there up, so the first one stands for them all.
pub data Kept { first_by_rule: Map<RuleIndex, Means> = Map() }

pub fn Kept.add(edit self, value: Tree, cursor: Cursor, means: Means) {
  for rule in cursor.rules_within(value) { _ = @first_by_rule.get_or_insert(rule, means) }
}

pub fn Kept.add_all(edit self, other: Kept) {
  for rule, means in other.first_by_rule { _ = @first_by_rule.get_or_insert(rule, means) }
}

// Each binding is checked at the innermost value that holds both the hidden value and the field. So
// it's compared with the same item's old field, wherever that item has moved to.
pub fn Kept.check_bindings(self, versions: Versions, cursor: Cursor, location: Location)
    fails Refused {
  for rule, means in @first_by_rule {
    for field in cursor.bound_fields(rule, versions.original is :list(_)) {
      if versions.has_changed(field) { fail refusal(means, location, field) }
    }
  }
}

// A viewer can type a secret again. They mustn't learn of an omitted field, so they're pointed to
// the field that they changed, as far as its first wildcard.
fn refusal(means: Means, holder: Location, field: [Step]) -> Refused {
  if means is :placeholder(secret) { return refused(:stale_secret, secret) }
  var changed = holder
  for step in field {
    :name(name) = step else break
    changed = changed.member(name)
  }

  refused(:locked_field, changed)
}
