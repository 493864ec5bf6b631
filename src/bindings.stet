// Refuses an edit that keeps a hidden value but changes a field that it's bound to.
import json { Tree }
import ./locations { Location }
import ./patterns { Step }
import ./refusals { Refused, refused }
import ./rules { Cursor, RuleIndex }
import ./values { items_of }

// One value at each stage of its round trip.
pub data Versions { original: read Tree, sent: read Tree, edited: read Tree, merged: read Tree }

// The viewer's versions are compared too, so that a secret that's typed again always counts as
// changed. Otherwise the answer would tell the viewer whether they had guessed it.
fn Versions.has_changed(self) -> Bool {
  not (values.agree_at(@sent, @edited, []) and values.agree_at(@original, @merged, []))
}

// The same for an object, member by member.
fn Versions.changed_members(self, field: [Step]) -> List<Text> {
  values.changed_members(@sent, @edited, field) + values.changed_members(@original, @merged, field)
}

// Returns none for an omitted member, which comes back just as it was.
fn Versions.member(self, name: Str) -> Versions? {
  Versions {
    original: try @original.get(name),
    sent: try @sent.get(name),
    edited: try @edited.get(name),
    merged: try @merged.get(name),
  }
}

fn Versions.item(self, index: Int, origin: Int) -> Versions {
  Versions {
    original: items_of(@original)[origin],
    sent: items_of(@sent)[origin],
    edited: items_of(@edited)[index],
    merged: items_of(@merged)[index],
  }
}

// How the viewer kept a hidden value.
pub type Means = placeholder(Location) | omission

// The hidden values that were put back within one part of a record: the first for each rule, and
// the items or members that have any.
pub type Kept {
  first_by_rule: Map<RuleIndex, Means> = Map(),
  items: List<KeptItem> = [],
  members: List<KeptMember> = [],
}

type KeptItem { index: Int, origin: Int, kept: Kept }
type KeptMember { name: Text, kept: Kept }

pub fn Kept.new() -> Kept { Kept {} }

pub fn Kept.add(edit self, value: Tree, cursor: Cursor, means: Means) {
  for rule in cursor.rules_within(value) { _ = @first_by_rule.get_or_insert(rule, means) }
}

pub fn Kept.add_item(edit self, index: Int, origin: Int, take kept: Kept) {
  if kept.first_by_rule.is_empty() { return }
  @add_rules_of(kept)
  @items.push(KeptItem { index, origin, kept })
}

pub fn Kept.add_member(edit self, name: Str, take kept: Kept) {
  if kept.first_by_rule.is_empty() { return }
  @add_rules_of(kept)
  @members.push(KeptMember { name, kept })
}

fn Kept.add_rules_of(edit self, part: Kept) {
  for rule, means in part.first_by_rule { _ = @first_by_rule.get_or_insert(rule, means) }
}

// Checks the bindings whose paths part from their rules' here.
pub fn Kept.check_bindings(self, versions: Versions, cursor: Cursor, location: Location)
    fails Refused {
  for rule, _ in @first_by_rule {
    for field in cursor.bound_fields(rule, versions.original is :list(_)) {
      if @first_stale(rule, field, versions, location) is some(stale) { fail stale.refusal() }
    }
  }
}

// A hidden value that was kept, and where a field that it's bound to has changed.
type Stale { means: Means, changed: Location }

// A viewer can type a secret again. They mustn't learn of an omitted field, so they're pointed to
// the field that they changed.
fn Stale.refusal(self) -> Refused {
  match @means {
    :placeholder(secret) => refused(:stale_secret, secret)
    :omission => refused(:locked_field, @changed)
  }
}

// Follows `field` toward each of a rule's values. In a list that holds the value it means only that
// value's item, wherever the item has moved to. Anywhere else it means all that it leads to.
fn Kept.first_stale(
  self,
  rule: RuleIndex,
  field: [Step],
  versions: Versions,
  location: Location,
) -> Stale? {
  first = try @first_by_rule.get(rule)
  field_in_item = patterns.inside_items(field) else {
    return if versions.has_changed() { Stale { means: first, changed: location } } else { none }
  }

  if not @members.is_empty() {
    return @first_stale_in_members(rule, field, versions, location)
  }

  // A value that was put back whole has no items here either, and nothing in it has changed.
  for item in @items {
    own = versions.item(item.index, item.origin)
    stale = item.kept.first_stale(rule, field_in_item, own, location.item(item.index))
    if stale is not none { return stale }
  }

  none
}

fn Kept.first_stale_in_members(
  self,
  rule: RuleIndex,
  field: [Step],
  versions: Versions,
  location: Location,
) -> Stale? {
  changed_names = versions.changed_members(field)
  for member in @members {
    means = member.kept.first_by_rule.get(rule) else continue
    if changed_names.any(name => name != member.name) {
      return Stale { means, changed: up_to_wildcard(location, field) }
    }

    // The value's own member may hold a list, whose moves can both hide a change and look like one.
    rest = patterns.inside_member(field, member.name) else continue
    own = versions.member(member.name) else continue
    stale = member.kept.first_stale(rule, rest, own, location.member(member.name)) else continue
    return if field[0] is :wildcard { Stale { ..stale, changed: location } } else { stale }
  }

  none
}

fn up_to_wildcard(holder: Location, field: [Step]) -> Location {
  var location = holder
  for step in field {
    :name(name) = step else break
    location = location.member(name)
  }

  location
}
