// Refuses an edit that keeps a hidden value but changes a field that it's bound to.
import json { Tree }
import ../definitions/kept_values { Part }
import ../definitions/refusal_grounds { breaks_binding, is_along, past_names }
import ../definitions/scopes { past_item }
import ../definitions/trees { items_in }
import ../locations { Location }
import ../patterns { Step }
import ../refusals { Refused, refused }
import ../rules { Cursor, RuleIndex }
import ../values { items_of }
import ./displacement

// One value at each stage of its round trip.
pub data Versions {
  original: read Tree,
  sent: read Tree,
  edited: read Tree,
  restored: read Tree,
  tag_name: Str,
}

// The viewer's versions are compared too, so that a secret that's typed again always counts as
// changed. Otherwise the answer would tell the viewer whether they had guessed it.
fn Versions.has_changed(self) -> Bool {
  not (values.agree_at(@sent, @edited, []) and values.agree_at(@original, @restored, []))
}

// The same for an object, member by member. A hidden value whose place another has taken counts as
// changed too, or the answer would tell the viewer whether the two are equal.
fn Versions.changed_members(self, field: [Step]) -> List<Text> {
  values.changed_members(@sent, @edited, field)
    + values.changed_members(@original, @restored, field)
    + displacement.displaced_members(@original, @sent, @edited, field, @tag_name)
}

fn Versions.member(self, name: Str) -> Versions? {
  Versions {
    ..self,
    original: try @original.get(name),
    sent: try @sent.get(name),
    edited: try @edited.get(name),
    restored: try @restored.get(name),
  }
}

fn Versions.item(self, index: Int, origin: Int) -> Versions {
  Versions {
    ..self,
    original: items_of(@original)[origin],
    sent: items_of(@sent)[origin],
    edited: items_of(@edited)[index],
    restored: items_of(@restored)[index],
  }
}

// How the viewer kept a hidden value.
pub type Means = placeholder(Location) | omission

// The hidden values that were put back within one part of a record: the first for each rule, and
// the items or members that have any.
pub type Kept {
  first_by_rule: Map<RuleIndex, Means> = Map(),
  items: List<KeptItem> = [],
  members: List<KeptMember> = [],
  pub readonly part: ProofOnly<Part>,
}
  // All that it records was really kept.
  claim every rule, means in @first_by_rule { @part.keeps(rule, means) }
  claim every item in @items {
    @part.item(item.index) == item.kept.part
      and item.kept.is_complete()
      and item.kept.part.edited is some(value)
      and @part.history.roster().origin_of(value) == item.origin
  }
  claim every member in @members {
    @part.member(member.name) == member.kept.part
      and member.kept.is_complete()
      and member.is_omitted == (member.kept.part.edited is none)
  }

type KeptItem { index: Int, origin: Int, kept: Kept }
type KeptMember { name: Text, is_omitted: Bool, kept: Kept }

pub fn Kept.new(part: ProofOnly<Part>) -> Kept { Kept { part } }

pub fn Kept.add(edit self, value: Tree, cursor: Cursor, means: Means) {
  proved require @part.means() == means
    and value == @part.history.original
    and cursor.scope == @part.history.scope
  claim @part == old @part and @is_complete()

  for rule in cursor.rules_within(value) { _ = @first_by_rule.get_or_insert(rule, means) }
}

pub fn Kept.add_item(edit self, index: Int, origin: Int?, take kept: Kept) {
  proved require @part.item(index) == kept.part and kept.is_complete()
  proved require kept.part.edited is some(value)
    and @part.history.roster().origin_of(value) == origin
  claim @extends(old self) and @covers_item(index)

  position = origin else return
  if kept.first_by_rule.is_empty() { return }
  add_firsts(edit @first_by_rule, kept.first_by_rule)
  @items.push(KeptItem { index, origin: position, kept })
}

pub fn Kept.add_member(edit self, name: Str, take kept: Kept, is_omitted: Bool = false) {
  proved require @part.member(name) == kept.part and kept.is_complete()
  proved require is_omitted == (kept.part.edited is none)
  claim @extends(old self) and @covers_member(name)

  if kept.first_by_rule.is_empty() { return }
  add_firsts(edit @first_by_rule, kept.first_by_rule)
  @members.push(KeptMember { name, is_omitted, kept })
}

fn add_firsts(edit firsts: Map<RuleIndex, Means>, later: Map<RuleIndex, Means>) {
  claim every rule: RuleIndex {
    firsts.get(rule) == ((old firsts).get(rule) else later.get(rule))
  }

  for rule, means in later { _ = firsts.get_or_insert(rule, means) }
}

// Checks the bindings whose paths part from their rules' here.
pub fn Kept.check_bindings(self, versions: Versions, cursor: Cursor, location: Location)
    fails Refused {
  proved require @is_complete() and versions.are_of(@part) and location == @part.history.location
  proved require cursor.scope == @part.history.scope
  claim succeeds == @part.honors_bindings_here(versions.restored)
  claim if fails refusal {
    any at: Location {
      refusal.path == at.pointer() and breaks_binding(@part, versions.restored, refusal.reason, at)
    }
  }

  for rule, _ in @first_by_rule {
    for field in cursor.bound_fields(rule, versions.original is :list(_)) {
      if @first_stale(rule, field, versions, location) is some(stale) { fail stale.refusal() }
    }
  }
}

// A hidden value that was kept, and where a field that it's bound to has changed.
type Stale { means: Means, changed: Location }

// A viewer can type a secret again. They mustn't learn of an omitted field, so they're pointed to
// the field that they changed.
fn Stale.refusal(self) -> Refused {
  match @means {
    :placeholder(secret) => refused(:stale_secret, secret)
    :omission => refused(:locked_field, @changed)
  }
}

// Follows `field` toward each of a rule's values. In a list that holds the value it means only that
// value's item, wherever the item has moved to. Anywhere else it means all that it leads to.
fn Kept.first_stale(
  self,
  rule: RuleIndex,
  field: [Step],
  versions: Versions,
  location: Location,
) -> Stale? {
  proved require @is_complete() and versions.are_of(@part) and location == @part.history.location
  claim is_verdict(result, @part, versions.restored, field, rule)

  first = try @first_by_rule.get(rule)
  field_in_item = patterns.inside_items(field) else {
    return if versions.has_changed() { Stale { means: first, changed: location } } else { none }
  }

  if not @members.is_empty() {
    return @first_stale_in_members(rule, field, versions, location)
  }

  prove every name: Text {
    if @part.member(name) is some(member) { keeps_nothing(member) }
  }

  // A value that was put back whole has no items here either, and nothing in it has changed.
  for index, item in @items {
    invariant every done in @items[..index] {
      items_in(versions.restored).get(done.index) is some(saved)
        and done.kept.part.honors(saved, field_in_item, rule)
    }

    own = versions.item(item.index, item.origin)
    stale = item.kept.first_stale(rule, field_in_item, own, location.item(item.index))
    if stale is some(found) {
      // Without this step, the proof takes a far longer search.
      proof stale_item_is_enough(@part, versions.restored, field, rule, item.index, found)
      return found
    }
  }

  none
}

fn Kept.first_stale_in_members(
  self,
  rule: RuleIndex,
  field: [Step],
  versions: Versions,
  location: Location,
) -> Stale? {
  proved require @is_complete() and versions.are_of(@part) and location == @part.history.location
  proved require not field.is_empty() and versions.edited is :object(_)
  claim is_verdict(result, @part, versions.restored, field, rule)

  changed_names = versions.changed_members(field)
  prove every name: Text {
    changed_names.has(name) == @part.has_changed_in(versions.restored, field, name)
  }

  for index, member in @members {
    invariant every done in @members[..index] {
      every any_means: Means {
        not @part.is_stale_in(done.name, versions.restored, field, rule, any_means)
      }
    }

    means = member.kept.first_by_rule.get(rule) else continue
    if changed_names.any(name => name != member.name) {
      prove @part.is_stale_in(member.name, versions.restored, field, rule, means)
      return Stale { means, changed: up_to_wildcard(location, field) }
    }

    if member.is_omitted { continue }  // It comes back just as it was.

    // The value's own member may hold a list, whose moves can both hide a change and look like one.
    rest = patterns.inside_member(field, member.name) else continue
    own = versions.member(member.name) else panic("only a member that was sent can keep a value")
    stale = member.kept.first_stale(rule, rest, own, location.member(member.name)) else continue
    prove @part.is_stale_in(member.name, versions.restored, field, rule, stale.means)
    return if field[0] is :wildcard { Stale { ..stale, changed: location } } else { stale }
  }

  none
}

fn up_to_wildcard(holder: Location, field: [Step]) -> Location {
  claim result == past_names(holder, field)

  var location = holder
  for step in field {
    :name(name) = step else break
    location = location.member(name)
  }

  location
}

spec fn Versions.are_of(self, part: Part) -> Bool {
  @original == part.history.original
    and @sent == part.history.sent
    and part.edited == @edited
    and @tag_name == part.history.tag_name
}

proof fn stale_item_is_enough(
  part: Part,
  saved: Tree,
  field: [Step],
  rule: RuleIndex,
  index: Int,
  stale: Stale,
) {
  require part.item(index) is some(item)
    and items_in(saved).get(index) is some(value)
    and past_item(field) is some(rest)
    and is_verdict(stale, item, value, rest, rule)
  claim is_verdict(stale, part, saved, field, rule)
}

spec fn is_verdict(found: Stale?, part: Part, saved: Tree, field: [Step], rule: RuleIndex) -> Bool {
  match found {
    some(stale) =>
      part.is_stale(saved, field, rule, stale.means) and is_along(field, part, stale.changed)
    none => part.honors(saved, field, rule)
  }
}

// Whether it records all that was kept.
pub spec fn Kept.is_complete(self) -> Bool {
  @has_rules_of(@part)
    and (every index: Int { @covers_item(index) })
    and every name: Text { @covers_member(name) }
}

spec fn Kept.has_rules_of(self, part: Part) -> Bool {
  every rule: RuleIndex {
    every means: Means {
      if part.keeps(rule, means) { @first_by_rule.has(rule) }
    }
  }
}

spec fn keeps_nothing(part: Part) -> Bool {
  every rule: RuleIndex {
    every means: Means { not part.keeps(rule, means) }
  }
}

pub spec fn Kept.covers_item(self, index: Int) -> Bool {
  part = @part.item(index) else return true
  keeps_nothing(part) or @has_rules_of(part) and any item in @items { item.index == index }
}

pub spec fn Kept.covers_member(self, name: Str) -> Bool {
  part = @part.member(name) else return true
  keeps_nothing(part) or @has_rules_of(part) and any member in @members { member.name == name }
}

pub spec fn Kept.extends(self, earlier: Kept) -> Bool {
  @part == earlier.part
    and (every index: Int {
      if earlier.covers_item(index) { @covers_item(index) }
    })
    and every name: Text {
      if earlier.covers_member(name) { @covers_member(name) }
    }
}
