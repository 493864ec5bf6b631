// Refuses a merge that would save a hidden value with bound fields that it never had. A stored
// value's fields have to be as they're stored, and a typed one's as they are in the viewer's copy.
import json { Tree }
import ../hidden_values { holds_hidden_at, is_hidden }
import ../locations { Location }
import ../patterns { Step }
import ../refusals { Refused, refused }
import ../rules { Cursor, Rule, RuleIndex }
import ../values { has_any_at, item_at, items_of, names_in_either }
import ./plans { Plan, Side, Sides }

// `saved` has to be what `plan` makes of `sides`.
pub fn check_bindings(plan: Plan, sides: Sides, saved: Tree, rules: [Rule]) fails Refused {
  claim if fails refusal { refusal.reason == :conflict }

  for side in Side.all {
    MergedPlace { side, plan, sides, saved, cursor: Cursor.at_top(rules), location: :top }.check(
      [],
      [],
    )
  }
}

// A place in the merged record, where the hidden values that come from one `side` are checked.
// `location` is the nearest place that the viewer's copy has.
type MergedPlace {
  side: Side,
  plan: read Plan,
  sides: Sides,
  saved: read Tree?,
  cursor: Cursor,
  location: Location,
}

fn MergedPlace.before(self) -> read Tree? { @sides.on(@side) }

fn MergedPlace.member(self, name: Str) -> MergedPlace {
  sides = @sides.member(name)
  MergedPlace {
    side: @side,
    plan: @plan.member(name),
    sides,
    saved: @saved?.get(name),
    cursor: @cursor.member(name),
    location: if sides.mine is none { @location } else { @location.member(name) },
  }
}

// `position` is the item's in the merged list.
fn MergedPlace.item(self, position: Int) -> MergedPlace {
  slot = @plan.slot(position)
  MergedPlace {
    side: @side,
    plan: @plan.item(position),
    sides: @sides.item(slot),
    saved: item_at(@saved, position),
    cursor: @cursor.items(),
    location: if slot.mine is some(index) { @location.item(index) } else { @location },
  }
}

// What's left here of a bound path, on the way to a rule's hidden values.
data Watch { rule: RuleIndex, field: List<Step> }

// `broken` has the rules for which a bound field has been found to change, further up. As in
// restoring, a path into a list that holds the hidden value means only that value's item.
fn MergedPlace.check(self, broken: [RuleIndex], inherited: [Watch]) fails Refused {
  claim if fails refusal { refusal.reason == :conflict }

  saved = @saved else return
  if not @cursor.may_hide() { return }
  if @plan is :whole(side) {
    if side == @side and not broken.is_empty() { @refuse_hidden(broken) }
    return
  }

  watches = inherited + @new_watches(saved is :list(_))
  ended = watches.filter(watch => watch.field.is_empty()).map(watch => watch.rule)
  broken_here = if not ended.is_empty() and @has_changed([]) { broken + ended } else { copy broken }
  going_on = watches.filter(watch => not watch.field.is_empty())
  if saved is :object(fields) {
    // allow(may-not-terminate): each call goes one level further into the plan.
    @check_members(fields.names, broken_here, going_on)
  } else {
    inside = going_on.filter_map(watch => watch.inside_items())
    for position in 0..items_of(saved).size { @item(position).check(broken_here, inside) }
  }
}

fn MergedPlace.check_members(self, names: [Text], broken: [RuleIndex], watches: [Watch])
    fails Refused {
  claim if fails refusal { refusal.reason == :conflict }

  changes = watches.map(watch => @changed_members(watch.field))
  for name in names {
    // A change in the value's own member is judged further down, where it may be another item's.
    var broken_inside = copy broken
    for index, changed in changes {
      if changed.any(other => other != name) { broken_inside.push(watches[index].rule) }
    }

    @member(name).check(broken_inside, watches.filter_map(watch => watch.inside_member(name)))
  }
}

fn MergedPlace.new_watches(self, is_list: Bool) -> List<Watch> {
  @cursor.rules().flat_map(rule => {
    @cursor.bound_fields(rule, is_list).map(field => Watch { rule, field })
  })
}

fn Watch.inside_member(self, name: Str) -> Watch? {
  Watch { rule: @rule, field: try patterns.inside_member(@field, name) }
}

fn Watch.inside_items(self) -> Watch? {
  Watch { rule: @rule, field: try patterns.inside_items(@field) }
}

// Refuses the first value within this one that one of `rules` hides.
fn MergedPlace.refuse_hidden(self, rules: [RuleIndex]) fails Refused {
  claim if fails refusal { refusal.reason == :conflict }

  saved = @saved else return
  if is_hidden(saved, @cursor) {
    if @cursor.rules_within(saved).any(rule => rules.has(rule)) {
      fail refused(:conflict, @location)
    }
  } else if saved is :object(fields) {
    // allow(may-not-terminate): each call goes one level further into the record.
    for name in fields.names { @member(name).refuse_hidden(rules) }
  } else {
    for position in 0..items_of(saved).size { @item(position).refuse_hidden(rules) }
  }
}

// Whether anything that `field` leads to is saved otherwise than this side has it.
fn MergedPlace.has_changed(self, field: [Step]) -> Bool {
  match @plan {
    :whole(side) => side != @side and may_differ(@before(), @saved, field, @cursor)
    // allow(may-not-terminate): each call goes one level further into the plan.
    :members(_) => not @changed_members(field).is_empty()
    :items(items) => {
      (some(before), some(saved)) = (@before(), @saved) else return true
      if items_of(before).size != items.size {
        return has_any_at(before, field) or has_any_at(saved, field)
      }

      rest = patterns.within_items(field)
      for position, item in items {
        inside = @item(position)
        has_changed = if @side.position_in(item.slot) == position {
          inside.has_changed(rest)
        } else {
          // Another item is a change in itself, however alike the two are.
          rest.is_empty()
            or may_differ(items_of(before)[position], inside.saved, rest, inside.cursor)
        }

        if has_changed { return true }
      }

      false
    }
  }
}

fn MergedPlace.changed_members(self, field: [Step]) -> List<Text> {
  names_in_either(@before(), @saved).filter(name => {
    patterns.within_member(field, name) is some(rest) and @member(name).has_changed(rest)
  })
}

// Compares two values that have different sources. Their hidden values count as different, or the
// answer would tell the viewer whether they're equal.
fn may_differ(before: read Tree?, after: read Tree?, field: [Step], cursor: Cursor) -> Bool {
  match (before, after) {
    (some(was), some(now)) => holds_hidden_at(was, field, cursor)
      or holds_hidden_at(now, field, cursor)
      or not values.agree_at(was, now, field)
    (some(only), none) | (none, some(only)) => has_any_at(only, field)
    (none, none) => false
  }
}
