// Plans a merge from the viewer's changes and the ones that were stored meanwhile. It's given only
// outlines of the two records, so it never reads a hidden value.
import json { Tree }
import ./items
import ./keying { Matching }
import ./lineups { Slot }
import ./locations { Location }
import ./outlines { holds_hidden_at, without_tags }
import ./plans { Item, Plan }
import ./refusals { Refused, refused }
import ./rules { Cursor }
import ./values { are_alike, item_at, names_in_either }

// One place in the copy before and after the edit, and in the outline of each record. `location`
// is the nearest place that the edited copy has.
pub data Place {
  sent: read Tree?,
  edited: read Tree?,
  earlier: read Tree?,
  stored: read Tree?,
  cursor: Cursor,
  location: Location,
  tag_name: Str,
}

fn Place.member(self, name: Str) -> Place {
  edited = @edited?.get(name)
  Place {
    sent: @sent?.get(name),
    edited,
    earlier: @earlier?.get(name),
    stored: @stored?.get(name),
    cursor: @cursor.member(name),
    location: if edited is none { @location } else { @location.member(name) },
    tag_name: @tag_name,
  }
}

fn Place.item(self, origin: Int?, slot: Slot) -> Place {
  Place {
    sent: item_at(@sent, origin),
    edited: item_at(@edited, slot.mine),
    earlier: item_at(@earlier, origin),
    stored: item_at(@stored, slot.stored),
    cursor: @cursor.items(),
    location: if slot.mine is some(position) { @location.item(position) } else { @location },
    tag_name: @tag_name,
  }
}

pub fn Place.plan(self) -> Plan fails Refused {
  claim if fails refusal { refusal.reason == :conflict }

  match (@sent, @edited, @stored) {
    (some(:object(_)), some(:object(_)), some(:object(_))) => @plan_members()
    (some(:list(sent)), some(:list(edited)), _) => @plan_list(sent, edited)
    else => @plan_whole()
  }
}

fn Place.plan_whole(self) -> Plan fails Refused {
  claim if fails refusal { refusal.reason == :conflict }

  if are_alike(@sent, @edited) { return :whole(:stored) }
  if are_alike(@earlier, @stored) { return :whole(:mine) }
  if @have_same_result() { return :whole(:stored) }
  fail refused(:conflict, @location)
}

// A secret is never the same, or the answer would tell the viewer whether they had guessed it.
fn Place.have_same_result(self) -> Bool {
  edited = @edited else return @stored is none
  stored = @stored else return false
  not holds_hidden_at(stored, [], @cursor) and are_alike(without_tags(edited, @tag_name), stored)
}

fn Place.plan_members(self) -> Plan fails Refused {
  claim if fails refusal { refusal.reason == :conflict }

  var plans = Map<Text, Plan>()
  for name in names_in_either(@edited, @sent) {
    // If the stored record has gained a member of this name, it's no tag, and stays as it's stored.
    if name != @tag_name { plans[name] = @member(name).plan() }
  }

  :members(plans)
}

fn Place.plan_list(self, sent: [Tree], edited: [Tree]) -> Plan fails Refused {
  claim if fails refusal { refusal.reason == :conflict }

  inside = @cursor.items()
  if inside.key_name() is some(key_name)
      and @earlier is some(:list(earlier))
      and @stored is some(:list(stored))
      and keying.match_items(earlier, stored, key_name) is some(matching) {
    origins = items.follow(edited, sent, inside, @tag_name, @location) catch _ {
      panic("restoring has followed these items already")
    }

    return @plan_items(origins, matching, sent.size)
  }

  // Without keys, items that look unchanged may have traded places, along with their hidden values.
  if inside.may_hide() and not are_alike(@sent, @edited) { fail refused(:conflict, @location) }

  @plan_whole()
}

fn Place.plan_items(self, my_origins: [Int?], matching: Matching, earlier_size: Int) -> Plan
    fails Refused {
  claim if fails refusal { refusal.reason == :conflict }

  // An item that one side deleted is a conflict if the other edited it.
  my_positions = lineups.positions_by_origin(my_origins)
  stored_positions = lineups.positions_by_origin(matching.origins)
  for origin in 0..earlier_size {
    slot = Slot { mine: my_positions.get(origin), stored: stored_positions.get(origin) }
    if slot.mine is none or slot.stored is none { _ = @item(origin, slot).plan_whole() }
  }

  slots = lineups.line_up(my_origins, matching.origins) else fail refused(:conflict, @location)
  var planned = List<Item>()
  for slot in slots {
    item = @item(if slot.mine is some(position) { my_origins[position] } else { none }, slot)
    if item.takes_added_key(matching) { fail refused(:conflict, item.location) }
    planned.push(Item { slot, plan: item.plan() })
  }

  :items(planned)
}

// Whether the viewer has given this item a key that a new stored item has.
fn Place.takes_added_key(self, matching: Matching) -> Bool {
  matching.key_name != @tag_name
    and @edited is some(item)
    and keying.key_of(item, matching.key_name) is some(key)
    and matching.added.has(key)
}
