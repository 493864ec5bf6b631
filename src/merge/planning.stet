// Plans a merge from the viewer's changes and the ones that were stored meanwhile. It's given only
// outlines of the two records, so it never reads a hidden value.
import json { Tree }
import ../definitions/merged_records { Changes, origin_at }
import ../hidden_values { holds_hidden_at }
import ../items
import ../keying { Matching }
import ../locations { Location }
import ../refusals { Refused, refused }
import ../rules { Cursor }
import ../values { are_alike, item_at, names_in_either }
import ./lineups { Slot }
import ./plans { Item, Plan }

// One place in the copy before and after the edit, and in the outline of each record. `mine` is
// `edited` without its tags, and `location` is the nearest place that it has.
pub data Comparison {
  sent: read Tree?,
  edited: read Tree?,
  mine: read Tree?,
  earlier: read Tree?,
  stored: read Tree?,
  cursor: Cursor,
  location: Location,
  tag_name: Str,
}

fn Comparison.member(self, name: Str) -> Comparison {
  edited = @edited?.get(name)
  Comparison {
    sent: @sent?.get(name),
    edited,
    mine: @mine?.get(name),
    earlier: @earlier?.get(name),
    stored: @stored?.get(name),
    cursor: @cursor.member(name),
    location: if edited is none { @location } else { @location.member(name) },
    tag_name: @tag_name,
  }
}

fn Comparison.item(self, origin: Int?, slot: Slot) -> Comparison {
  Comparison {
    sent: item_at(@sent, origin),
    edited: item_at(@edited, slot.mine),
    mine: item_at(@mine, slot.mine),
    earlier: item_at(@earlier, origin),
    stored: item_at(@stored, slot.stored),
    cursor: @cursor.items(),
    location: if slot.mine is some(position) { @location.item(position) } else { @location },
    tag_name: @tag_name,
  }
}

pub fn Comparison.plan(self) -> Plan fails Refused {
  claim if fails refusal { refusal.reason == :conflict }
  claim if succeeds { @changes().are_kept_by(result) }

  match (@sent, @edited, @stored) {
    // allow(may-not-terminate): each call goes one level further into the copy.
    (some(:object(_)), some(:object(_)), some(:object(_))) => @plan_members()
    (some(:list(sent)), some(:list(edited)), _) => @plan_list(sent, edited)
    else => @plan_whole()
  }
}

fn Comparison.plan_whole(self) -> Plan fails Refused {
  claim if fails refusal { refusal.reason == :conflict }
  claim if succeeds { @changes().are_kept_by(result) }

  if are_alike(@sent, @edited) { return :whole(:stored) }
  if are_alike(@earlier, @stored) { return :whole(:mine) }
  if @have_same_result() { return :whole(:stored) }
  fail refused(:conflict, @location)
}

// A secret is never the same, or the answer would tell the viewer whether they had guessed it.
fn Comparison.have_same_result(self) -> Bool {
  are_alike(@mine, @stored) and not (@stored is some(value) and holds_hidden_at(value, [], @cursor))
}

fn Comparison.plan_members(self) -> Plan fails Refused {
  proved require [@sent, @edited, @stored].all(value => value is some(:object(_)))
  claim if fails refusal { refusal.reason == :conflict }
  claim if succeeds { @changes().are_kept_by(result) }

  var plans = Map<Text, Plan>()
  names = names_in_either(@edited, @sent)
  for index, name in names {
    invariant every done, plan in plans {
      done != @tag_name and @changes().member(done).are_kept_by(plan)
    }

    invariant every done in names[..index] { done == @tag_name or plans.has(done) }

    // If the stored record has gained a member of this name, it's no tag, and stays as it's stored.
    if name != @tag_name { plans[name] = @member(name).plan() }
  }

  :members(plans)
}

fn Comparison.plan_list(self, sent: [Tree], edited: [Tree]) -> Plan fails Refused {
  proved require @sent is some(:list(was))
    and was == sent
    and @edited is some(:list(now))
    and now == edited
  claim if fails refusal { refusal.reason == :conflict }
  claim if succeeds { @changes().are_kept_by(result) }

  inside = @cursor.items()
  if inside.key_rule() is some(key)
      and @earlier is some(:list(earlier))
      and @stored is some(:list(stored))
      and keying.match_items(earlier, stored, key.name) is some(matching) {
    return @plan_items(items.match_marked(edited, sent, inside, @tag_name), matching)
  }

  // Without keys, items that look unchanged may have traded places, along with their hidden values.
  if inside.may_hide() and not are_alike(@sent, @edited) { fail refused(:conflict, @location) }

  @plan_whole()
}

fn Comparison.plan_items(self, my_origins: [Int?], matching: Matching) -> Plan fails Refused {
  proved require @changes().my_origins() == some(my_origins)
  proved require @changes().stored_origins(matching.key_name) == some(matching.origins)
  claim if fails refusal { refusal.reason == :conflict }
  claim if succeeds { @changes().are_kept_by(result) }

  @check_deletions(my_origins, matching.origins)
  slots = lineups.line_up(my_origins, matching.origins) else fail refused(:conflict, @location)
  var planned = List<Item>()
  for index, slot in slots {
    invariant planned.map(each => each.slot) == slots[..index]
    invariant every done in planned {
      @changes().item(origin_at(my_origins, done.slot.mine), done.slot).are_kept_by(done.plan)
    }

    item = @item(if slot.mine is some(position) { my_origins[position] } else { none }, slot)
    if item.takes_added_key(matching) { fail refused(:conflict, item.location) }
    planned.push(Item { slot, plan: item.plan() })
  }

  :items(planned)
}

// An item that one side deleted is a conflict if the other edited it.
fn Comparison.check_deletions(self, mine: [Int?], stored: [Int?]) fails Refused {
  claim if fails refusal { refusal.reason == :conflict }
  claim if succeeds { @changes().deletions_lose_nothing(mine, stored) }

  kept_by_me = Set.of(mine)
  kept_by_them = Set.of(stored)
  for position, origin in mine {
    if origin is none or kept_by_them.has(origin) { continue }
    if not are_alike(item_at(@sent, origin), item_at(@edited, position)) {
      fail refused(:conflict, @location.item(position))
    }
  }

  for position, origin in stored {
    if origin is none or kept_by_me.has(origin) { continue }
    if not are_alike(item_at(@earlier, origin), item_at(@stored, position)) {
      fail refused(:conflict, @location)
    }
  }
}

// Whether the viewer has given this item a key that a new stored item has.
fn Comparison.takes_added_key(self, matching: Matching) -> Bool {
  @mine is some(item)
    and keying.key_of(item, matching.key_name) is some(key)
    and matching.added.has(key)
}

pub spec fn Comparison.changes(self) -> Changes {
  Changes {
    sent: @sent,
    edited: @edited,
    mine: @mine,
    earlier: @earlier,
    stored: @stored,
    scope: @cursor.scope,
    tag_name: @tag_name,
  }
}
