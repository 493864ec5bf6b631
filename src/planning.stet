// Plans a merge from the viewer's changes and the ones that were stored meanwhile. It's given only
// outlines of the two records, so it never reads a hidden value.
import json { Tree }
import ./locations { Location }
import ./outlines { holds_hidden, without_tags }
import ./plans { Plan }
import ./refusals { Refused, refused }
import ./rules { Cursor }
import ./values { are_alike, names_in_either }

// One place in the copy before and after the edit, and in the outline of each record. `location`
// is the nearest place that the edited copy has.
pub data Place {
  sent: read Tree?,
  edited: read Tree?,
  earlier: read Tree?,
  stored: read Tree?,
  cursor: Cursor,
  location: Location,
  tag_name: Str,
}

fn Place.member(self, name: Str) -> Place {
  edited = @edited?.get(name)
  Place {
    sent: @sent?.get(name),
    edited,
    earlier: @earlier?.get(name),
    stored: @stored?.get(name),
    cursor: @cursor.member(name),
    location: if edited is none { @location } else { @location.member(name) },
    tag_name: @tag_name,
  }
}

pub fn Place.plan(self) -> Plan fails Refused {
  match (@sent, @edited, @stored) {
    (some(:object(_)), some(:object(_)), some(:object(_))) => @plan_members()
    (some(:list(_)), some(:list(_)), _) => @plan_list()
    else => @plan_whole()
  }
}

fn Place.plan_whole(self) -> Plan fails Refused {
  if are_alike(@sent, @edited) { return :whole(:stored) }
  if are_alike(@earlier, @stored) { return :whole(:mine) }
  if @have_same_result() { return :whole(:stored) }
  fail refused(:conflict, @location)
}

// A secret is never the same, or the answer would tell the viewer whether they had guessed it.
fn Place.have_same_result(self) -> Bool {
  edited = @edited else return @stored is none
  stored = @stored else return false
  not holds_hidden(stored, @cursor) and are_alike(without_tags(edited, @tag_name), stored)
}

fn Place.plan_members(self) -> Plan fails Refused {
  var plans = Map<Text, Plan>()
  for name in names_in_either(@edited, @sent) {
    // If the stored record has gained a member of this name, it's no tag, and stays as it's stored.
    if name != @tag_name { plans[name] = @member(name).plan() }
  }

  :members(plans)
}

fn Place.plan_list(self) -> Plan fails Refused {
  // Items that look unchanged may have traded places, along with their hidden values.
  if @cursor.items().may_hide() and not are_alike(@sent, @edited) {
    fail refused(:conflict, @location)
  }

  @plan_whole()
}
