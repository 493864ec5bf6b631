// A plan says where each part of a merged record comes from. There are only two places: the
// viewer's copy, and the record that's stored now.
import json { Tree }
import ../definitions/merged_records { is_made_by }
import ../values { item_at, names_in_either }
import ./lineups { Slot }

pub type Side = mine | stored

pub fn Side.position_in(self, slot: Slot) -> Int? {
  match self {
    :mine => slot.mine
    :stored => slot.stored
  }
}

// A value that's taken whole is left out if its side doesn't have it. A member that has no plan is
// taken as it's stored.
pub type Plan = whole(Side) | members(Map<Text, Plan>) | items(List<Item>)

pub data Item { slot: Slot, plan: Plan }

const as_stored = Plan.whole(:stored)

pub fn Plan.member(self, name: Str) -> read Plan {
  :members(plans) = self else return self
  plans.get(name) else as_stored
}

pub fn Plan.item(self, position: Int) -> read Plan {
  if self is :items(items) { items[position].plan } else { self }
}

// A list that's taken whole has none of the other side's items.
pub fn Plan.slot(self, position: Int) -> Slot {
  match self {
    :items(items) => items[position].slot
    :whole(:mine) => Slot { mine: position, stored: none }
    :whole(:stored) => Slot { mine: none, stored: position }
    :members(_) => panic("an object has no items")
  }
}

// One place in the viewer's copy, without its tags, and in the stored record.
pub data Sides { mine: read Tree?, stored: read Tree? }

pub fn Sides.on(self, side: Side) -> read Tree? {
  match side {
    :mine => @mine
    :stored => @stored
  }
}

pub fn Sides.member(self, name: Str) -> Sides {
  Sides { mine: @mine?.get(name), stored: @stored?.get(name) }
}

pub fn Sides.item(self, slot: Slot) -> Sides {
  from self

  Sides { mine: item_at(@mine, slot.mine), stored: item_at(@stored, slot.stored) }
}

pub fn Plan.carry_out(self, sides: Sides) -> Tree? {
  claim is_made_by(self, result, sides.mine, sides.stored)

  match self {
    :whole(side) => sides.on(side)
    :members(_) => {
      names = names_in_either(sides.stored, sides.mine)
      var members = List<(Str, Tree)>()
      for index, name in names {
        invariant every done: Text {
          found = json.last_value_of(members, done)
          inside = sides.member(done)
          if names[..index].has(done) {
            is_made_by(@member(done), found, inside.mine, inside.stored)
          } else {
            found is none
          }
        }

        // allow(may-not-terminate): each call goes one level further into the plan.
        if @member(name).carry_out(sides.member(name)) is some(value) {
          members.push((name, value))
        }
      }

      json.from_members(members)
    }
    :items(items) => Tree.list(items.map(item => {
      item.plan.carry_out(sides.item(item.slot)) else panic("a deleted item has no slot")
    }))
  }
}
