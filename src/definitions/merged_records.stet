// What it means for a merge to keep both sides' changes, and to take each value from its own place.
// These definitions are for claims, and all that they share with the code is `normal_form`.
import json { Tree }
import ../merge/lineups { Slot }
import ../merge/plans { Plan }
import ./equality { are_same, is_same }
import ./item_keys { have_keys, origins_by_key }
import ./rosters { Roster }
import ./scopes { Scope, has_hidden }
import ./trees { item_in, member_in, weight_of, without_tag }

// Whether `shown` is `value` without its omitted fields, and with `true` for each secret that's
// set.
pub spec fn is_outline(shown: Tree, value: Tree, scope: Scope) -> Bool {
  match value {
    :null => shown is :null
    _ if scope.has(:secret) => shown is :bool(true)
    :bool(_) | :number(_) | :text(_) => shown == value
    :list(items) => shown is :list(shown_items)
      and shown_items.size == items.size
      and every index, item in items { is_outline(shown_items[index], item, scope.items()) }
    :object(fields) => shown is :object(shown_fields)
      and shown_fields.names == scope.visible(fields.names)
      and every index, name in fields.names {
        scope.omits(name)
          or shown.member_named(name) is some(member)
            and is_outline(member, fields.values[index], scope.member(name))
      }
  }
}

pub spec fn is_without_tags(bare: Tree, edited: Tree, tag_name: Str) -> Bool {
  match edited {
    :null | :bool(_) | :number(_) | :text(_) => bare == edited
    :list(items) => bare is :list(bare_items)
      and bare_items.size == items.size
      and every index, item in items { is_without_tags(bare_items[index], item, tag_name) }
    :object(fields) => bare is :object(bare_fields)
      and bare_fields.names == without_tag(fields.names, tag_name)
      and every index, name in fields.names {
        name == tag_name
          or bare.member_named(name) is some(member)
            and is_without_tags(member, fields.values[index], tag_name)
      }
  }
}

// One place in each version. `mine` is `edited` without its tags, and the records are outlines.
pub spec data Changes {
  sent: Tree?,
  edited: Tree?,
  mine: Tree?,
  earlier: Tree?,
  stored: Tree?,
  scope: Scope,
  tag_name: Text,
}

pub spec fn Changes.member(self, name: Str) -> Changes {
  Changes {
    sent: member_in(@sent, name),
    edited: member_in(@edited, name),
    mine: member_in(@mine, name),
    earlier: member_in(@earlier, name),
    stored: member_in(@stored, name),
    scope: @scope.member(name),
    tag_name: @tag_name,
  }
}

pub spec fn Changes.item(self, origin: Int?, slot: Slot) -> Changes {
  Changes {
    sent: item_in(@sent, origin),
    edited: item_in(@edited, slot.mine),
    mine: item_in(@mine, slot.mine),
    earlier: item_in(@earlier, origin),
    stored: item_in(@stored, slot.stored),
    scope: @scope.items(),
    tag_name: @tag_name,
  }
}

// Whether a plan takes a value from one side only where the other has no change to lose.
pub spec fn Changes.are_kept_by(self, plan: Plan) -> Bool {
  decreases weight_of(@sent)

  match plan {
    :whole(:mine) => are_same(@earlier, @stored) and not are_same(@sent, @edited)
    :whole(:stored) => are_same(@sent, @edited)
      or are_same(@mine, @stored) and not (@stored is some(value) and has_hidden(value, @scope))
    :members(plans) => @sent is some(:object(_))
      and @edited is some(:object(_))
      and @stored is some(:object(_))
      and not plans.has(@tag_name)
      and every name: Text {
        match plans.get(name) {
          some(inner) => @member(name).are_kept_by(inner)
          none => name == @tag_name or are_same(@member(name).sent, @member(name).edited)
        }
      }
    :items(items) => @my_origins() is some(mine)
      and (any key_name: Text {
        @stored_origins(key_name) is some(stored)
          and is_lineup(items.map(item => item.slot), mine, stored)
          and @deletions_lose_nothing(mine, stored)
      })
      and every item in items {
        @item(origin_at(mine, item.slot.mine), item.slot).are_kept_by(item.plan)
      }
  }
}

pub spec fn origin_at(origins: [Int?], position: Int?) -> Int? { try origins.get(try position) }

// The viewer's items go by their tags.
pub spec fn Changes.my_origins(self) -> [Int?]? {
  :list(sent) = try @sent else return none
  :list(edited) = try @edited else return none
  roster = Roster { sent, scope: @scope.items(), tag_name: @tag_name }
  edited.map(item => roster.origin_of(item))
}

// The stored ones go by their keys, if this is the list's key and the items of both records have
// it.
pub spec fn Changes.stored_origins(self, key_name: Str) -> [Int?]? {
  :list(earlier) = try @earlier else return none
  :list(stored) = try @stored else return none
  is_keyed = @scope.items().key_name() == key_name
    and have_keys(earlier, key_name)
    and have_keys(stored, key_name)
  if is_keyed { origins_by_key(earlier, stored, key_name) } else { none }
}

// Whether each item that both sides kept or either added is there once, and no other is.
pub spec fn is_lineup(slots: [Slot], mine: [Int?], stored: [Int?]) -> Bool {
  every slot: Slot {
    slots.count_of(slot) == if belongs(slot, mine, stored) { 1 } else { 0 }
  }
}

pub spec fn belongs(slot: Slot, mine: [Int?], stored: [Int?]) -> Bool {
  match (slot.mine, slot.stored) {
    (some(own), some(other)) => 0 <= own < mine.size
      and 0 <= other < stored.size
      and mine[own] is not none
      and mine[own] == stored[other]
    (some(own), none) => 0 <= own < mine.size and mine[own] is none
    (none, some(other)) => 0 <= other < stored.size and stored[other] is none
    (none, none) => false
  }
}

// Whether each item that only one side has deleted is unchanged on the other.
pub spec fn Changes.deletions_lose_nothing(self, mine: [Int?], stored: [Int?]) -> Bool {
  (every position, origin in mine {
    origin is none
      or stored.has(origin)
      or are_same(item_in(@sent, origin), item_in(@edited, position))
  })
    and every position, origin in stored {
      origin is none
        or mine.has(origin)
        or are_same(item_in(@earlier, origin), item_in(@stored, position))
    }
}

// Whether `saved` is made of just the parts of `mine` and `stored` that the plan names.
pub spec fn is_made_by(plan: Plan, saved: Tree?, mine: Tree?, stored: Tree?) -> Bool {
  decreases weight_of(saved)

  match plan {
    :whole(:mine) => saved == mine
    :whole(:stored) => saved == stored
    :members(plans) => saved is some(:object(_)) and every name: Text {
      own = member_in(mine, name)
      other = member_in(stored, name)
      if own is none and other is none {
        member_in(saved, name) is none
      } else {
        is_made_by(plans.get(name) else :whole(:stored), member_in(saved, name), own, other)
      }
    }
    :items(items) => saved is some(:list(saved_items))
      and saved_items.size == items.size
      and every index, item in items {
        own = item_in(mine, item.slot.mine)
        is_made_by(item.plan, saved_items[index], own, item_in(stored, item.slot.stored))
      }
  }
}

// Whether `saved` is what a plan that keeps both sides' changes makes of the edited copy and the
// stored record. Nothing in it comes from the earlier record.
pub spec fn is_fair_merge(
  saved: Tree,
  sent: Tree,
  edited: Tree,
  earlier: Tree,
  stored: Tree,
  scope: Scope,
  tag_name: Str,
) -> Bool {
  is_same(sent, edited) and saved == stored or any changes: Changes {
    changes.sent == sent
      and changes.edited == edited
      and changes.mine is some(mine)
      and is_without_tags(mine, edited, tag_name)
      and changes.earlier is some(was)
      and is_outline(was, earlier, scope)
      and changes.stored is some(now)
      and is_outline(now, stored, scope)
      and changes.scope == scope
      and changes.tag_name == tag_name
      and any plan: Plan {
        changes.are_kept_by(plan) and is_made_by(plan, saved, mine, stored)
      }
  }
}
