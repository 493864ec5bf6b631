// Refuses an edit that drops an object which looked empty, but holds an omitted field. Some pages
// leave such an object out, or send [] or null for it, though the viewer touched nothing.
import json { Tree }
import ./hiding { OutgoingCopy }
import ./items
import ./locations { Location }
import ./outlines { holds_hidden_at, outline }
import ./plans { Plan, Sides }
import ./refusals { Refused, refused }
import ./rules { Cursor, Rule }
import ./values { items_of }

// Whether an object was shown with no members, or with only blank objects. A list's item never is,
// if it could have omitted fields, since it has a tag.
fn is_blank(shown: Tree) -> Bool {
  :object(fields) = shown else return false
  for member in fields.values {
    if not is_blank(member) { return false }
  }

  true
}

// Most copies have none, and then their items needn't be followed.
fn has_blank(shown: Tree) -> Bool {
  match shown {
    :null | :bool(_) | :number(_) | :text(_) => {}
    :list(list) => for item in list {
      if has_blank(item) { return true }
    }
    :object(fields) => {
      if fields.values.is_empty() { return true }
      for member in fields.values {
        if has_blank(member) { return true }
      }
    }
  }

  false
}

// A secret would have been shown, so whatever is hidden in a blank object is omitted.
fn is_lost(shown: Tree, value: Tree, returned: read Tree?, cursor: Cursor) -> Bool {
  returned is not some(:object(_)) and is_blank(shown) and holds_hidden_at(value, [], cursor)
}

// `sent` has to be the copy that `rules` made of `original`.
pub fn refuse_any_lost(edited: Tree, sent: OutgoingCopy, original: Tree, rules: [Rule])
    fails Refused {
  if not has_blank(sent.tree) { return }
  cursor = Cursor.at_top(rules)
  top = Place { sent: sent.tree, original, cursor, location: :top, tag_name: sent.tag_name }
  if top.first_lost(edited) is some(location) { fail refused(:locked_field, location) }
}

// A value that was sent, and its place in the edited copy, which may no longer have it.
type Place {
  sent: read Tree,
  original: read Tree,
  cursor: Cursor,
  location: Location,
  tag_name: Str,
}

fn Place.member(self, name: Str) -> Place? {
  Place {
    sent: try @sent.get(name),
    original: try @original.get(name),
    cursor: @cursor.member(name),
    location: @location.member(name),
    tag_name: @tag_name,
  }
}

fn Place.item(self, index: Int, origin: Int?) -> Place? {
  Place {
    sent: try items_of(@sent).get(try origin),
    original: try items_of(@original).get(try origin),
    cursor: @cursor.items(),
    location: @location.item(index),
    tag_name: @tag_name,
  }
}

fn Place.first_lost(self, edited: read Tree?) -> Location? {
  if not @cursor.may_reach(:omitted) { return none }
  if is_lost(@sent, @original, edited, @cursor) { return @location }
  match (@sent, try edited) {
    (:object(fields), :object(_)) => for name in fields.names {
      member = @member(name) else continue

      // allow(may-not-terminate): each call goes one level further into the copy that was sent.
      if member.first_lost(edited?.get(name)) is some(lost) { return lost }
    }
    (:list(sent), :list(list)) => {
      origins = items.match_marked(list, sent, @cursor.items(), @tag_name)
      for index, value in list {
        item = @item(index, origins[index]) else continue
        if item.first_lost(value) is some(lost) { return lost }
      }
    }
    else => {}
  }

  none
}

// The same for a merge, where the omitted field may have been stored since the copy was made.
pub fn refuse_any_lost_by(plan: Plan, sides: Sides, sent: Tree, rules: [Rule]) fails Refused {
  if has_blank(sent) { check_plan(plan, sides, Cursor.at_top(rules), :top) }
}

fn check_plan(plan: Plan, sides: Sides, cursor: Cursor, location: Location) fails Refused {
  stored = sides.stored else return
  if not cursor.may_reach(:omitted) { return }
  match plan {
    :whole(:stored) => {}
    // The viewer's value is taken only where the stored one looks as it did in their copy.
    :whole(:mine) => if is_lost(outline(stored, cursor), stored, sides.mine, cursor) {
      fail refused(:locked_field, location)
    }
    :members(plans) => for name, inner in plans {
      check_plan(inner, sides.member(name), cursor.member(name), location.member(name))
    }
    :items(planned) => for item in planned {
      position = item.slot.mine else continue
      check_plan(item.plan, sides.item(item.slot), cursor.items(), location.item(position))
    }
  }
}
