// Refuses an edit that drops an object which looked empty, but holds an omitted field. Some pages
// leave such an object out, or send [] or null for it, though the viewer touched nothing.
import json { Tree }
import ./definitions/refusal_paths { points_into }
import ./definitions/restored_records { History }
import ./definitions/retagged_copies { Identity, is_retagged }
import ./definitions/rosters { are_unambiguous }
import ./definitions/scopes { has_hidden }
import ./definitions/trees { items_in, member_in, mentions, names_in, weight_of }
import ./hidden_values { holds_hidden_at }
import ./items
import ./lemmas/about_paths
import ./locations { Location }
import ./merge/outlines { outline }
import ./merge/plans { Plan, Sides }
import ./redact/hiding { OutgoingCopy }
import ./refusals { Refused, refused }
import ./rules { Cursor, Rule }
import ./values { items_of }

// Whether an object was shown with no members, or with only blank objects. A list's item never is,
// if it could have omitted fields, since it has a tag.
fn is_blank(shown: Tree) -> Bool {
  claim result == looks_empty(shown)

  :object(fields) = shown else return false
  for member in fields.values {
    if not is_blank(member) { return false }
  }

  true
}

// Most copies have none, and then their items needn't be followed.
fn has_blank(shown: Tree) -> Bool {
  claim result == shows_blank(shown)

  match shown {
    :null | :bool(_) | :number(_) | :text(_) => {}
    :list(list) => for item in list {
      if has_blank(item) { return true }
    }
    :object(fields) => {
      if fields.values.is_empty() { return true }
      for member in fields.values {
        if has_blank(member) { return true }
      }
    }
  }

  false
}

// A secret would have been shown, so whatever is hidden in a blank object is omitted.
fn is_lost(shown: Tree, value: Tree, returned: read Tree?, cursor: Cursor) -> Bool {
  returned is not some(:object(_)) and is_blank(shown) and holds_hidden_at(value, [], cursor)
}

// `sent` has to be the copy that `rules` made of `original`.
pub fn refuse_any_lost(edited: Tree, sent: OutgoingCopy, original: Tree, rules: [Rule])
    fails Refused {
  spec history = History.at_top(sent, original, rules)

  claim if succeeds { has_none_lost(edited, history) }
  claim if fails refusal { is_grounded(refusal, edited, history) }
  claim if fails refusal { shows_only_a_sent_name(refusal, edited, history) }

  cursor = Cursor.at_top(rules)
  top = Place { sent: sent.tree, original, cursor, location: :top, tag_name: sent.tag_name }
  lost = top.first_lost(edited) else return
  proof lost_blanks_were_sent(edited, history, lost)
  fail refused(:locked_field, lost)
}

// A value that was sent, and its place in the edited copy, which may no longer have it.
type Place {
  sent: read Tree,
  original: read Tree,
  cursor: Cursor,
  location: Location,
  tag_name: Str,
}

fn Place.member(self, name: Str) -> Place? {
  Place {
    sent: try @sent.get(name),
    original: try @original.get(name),
    cursor: @cursor.member(name),
    location: @location.member(name),
    tag_name: @tag_name,
  }
}

fn Place.item(self, index: Int, origin: Int?) -> Place? {
  Place {
    sent: try items_of(@sent).get(try origin),
    original: try items_of(@original).get(try origin),
    cursor: @cursor.items(),
    location: @location.item(index),
    tag_name: @tag_name,
  }
}

fn Place.first_lost(self, edited: read Tree?) -> Location? {
  claim is_verdict(result, edited, @history())

  if not has_blank(@sent) {
    proof only_blanks_are_lost(edited, @history())
    return none
  }

  if is_lost(@sent, @original, edited, @cursor) { return @location }
  value = try edited
  match value {
    :null | :bool(_) | :number(_) | :text(_) => none
    // allow(may-not-terminate): each call goes one level further into the copy that was sent.
    :list(list) => @first_in_items(list)
    :object(_) => @first_in_members(value)
  }
}

fn Place.first_in_members(self, edited: Tree) -> Location? {
  proved require edited is :object(_)
  claim is_verdict(result, edited, @history())

  :object(sent) = @sent else return none
  for index, name in sent.names {
    invariant every done in sent.names[..index] {
      done == @tag_name or has_none_lost(edited.member_named(done), @history().of_member(done))
    }

    if name == @tag_name { continue }
    member = @member(name) else {
      proof only_blanks_are_lost(edited.member_named(name), @history().of_member(name))
      continue
    }

    if member.first_lost(edited.get(name)) is some(lost) { return lost }
  }

  none
}

fn Place.first_in_items(self, edited: List<Tree>) -> Location? {
  proved require not is_hiding_blank(@history())
  claim is_verdict(result, Tree.list(edited), @history())

  origins = items.match_marked(edited, items_of(@sent), @cursor.items(), @tag_name)
  for index, value in edited {
    invariant every done in 0..index {
      has_none_lost(edited[done], @history().of_item(edited[done], done))
    }

    item = @item(index, origins[index]) else {
      proof only_blanks_are_lost(value, @history().of_item(value, index))
      continue
    }

    if item.first_lost(value) is some(lost) { return lost }
  }

  none
}

// The same for a merge, where the omitted field may have been stored since the copy was made.
pub fn refuse_any_lost_by(plan: Plan, sides: Sides, sent: Tree, rules: [Rule]) fails Refused {
  claim if fails refusal { refusal.reason == :locked_field and shows_blank(sent) }

  if has_blank(sent) { check_plan(plan, sides, Cursor.at_top(rules), :top) }
}

fn check_plan(plan: Plan, sides: Sides, cursor: Cursor, location: Location) fails Refused {
  claim if fails refusal { refusal.reason == :locked_field }

  stored = sides.stored else return
  if not cursor.may_reach(:omitted) { return }
  match plan {
    :whole(:stored) => {}
    // The viewer's value is taken only where the stored one looks as it did in their copy.
    :whole(:mine) => if is_lost(outline(stored, cursor), stored, sides.mine, cursor) {
      fail refused(:locked_field, location)
    }
    :members(plans) => for name, inner in plans {
      check_plan(inner, sides.member(name), cursor.member(name), location.member(name))
    }
    :items(planned) => for item in planned {
      position = item.slot.mine else continue
      check_plan(item.plan, sides.item(item.slot), cursor.items(), location.item(position))
    }
  }
}

spec fn looks_empty(shown: Tree) -> Bool {
  claim if result { shows_blank(shown) }

  shown is :object(fields) and every member in fields.values { looks_empty(member) }
}

// Whether there's an object with no members, at any depth.
pub spec fn shows_blank(shown: Tree) -> Bool {
  match shown {
    :null | :bool(_) | :number(_) | :text(_) => false
    :list(list) => any item in list { shows_blank(item) }
    :object(fields) => fields.values.size == 0
      or any member in fields.values { shows_blank(member) }
  }
}

// Whether a blank object that hides something was sent `at` a place where no object came back,
// though all that held it did.
spec fn loses_blank(edited: Tree?, history: History, at: Location) -> Bool {
  decreases weight_of(edited)

  if edited is some(:object(_)) {
    return any name in names_in(history.sent) {
      name != history.tag_name and loses_blank(member_in(edited, name), history.of_member(name), at)
    }
  }

  at == history.location and is_hiding_blank(history)
    or edited is some(:list(list))
      and are_unambiguous(history.roster().marks())
      and any index, item in list { loses_blank(item, history.of_item(item, index), at) }
}

spec fn is_hiding_blank(history: History) -> Bool {
  looks_empty(history.sent) and has_hidden(history.original, history.scope)
}

pub spec fn has_none_lost(edited: Tree?, history: History) -> Bool {
  every at: Location { not loses_blank(edited, history, at) }
}

pub spec fn is_grounded(refusal: Refused, edited: Tree, history: History) -> Bool {
  any at: Location {
    loses_blank(edited, history, at) and refusal == refused(:locked_field, at)
  }
}

spec fn is_verdict(found: Location?, edited: Tree?, history: History) -> Bool {
  if found is some(lost) {
    loses_blank(edited, history, lost)
  } else {
    has_none_lost(edited, history)
  }
}

spec fn Place.history(self) -> History {
  History {
    sent: @sent,
    original: @original,
    scope: @cursor.scope,
    location: @location,
    tag_name: @tag_name,
  }
}

proof fn only_blanks_are_lost(edited: Tree?, history: History) {
  require not shows_blank(history.sent)
  decreases weight_of(edited)
  claim has_none_lost(edited, history)

  if edited is some(:object(_)) {
    prove every name: Text {
      has_none_lost(member_in(edited, name), history.of_member(name))
    } by {
      only_blanks_are_lost(member_in(edited, name), history.of_member(name))
    }
  }

  if edited is some(:list(list)) {
    prove every index, item in list { has_none_lost(item, history.of_item(item, index)) } by {
      only_blanks_are_lost(item, history.of_item(item, index))
    }
  }
}

pub proof fn unedited_copy_loses_none(shown: Tree, history: History) {
  require history.sent == shown or history.sent is :null
  decreases shown.weight()
  claim has_none_lost(shown, history)

  prove every name in names_in(history.sent) {
    has_none_lost(shown.member_named(name), history.of_member(name))
  } by {
    if shown.member_named(name) is some(member) {
      unedited_copy_loses_none(member, history.of_member(name))
    }
  }

  if not are_unambiguous(history.roster().marks()) { return }
  prove every index, item in items_in(shown) {
    has_none_lost(item, history.of_item(item, index))
  } by {
    unedited_copy_loses_none(item, history.of_item(item, index))
  }
}

pub spec fn shows_only_a_sent_name(refusal: Refused, edited: Tree, history: History) -> Bool {
  refusal.reason == :locked_field and any at: Location {
    refusal.path == at.pointer() and names_what_was_sent(at, edited, history)
  }
}

// Whether `at` is a place in the edited copy, or is such a place followed by a name that was sent.
spec fn names_what_was_sent(at: Location, edited: Tree, history: History) -> Bool {
  History { location, scope, tag_name, .. } = history
  points_into(edited, location, at, scope.rules, tag_name)
    or at is :inside(child)
      and points_into(edited, location, child.parent, scope.rules, tag_name)
      and mentions(history.sent, child.step)
}

proof fn lost_blanks_were_sent(edited: Tree, history: History, at: Location) {
  decreases edited.weight()
  claim if loses_blank(edited, history, at) { names_what_was_sent(at, edited, history) }

  prove every name in names_in(history.sent) {
    if edited is :object(_)
        and name != history.tag_name
        and loses_blank(edited.member_named(name), history.of_member(name), at) {
      names_what_was_sent(at, edited, history)
    }
  } by {
    if edited.member_named(name) is some(member) {
      lost_blanks_were_sent(member, history.of_member(name), at)
    }
  }

  prove every index, item in items_in(edited) {
    if loses_blank(item, history.of_item(item, index), at) {
      names_what_was_sent(at, edited, history)
    }
  } by {
    lost_blanks_were_sent(item, history.of_item(item, index), at)
  }
}

pub proof fn refusals_name_the_edit(
  tagged: Tree,
  edited: Tree,
  identity: Identity,
  history: History,
) {
  require is_retagged(tagged, edited, identity), history.location == :top
  require identity.scope == history.scope, identity.tag_name == history.tag_name

  claim every refusal: Refused {
    if shows_only_a_sent_name(refusal, tagged, history) {
      shows_only_a_sent_name(refusal, edited, history)
    }
  }

  about_paths.refusals_point_into_the_edit(tagged, edited, identity)
  prove every at: Location {
    if names_what_was_sent(at, tagged, history) { names_what_was_sent(at, edited, history) }
  }
}
