// Refuses an edit that drops a blank object which holds an omitted field.
import json { Tree }
import ../blanks
import ../definitions/blank_objects { conceals_omitted_field, loses_blank, loses_no_blank }
import ../definitions/restored_records { History }
import ../items
import ../lemmas/about_faults
import ../locations { Location }
import ../redact/hiding { OutgoingCopy }
import ../refusals { Refused, refused }
import ../rules { Cursor, Rule }
import ../values { items_of }

// `sent` has to be the copy that `rules` made of `original`.
pub fn refuse_any(edited: Tree, sent: OutgoingCopy, original: Tree, rules: [Rule]) fails Refused {
  spec history = History.at_top(sent, original, rules)

  claim if succeeds { loses_no_blank(edited, history) }
  claim if fails refusal {
    any at: Location {
      loses_blank(edited, history, at) and refusal == refused(:locked_field, at)
    }
  }

  cursor = Cursor.at_top(rules)
  top = Place { sent: sent.tree, original, cursor, location: :top, tag_name: sent.tag_name }
  lost = top.first_lost(edited) else return
  fail refused(:locked_field, lost)
}

// A value that was sent, and its place in the edited copy, which may no longer have it.
type Place {
  sent: read Tree,
  original: read Tree,
  cursor: Cursor,
  location: Location,
  tag_name: Str,
}

fn Place.member(self, name: Str) -> Place? {
  Place {
    sent: try @sent.get(name),
    original: try @original.get(name),
    cursor: @cursor.member(name),
    location: @location.member(name),
    tag_name: @tag_name,
  }
}

fn Place.item(self, index: Int, origin: Int?) -> Place? {
  Place {
    sent: try items_of(@sent).get(try origin),
    original: try items_of(@original).get(try origin),
    cursor: @cursor.items(),
    location: @location.item(index),
    tag_name: @tag_name,
  }
}

fn Place.first_lost(self, edited: read Tree?) -> Location? {
  claim is_verdict(result, edited, @history())

  if not blanks.has_empty_object(@sent) {
    proof about_faults.only_blanks_are_lost(edited, @history())
    return none
  }

  if blanks.is_lost(@sent, @original, edited, @cursor) { return @location }
  value = try edited
  match value {
    :null | :bool(_) | :number(_) | :text(_) => none
    // allow(may-not-terminate): each call goes one level further into the copy that was sent.
    :list(list) => @first_in_items(list)
    :object(_) => @first_in_members(value)
  }
}

fn Place.first_in_members(self, edited: Tree) -> Location? {
  proved require edited is :object(_)
  claim is_verdict(result, edited, @history())

  :object(sent) = @sent else return none
  for index, name in sent.names {
    invariant every done in sent.names[..index] {
      done == @tag_name or loses_no_blank(edited.member_named(done), @history().of_member(done))
    }

    if name == @tag_name { continue }
    member = @member(name) else {
      proof about_faults.only_blanks_are_lost(edited.member_named(name), @history().of_member(name))
      continue
    }

    if member.first_lost(edited.get(name)) is some(lost) { return lost }
  }

  none
}

fn Place.first_in_items(self, edited: List<Tree>) -> Location? {
  proved require not conceals_omitted_field(@history())
  claim is_verdict(result, Tree.list(edited), @history())

  origins = items.match_marked(edited, items_of(@sent), @cursor.items(), @tag_name)
  for index, value in edited {
    invariant every done in 0..index {
      loses_no_blank(edited[done], @history().of_item(edited[done], done))
    }

    item = @item(index, origins[index]) else {
      proof about_faults.only_blanks_are_lost(value, @history().of_item(value, index))
      continue
    }

    if item.first_lost(value) is some(lost) { return lost }
  }

  none
}

spec fn is_verdict(found: Location?, edited: Tree?, history: History) -> Bool {
  if found is some(lost) {
    loses_blank(edited, history, lost)
  } else {
    loses_no_blank(edited, history)
  }
}

spec fn Place.history(self) -> History {
  History {
    sent: @sent,
    original: @original,
    scope: @cursor.scope,
    location: @location,
    tag_name: @tag_name,
  }
}
