// Refuses an edit that drops a blank object which holds an omitted field.
import json { Tree }
import ../blanks
import ../definitions/blank_objects { conceals_omitted_field, loses_blank, loses_no_blank }
import ../definitions/restored_records { History }
import ../items
import ../lemmas/about_faults
import ../locations { Location }
import ../redact/hiding { OutgoingCopy }
import ../refusals { Refused, refused }
import ../rules { Rule }
import ./places { Place }

// `sent` has to be the copy that `rules` made of `original`.
pub fn refuse_any(edited: Tree, sent: OutgoingCopy, original: Tree, rules: [Rule]) fails Refused {
  spec history = History.at_top(sent, original, rules)

  claim if succeeds { loses_no_blank(edited, history) }
  claim if fails refusal {
    refusal.reason == :locked_field and any at: Location {
      refusal.path == at.pointer() and loses_blank(edited, history, at)
    }
  }

  lost = first_lost(edited, Place.at_top(sent, rules, original)) else return
  fail refused(:locked_field, lost)
}

// `edited` is none if the viewer left this value out.
fn first_lost(edited: read Tree?, place: Place) -> Location? {
  claim is_verdict(result, edited, place.history())

  proof about_faults.only_blanks_are_lost(edited, place.history())
  source = try place.source()
  if not blanks.has_empty_object(source.sent) { return none }
  if blanks.is_lost(source.sent, source.original, edited, place.cursor) { return place.location }
  value = try edited
  match value {
    :null | :bool(_) | :number(_) | :text(_) => none
    // allow(may-not-terminate): each call goes one level further into the copy that was sent.
    :list(list) => first_in_items(list, place)
    :object(_) => first_in_members(value, place)
  }
}

fn first_in_members(edited: Tree, place: Place) -> Location? {
  proved require edited is :object(_) and place.source() is not none
  claim is_verdict(result, edited, place.history())

  :object(sent) = try place.sent else return none
  for index, name in sent.names {
    invariant every done in sent.names[..index] {
      done == place.tag_name
        or loses_no_blank(edited.member_named(done), place.history().of_member(done))
    }

    if name == place.tag_name { continue }
    if first_lost(edited.get(name), place.member(name)) is some(lost) { return lost }
  }

  none
}

fn first_in_items(edited: List<Tree>, place: Place) -> Location? {
  proved require not conceals_omitted_field(place.history()) and place.source() is not none
  claim is_verdict(result, Tree.list(edited), place.history())

  origins = items.match_marked(edited, place.sent_items(), place.cursor.items(), place.tag_name)
  for index, item in edited {
    invariant every done in 0..index {
      loses_no_blank(edited[done], place.history().of_item(edited[done], done))
    }

    proof about_faults.only_blanks_are_lost(item, place.history().of_item(item, index))
    origin = origins[index] else continue
    if first_lost(item, place.item(index, origin)) is some(lost) { return lost }
  }

  none
}

spec fn is_verdict(found: Location?, edited: Tree?, history: History) -> Bool {
  if found is some(lost) {
    loses_blank(edited, history, lost)
  } else {
    loses_no_blank(edited, history)
  }
}
