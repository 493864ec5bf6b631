// Lemmas about where in an edit a fault can be. Most let a check skip what can't have its fault.
import json { Tree }
import ../definitions/added_names { adds_namesake }
import ../definitions/blank_objects { has_empty_object, loses_no_blank }
import ../definitions/kept_values { Part }
import ../definitions/moved_items { is_entry_in, is_moved, moves_no_untagged_item }
import ../definitions/refusal_grounds { names_unhiding_fault }
import ../definitions/restored_records { History }
import ../definitions/retagged_copies { has_every_tag }
import ../definitions/scopes { Scope }
import ../definitions/sent_places { SentPlace }
import ../definitions/trees { member_in, weight_of }
import ../locations { Location }
import ../refusals { Refused }
import ../restore/transfers { Entry }

// If a copy has no namesake even when each member counts as added, it has none.
pub proof fn sent_members_only_excuse(edited: Tree, place: SentPlace, at: Location) {
  claim if adds_namesake(edited, place, at) {
    adds_namesake(edited, SentPlace { ..place, sent: none }, at)
  }
}

pub proof fn tagged_copy_moves_no_item(edited: Tree, place: SentPlace) {
  require has_every_tag(edited, place.scope, place.tag_name)
  claim moves_no_untagged_item(edited, place)

  prove every entry: Entry { not is_moved(entry, edited, place) } by {
    keyed_entries_have_tags(entry, edited, place.scope, place.location, place.tag_name)
  }
}

proof fn keyed_entries_have_tags(
  entry: Entry,
  value: Tree,
  scope: Scope,
  location: Location,
  tag_name: Str,
) {
  require has_every_tag(value, scope, tag_name), entry.tag is none, entry.key is not none
  claim not is_entry_in(entry, value, scope, location, tag_name)
}

// `shown` and `returned` are the entries of the two copies.
pub proof fn moved_items_were_removed(
  edited: Tree,
  place: SentPlace,
  shown: [Entry],
  returned: [Entry],
) {
  require place.sent is some(sent) and every entry: Entry {
    shown.has(entry) == is_entry_in(entry, sent, place.scope, place.location, place.tag_name)
  }

  require every entry: Entry {
    returned.has(entry) == is_entry_in(entry, edited, place.scope, place.location, place.tag_name)
  }

  claim every entry: Entry {
    if is_moved(entry, edited, place) {
      any removed in shown {
        removed.key == entry.key
          and removed.may_omit
          and every kept in returned { kept.tag != removed.tag }
      }
    }
  }

  prove every kept in returned {
    is_entry_in(kept, edited, place.scope, place.location, place.tag_name)
  }
}

pub proof fn only_blanks_are_lost(edited: Tree?, history: History) {
  decreases weight_of(edited)
  claim has_empty_object(history.sent) or loses_no_blank(edited, history)

  if has_empty_object(history.sent) { return }
  if edited is some(:object(_)) {
    prove every name: Text {
      loses_no_blank(member_in(edited, name), history.of_member(name))
    } by {
      only_blanks_are_lost(member_in(edited, name), history.of_member(name))
    }
  }

  if edited is some(:list(list)) {
    prove every index, item in list { loses_no_blank(item, history.of_item(item, index)) } by {
      only_blanks_are_lost(item, history.of_item(item, index))
    }
  }
}

pub proof fn member_faults_count(part: Part, name: Str, member: Part) {
  require part.member(name) == member
  claim every refusal: Refused {
    if names_unhiding_fault(refusal, member) { names_unhiding_fault(refusal, part) }
  }
}
