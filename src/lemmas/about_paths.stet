// Lemmas that the place of a real fault is one that a refusal may show to the viewer.
import json { Tree }
import ../definitions/added_names { adds_namesake }
import ../definitions/blank_objects { loses_blank }
import ../definitions/kept_values { Part }
import ../definitions/moved_items { is_entry_in, is_moved }
import ../definitions/refusal_grounds { has_fault, has_unhiding_fault, is_along, is_grounded }
import ../definitions/refusal_paths { bound_paths, may_be_shown, points_into, shows_nothing_hidden }
import ../definitions/restored_records { History }
import ../definitions/retagged_copies { Identity, is_retagged }
import ../definitions/scopes { Scope, past_item, past_member }
import ../definitions/sent_places { SentPlace }
import ../definitions/stray_marks { is_stray, is_written_in }
import ../definitions/trees { items_in, names_in }
import ../locations { Location }
import ../patterns { Step }
import ../refusals { Reason, Refused }
import ../restore/strays { Writing }
import ../restore/transfers { Entry }
import ../rules { Rule, RuleIndex }

// `tagged` is the copy that's judged, and `edited` is the one that the viewer sent.
pub proof fn grounded_refusals_show_nothing(
  tagged: Tree,
  edited: Tree,
  identity: Identity,
  history: History,
) {
  require is_retagged(tagged, edited, identity), history.location == :top
  require identity.scope == history.scope, identity.tag_name == history.tag_name

  claim every refusal: Refused {
    if is_grounded(refusal, tagged, history) { shows_nothing_hidden(refusal, edited, history) }
  }

  prove every reason: Reason {
    every at: Location {
      if has_fault(tagged, history, reason, at) { may_be_shown(at, reason, edited, history) }
    }
  } by {
    faults_may_be_shown(tagged, history, reason, at)
    retagging_adds_no_place(tagged, edited, identity, :top, at)
    if at is :inside(child) {
      retagging_adds_no_place(tagged, edited, identity, :top, child.parent)
    }
  }
}

proof fn faults_may_be_shown(edited: Tree, history: History, reason: Reason, at: Location) {
  spec is_shown = points_into(edited, :top, at, history.scope.rules, history.tag_name)

  require history.location == :top

  claim if has_fault(edited, history, reason, at) { may_be_shown(at, reason, edited, history) }

  unhiding_faults_are_within(Part { edited, history }, reason, at)
  namesakes_are_within(edited, history.sent_place(), at)
  lost_blanks_were_sent(edited, history, at)
  prove every entry: Entry {
    if is_moved(entry, edited, history.sent_place()) and entry.location == at { is_shown }
  } by {
    entries_are_within(entry, edited, history.scope, :top, history.tag_name)
  }

  prove every restored: Tree {
    every writing: Writing {
      if is_stray(writing, restored, edited, history) and writing.location == at { is_shown }
    }
  } by {
    writings_are_within(writing, restored, edited, :top, history.tag_name, history.scope.rules)
  }
}

spec fn is_within(part: Part, at: Location) -> Bool {
  part.edited is some(edited)
    and points_into(
      edited, part.history.location, at, part.history.scope.rules, part.history.tag_name,
    )
}

proof fn unhiding_faults_are_within(part: Part, reason: Reason, at: Location) {
  decreases part.weight()
  claim if has_unhiding_fault(part, reason, at) { is_within(part, at) }

  prove every index: Int {
    if part.item(index) is some(inner) and has_unhiding_fault(inner, reason, at) {
      is_within(part, at)
    }
  } by {
    if part.item(index) is some(item) { unhiding_faults_are_within(item, reason, at) }
  }

  prove every name: Text {
    if part.member(name) is some(inner) and has_unhiding_fault(inner, reason, at) {
      is_within(part, at)
    }
  } by {
    if part.member(name) is some(member) { unhiding_faults_are_within(member, reason, at) }
  }

  prove every rule: RuleIndex {
    if part.keeps(rule, :placeholder(at)) { is_within(part, at) }
  } by {
    placeholders_are_within(part, rule, at)
  }

  prove every rule: RuleIndex {
    every field in part.bound_fields(rule) {
      if is_along(field, part, at) { is_within(part, at) }
    }
  } by {
    bound_fields_are_within(part, field, 0, at)
  }
}

proof fn placeholders_are_within(part: Part, rule: RuleIndex, at: Location) {
  decreases part.weight()
  claim if part.keeps(rule, :placeholder(at)) { is_within(part, at) }

  prove every index: Int {
    if part.item(index) is some(inner) and inner.keeps(rule, :placeholder(at)) {
      is_within(part, at)
    }
  } by {
    if part.item(index) is some(item) { placeholders_are_within(item, rule, at) }
  }

  prove every name: Text {
    if part.member(name) is some(inner) and inner.keeps(rule, :placeholder(at)) {
      is_within(part, at)
    }
  } by {
    if part.member(name) is some(member) { placeholders_are_within(member, rule, at) }
  }
}

proof fn bound_fields_are_within(part: Part, path: [Step], start: Int, at: Location) {
  require bound_paths(part.history.scope.rules).has(path), 0 <= start <= path.size
  decreases part.weight()
  claim if is_along(path[start..], part, at) { is_within(part, at) }

  prove every index: Int {
    if part.item(index) is some(inner)
        and past_item(path[start..]) is some(inside)
        and is_along(inside, inner, at) {
      is_within(part, at)
    }
  } by {
    if part.item(index) is some(item) and past_item(path[start..]) is some(rest) {
      bound_fields_are_within(item, path, path.size - rest.size, at)
    }
  }

  prove every name: Text {
    if part.member(name) is some(inner)
        and past_member(path[start..], name) is some(inside)
        and is_along(inside, inner, at) {
      is_within(part, at)
    }
  } by {
    if part.member(name) is some(member) { bound_fields_are_within(member, path, start + 1, at) }
  }
}

proof fn namesakes_are_within(edited: Tree, place: SentPlace, at: Location) {
  claim if adds_namesake(edited, place, at) {
    points_into(edited, place.location, at, place.scope.rules, place.tag_name)
  }
}

proof fn entries_are_within(
  entry: Entry,
  value: Tree,
  scope: Scope,
  location: Location,
  tag_name: Str,
) {
  claim if is_entry_in(entry, value, scope, location, tag_name) {
    points_into(value, location, entry.location, scope.rules, tag_name)
  }
}

proof fn lost_blanks_were_sent(edited: Tree, history: History, at: Location) {
  decreases edited.weight()
  claim if loses_blank(edited, history, at) { may_be_shown(at, :locked_field, edited, history) }

  prove every name in names_in(history.sent) {
    if edited is :object(_)
        and name != history.tag_name
        and loses_blank(edited.member_named(name), history.of_member(name), at) {
      may_be_shown(at, :locked_field, edited, history)
    }
  } by {
    if edited.member_named(name) is some(member) {
      lost_blanks_were_sent(member, history.of_member(name), at)
    }
  }

  prove every index, item in items_in(edited) {
    if loses_blank(item, history.of_item(item, index), at) {
      may_be_shown(at, :locked_field, edited, history)
    }
  } by {
    lost_blanks_were_sent(item, history.of_item(item, index), at)
  }
}

proof fn writings_are_within(
  found: Writing,
  restored: Tree,
  edited: Tree,
  location: Location,
  tag_name: Str,
  rules: [Rule],
) {
  claim if is_written_in(found, restored, edited, location, tag_name) {
    points_into(edited, location, found.location, rules, tag_name)
  }
}

proof fn retagging_adds_no_place(
  tagged: Tree,
  edited: Tree,
  identity: Identity,
  location: Location,
  at: Location,
) {
  require is_retagged(tagged, edited, identity)
  claim if points_into(tagged, location, at, identity.scope.rules, identity.tag_name) {
    points_into(edited, location, at, identity.scope.rules, identity.tag_name)
  }
}
