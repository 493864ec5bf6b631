// Refuses an added member whose name differs only in case from one that a rule hides or binds. A
// reader that ignores the case of names would take it for that one.
import json { Fields, Tree }
import unicode
import ../definitions/added_names {
  adds_namesake, adds_no_namesake, compared_with, is_spelled, item_adds_namesake,
}
import ../definitions/scopes { Scope, past_member }
import ../definitions/sent_places { SentPlace }
import ../items
import ../lemmas/about_faults
import ../locations { Location }
import ../patterns { Pattern }
import ../redact/hiding { OutgoingCopy }
import ../refusals { Refused, refused }
import ../rules { Cursor, Rule }
import ../values { is_scalar, spelling }
import ./places { Place }

pub fn refuse_any(edited: Tree, sent: OutgoingCopy, rules: [Rule]) fails Refused {
  spec place = SentPlace.at_top(sent, rules)

  claim if succeeds { adds_no_namesake(edited, place) }
  claim if fails refusal {
    refusal.reason == :forbidden_field and any at: Location {
      refusal.path == at.pointer() and adds_namesake(edited, place, at)
    }
  }

  // Few copies have such a name at all, and only then do their items have to be followed.
  if first_added(edited, Place { ..Place.at_top(sent, rules), sent: none }, []) is none {
    prove every at: Location { not adds_namesake(edited, place, at) } by {
      about_faults.sent_members_only_excuse(edited, place, at)
    }

    return
  }

  added = first_added(edited, Place.at_top(sent, rules), []) else return
  fail refused(:forbidden_field, added)
}

// `inherited` has what's left here of the bound paths that parted from their rules' further up.
fn first_added(edited: Tree, place: Place, inherited: [Pattern]) -> Location? {
  proved require are_inherited(inherited, place.cursor.scope)
  claim is_verdict(result, edited, place.sent_place())

  match edited {
    :null | :bool(_) | :number(_) | :text(_) => none
    :list(list) =>
      first_in_items(list, place, bound_paths_at(place.cursor, inherited, is_list: true))
    :object(fields) =>
      first_in_members(fields, place, bound_paths_at(place.cursor, inherited, is_list: false))
  }
}

fn bound_paths_at(cursor: Cursor, inherited: [Pattern], is_list: Bool) -> List<Pattern> {
  proved require are_inherited(inherited, cursor.scope)
  claim are_bound_paths(result, cursor.scope, is_list)

  inherited + cursor.rules().flat_map(rule => cursor.bound_fields(rule, is_list))
}

fn first_in_members(edited: Box<Fields>, place: Place, bound_paths: [Pattern]) -> Location? {
  proved require are_bound_paths(bound_paths, place.cursor.scope, is_list: false)
  claim is_verdict(result, :object(edited), place.sent_place())

  spelled = place.cursor.hiding_names() + bound_paths.filter_map(path => patterns.first_name(path))
  prove every name: Text { spelled.has(name) == is_spelled(name, place.cursor.scope) }
  for index, name in edited.names {
    invariant every done in 0..index {
      member = place.sent_place().member(edited.names[done])
      edited.names[done] == place.tag_name
        or not (added_names.is_namesake(edited.names[done], place.cursor.scope)
            and member.sent is none)
          and adds_no_namesake(edited.values[done], member)
    }

    if name == place.tag_name { continue }
    if is_namesake(name, spelled) and place.sent?.get(name) is none {
      return place.location.member(name)
    }

    value = edited.values[index]
    if is_scalar(value) { continue }

    inherited = bound_paths.filter_map(path => copy try patterns.inside_member(path, name))
    prove every path: Pattern {
      inherited.has(path) == any whole in bound_paths { past_member(whole, name) == some(path) }
    }

    prove place.member(name).sent_place() == place.sent_place().member(name)
    if first_added(value, place.member(name), inherited) is some(added) { return added }
  }

  none
}

fn is_namesake(name: Str, spelled: [Str]) -> Bool {
  not spelled.has(name) and spelled.any(other => unicode.equals_no_case(name, other))
}

fn first_in_items(edited: List<Tree>, place: Place, bound_paths: [Pattern]) -> Location? {
  proved require are_bound_paths(bound_paths, place.cursor.scope, is_list: true)
  claim is_verdict(result, :list(edited), place.sent_place())

  sent = place.sent_items()
  origins = origins_of(edited, place)
  inherited = bound_paths.filter_map(path => copy try patterns.inside_items(path))
  var sent_spellings = Set<Text>()
  for index, item in edited {
    invariant sent_spellings.is_empty() or every text: Text {
      sent_spellings.has(text) == any other in sent { spelling(other) == text }
    }

    invariant every done in 0..index {
      every at: Location {
        not item_adds_namesake(edited[done], done, place.sent_place(), at)
      }
    }

    added = first_added(item, place.item(index, origins[index]), inherited) else continue
    if sent.is_empty() { return added }

    // An item that has no tag may only have been moved, and then nothing was added to it.
    if sent_spellings.is_empty() { sent_spellings = Set.of(sent.map(other => spelling(other))) }
    if not sent_spellings.has(spelling(item)) { return added }
  }

  none
}

// Items that only a bound path reaches have no tags, so they go by position, as the binding does.
fn origins_of(edited: [Tree], place: Place) -> List<Int?> {
  claim result.size == edited.size
  claim every index, item in edited {
    result[index] == compared_with(item, index, place.sent_place().roster())
  }

  sent = place.sent_items()
  inside = place.cursor.items()
  if not sent.is_empty() and inside.needs_tag() {
    return items.match_marked(edited, sent, inside, place.tag_name)
  }

  List.filled_by(edited.size, index => if index < sent.size { some(index) } else { none })
}

spec fn are_inherited(paths: [Pattern], scope: Scope) -> Bool {
  every path: Pattern { paths.has(path) == scope.route.inherits(scope.rules, path) }
}

spec fn are_bound_paths(paths: [Pattern], scope: Scope, is_list: Bool) -> Bool {
  every path: Pattern {
    paths.has(path) == scope.route.binds(scope.rules, path, is_list)
  }
}

spec fn is_verdict(found: Location?, edited: Tree, place: SentPlace) -> Bool {
  if found is some(added) {
    adds_namesake(edited, place, added)
  } else {
    adds_no_namesake(edited, place)
  }
}
