// What it means for an edit to add a namesake, which is a member whose name a rule spells only in
// another case. All that these share with the code is `spelling` and the comparison of names.
import json { Tree }
import unicode
import ../locations { Location }
import ../patterns { Pattern }
import ../values
import ./rosters { Roster }
import ./scopes { Scope, begins_with }
import ./sent_places { SentPlace }

pub spec fn adds_no_namesake(edited: Tree, place: SentPlace) -> Bool {
  every at: Location { not adds_namesake(edited, place, at) }
}

// Whether `at` is a member that wasn't sent, and whose name is spelled there only in another case.
pub spec fn adds_namesake(edited: Tree, place: SentPlace, at: Location) -> Bool {
  match edited {
    :null | :bool(_) | :number(_) | :text(_) => false
    :list(list) => any index, item in list { item_adds_namesake(item, index, place, at) }
    :object(fields) => any index, name in fields.names {
      member = place.member(name)
      name != place.tag_name
        and (is_namesake(name, place.scope) and member.sent is none and at == member.location
          or adds_namesake(fields.values[index], member, at))
    }
  }
}

// An item that looks like one that was sent in its list has nothing added.
pub spec fn item_adds_namesake(item: Tree, index: Int, list: SentPlace, at: Location) -> Bool {
  adds_namesake(item, list.item(index, compared_with(item, index, list.roster())), at)
    and every other in list.roster().sent { values.spelling(other) != values.spelling(item) }
}

// Where the item stood that an edited one is compared with. Those without tags go by position.
pub spec fn compared_with(item: Tree, index: Int, roster: Roster) -> Int? {
  if roster.scope.needs_tag() { return roster.origin_of(item) }
  if index < roster.sent.size { index } else { none }
}

pub spec fn is_namesake(name: Str, scope: Scope) -> Bool {
  not is_spelled(name, scope) and any other: Text {
    is_spelled(other, scope) and unicode.equals_no_case(name, other)
  }
}

// Whether a secret or omitting rule, or one of its bindings, gives a member here this very name.
pub spec fn is_spelled(name: Str, scope: Scope) -> Bool {
  scope.hides_by_name(name) or any path: Pattern {
    scope.route.binds(scope.rules, path, is_list: false) and begins_with(path, name)
  }
}
