// Refuses an added member whose name differs only in case from one that a rule hides or binds. A
// reader that ignores the case of names would take it for that one.
import json { Fields, Tree }
import unicode
import ../definitions/added_names {
  adds_namesake, adds_no_namesake, compared_with, is_spelled, item_adds_namesake,
}
import ../definitions/scopes { Scope, past_member }
import ../definitions/sent_places { SentPlace }
import ../definitions/trees { items_in }
import ../items
import ../lemmas/about_faults
import ../locations { Location }
import ../patterns { Pattern }
import ../redact/hiding { OutgoingCopy }
import ../refusals { Refused, refused }
import ../rules { Cursor, Rule }
import ../values { item_at, items_of, spelling }

pub fn refuse_any(edited: Tree, sent: OutgoingCopy, rules: [Rule]) fails Refused {
  spec place = SentPlace.at_top(sent, rules)

  claim if succeeds { adds_no_namesake(edited, place) }
  claim if fails refusal {
    any at: Location {
      adds_namesake(edited, place, at) and refusal == refused(:forbidden_field, at)
    }
  }

  cursor = Cursor.at_top(rules)
  top = Place { sent: none, cursor, inherited: [], location: :top, tag_name: sent.tag_name }

  // Few copies have such a name at all, and only then do their items have to be followed.
  if top.first_added(edited) is none {
    prove every at: Location { not adds_namesake(edited, place, at) } by {
      about_faults.sent_members_only_excuse(edited, place, at)
    }

    return
  }

  added = Place { ..top, sent: sent.tree }.first_added(edited) else return
  fail refused(:forbidden_field, added)
}

// A place in the edited copy. `sent` is none within a value that the viewer added. `inherited` has
// what's left here of the bound paths that parted from their rules' further up.
type Place {
  sent: read Tree?,
  cursor: Cursor,
  inherited: List<Pattern>,
  location: Location,
  tag_name: Str,
}
  claim every path: Pattern {
    @inherited.has(path) == @cursor.scope.route.inherits(@cursor.scope.rules, path)
  }

fn Place.bound_paths(self, is_list: Bool) -> List<Pattern> {
  claim are_bound_paths(result, @cursor.scope, is_list)

  @inherited + @cursor.rules().flat_map(rule => @cursor.bound_fields(rule, is_list))
}

fn Place.member(self, name: Str, bound_paths: [Pattern]) -> Place {
  proved require are_bound_paths(bound_paths, @cursor.scope, is_list: false)
  claim result.sent_place() == @sent_place().member(name)

  inherited = bound_paths.filter_map(path => copy try patterns.inside_member(path, name))
  prove every path: Pattern {
    inherited.has(path) == any whole in bound_paths { past_member(whole, name) == some(path) }
  }

  Place {
    sent: @sent?.get(name),
    cursor: @cursor.member(name),
    inherited,
    location: @location.member(name),
    tag_name: @tag_name,
  }
}

fn Place.item(self, index: Int, origin: Int?, bound_paths: [Pattern]) -> Place {
  proved require are_bound_paths(bound_paths, @cursor.scope, is_list: true)
  claim result.sent_place() == @sent_place().item(index, origin)

  Place {
    sent: item_at(@sent, origin),
    cursor: @cursor.items(),
    inherited: bound_paths.filter_map(path => copy try patterns.inside_items(path)),
    location: @location.item(index),
    tag_name: @tag_name,
  }
}

fn Place.first_added(self, edited: Tree) -> Location? {
  claim is_verdict(result, edited, @sent_place())

  match edited {
    :null | :bool(_) | :number(_) | :text(_) => none
    :list(list) => @first_in_items(list)
    :object(fields) => @first_in_members(fields)
  }
}

fn Place.first_in_members(self, edited: Box<Fields>) -> Location? {
  claim is_verdict(result, :object(edited), @sent_place())

  bound_paths = @bound_paths(is_list: false)
  spelled = @cursor.hiding_names() + bound_paths.filter_map(path => patterns.first_name(path))
  prove every name: Text { spelled.has(name) == is_spelled(name, @cursor.scope) }
  for index, name in edited.names {
    if name == @tag_name { continue }
    if is_namesake(name, spelled) and @sent?.get(name) is none { return @location.member(name) }
    value = edited.values[index]
    if value is :list(_) | :object(_)
        and @member(name, bound_paths).first_added(value) is some(added) {
      return added
    }
  }

  none
}

fn is_namesake(name: Str, spelled: [Str]) -> Bool {
  not spelled.has(name) and spelled.any(other => unicode.equals_no_case(name, other))
}

fn Place.first_in_items(self, edited: List<Tree>) -> Location? {
  claim is_verdict(result, :list(edited), @sent_place())

  sent = if @sent is some(list) { items_of(list) } else { [] }
  origins = @origins(edited, sent)
  bound_paths = @bound_paths(is_list: true)
  var sent_spellings = Set<Text>()
  for index, item in edited {
    invariant sent_spellings.is_empty() or every text: Text {
      sent_spellings.has(text) == any other in sent { spelling(other) == text }
    }

    invariant every done in 0..index {
      every at: Location {
        not item_adds_namesake(edited[done], done, @sent_place(), at)
      }
    }

    added = @item(index, origins[index], bound_paths).first_added(item) else continue
    if sent.is_empty() { return added }

    // An item that has no tag may only have been moved, and then nothing was added to it.
    if sent_spellings.is_empty() { sent_spellings = Set.of(sent.map(other => spelling(other))) }
    if not sent_spellings.has(spelling(item)) { return added }
  }

  none
}

// Items that only a bound path reaches have no tags, so they go by position, as the binding does.
fn Place.origins(self, edited: [Tree], sent: [Tree]) -> List<Int?> {
  proved require sent == items_in(@sent else :null)
  claim result.size == edited.size
  claim every index, item in edited {
    result[index] == compared_with(item, index, @sent_place().roster())
  }

  inside = @cursor.items()
  if not sent.is_empty() and inside.needs_tag() {
    return items.match_marked(edited, sent, inside, @tag_name)
  }

  List.filled_by(edited.size, index => if index < sent.size { some(index) } else { none })
}

spec fn is_verdict(found: Location?, edited: Tree, place: SentPlace) -> Bool {
  if found is some(added) {
    adds_namesake(edited, place, added)
  } else {
    adds_no_namesake(edited, place)
  }
}

spec fn Place.sent_place(self) -> SentPlace {
  SentPlace { sent: @sent, scope: @cursor.scope, location: @location, tag_name: @tag_name }
}

spec fn are_bound_paths(paths: [Pattern], scope: Scope, is_list: Bool) -> Bool {
  every path: Pattern {
    paths.has(path) == scope.route.binds(scope.rules, path, is_list)
  }
}
