// Refuses an added member whose name differs only in case from one that a rule hides or binds. A
// reader that ignores the case of names would take it for that one.
import json { Fields, Tree }
import unicode
import ../definitions/refusal_paths { points_into, shows_nothing_hidden }
import ../definitions/rosters { Roster }
import ../definitions/scopes { Scope, begins_with, past_member }
import ../definitions/trees { item_in, items_in, member_in }
import ../items
import ../locations { Location }
import ../patterns { Pattern }
import ../redact/hiding { OutgoingCopy }
import ../refusals { Refused, refused }
import ../rules { Cursor, Rule }
import ../values { item_at, items_of }

pub fn refuse_any(edited: Tree, sent: OutgoingCopy, rules: [Rule]) fails Refused {
  claim if succeeds { has_none(edited, sent, rules) }
  claim if fails refusal { is_grounded(refusal, edited, sent, rules) }
  claim if fails refusal { shows_nothing_hidden(refusal, edited, rules, sent.tag_name) }

  cursor = Cursor.at_top(rules)
  top = Place { sent: none, cursor, inherited: [], location: :top, tag_name: sent.tag_name }

  // Few copies have such a name at all, and only then do their items have to be followed.
  if top.first_added(edited) is none {
    prove every at: Location { not Setting.at_top(sent, rules).adds_namesake(edited, at) } by {
      sent_members_only_excuse(Setting.at_top(sent, rules), edited, at)
    }

    return
  }

  added = Place { ..top, sent: sent.tree }.first_added(edited) else return
  proof namesakes_are_within(Setting.at_top(sent, rules), edited, added)
  fail refused(:forbidden_field, added)
}

// A place in the edited copy. `sent` is none within a value that the viewer added. `inherited` has
// what's left here of the bound paths that parted from their rules' further up.
type Place {
  sent: read Tree?,
  cursor: Cursor,
  inherited: List<Pattern>,
  location: Location,
  tag_name: Str,
}
  claim every path: Pattern {
    @inherited.has(path) == @cursor.scope.route.inherits(@cursor.scope.rules, path)
  }

fn Place.bound_paths(self, is_list: Bool) -> List<Pattern> {
  claim are_bound_paths(result, @cursor.scope, is_list)

  @inherited + @cursor.rules().flat_map(rule => @cursor.bound_fields(rule, is_list))
}

fn Place.member(self, name: Str, bound_paths: [Pattern]) -> Place {
  proved require are_bound_paths(bound_paths, @cursor.scope, is_list: false)
  claim result.setting() == @setting().member(name)

  inherited = bound_paths.filter_map(path => copy try patterns.inside_member(path, name))
  prove every path: Pattern {
    inherited.has(path) == any whole in bound_paths { past_member(whole, name) == some(path) }
  }

  Place {
    sent: @sent?.get(name),
    cursor: @cursor.member(name),
    inherited,
    location: @location.member(name),
    tag_name: @tag_name,
  }
}

fn Place.item(self, index: Int, origin: Int?, bound_paths: [Pattern]) -> Place {
  proved require are_bound_paths(bound_paths, @cursor.scope, is_list: true)
  claim result.setting() == @setting().item(index, origin)

  Place {
    sent: item_at(@sent, origin),
    cursor: @cursor.items(),
    inherited: bound_paths.filter_map(path => copy try patterns.inside_items(path)),
    location: @location.item(index),
    tag_name: @tag_name,
  }
}

fn Place.first_added(self, edited: Tree) -> Location? {
  claim @setting().is_verdict(result, edited)

  match edited {
    :null | :bool(_) | :number(_) | :text(_) => none
    :list(list) => @first_in_items(list)
    :object(fields) => @first_in_members(fields)
  }
}

fn Place.first_in_members(self, edited: Box<Fields>) -> Location? {
  claim @setting().is_verdict(result, :object(edited))

  bound_paths = @bound_paths(is_list: false)
  spelled = @cursor.hiding_names() + bound_paths.filter_map(path => patterns.first_name(path))
  prove every name: Text { spelled.has(name) == @setting().spells(name) }
  for index, name in edited.names {
    if name == @tag_name { continue }
    if is_namesake(name, spelled) and @sent?.get(name) is none { return @location.member(name) }
    value = edited.values[index]
    if value is :list(_) | :object(_)
        and @member(name, bound_paths).first_added(value) is some(added) {
      return added
    }
  }

  none
}

fn is_namesake(name: Str, spelled: [Str]) -> Bool {
  not spelled.has(name) and spelled.any(other => unicode.equals_no_case(name, other))
}

fn Place.first_in_items(self, edited: List<Tree>) -> Location? {
  claim @setting().is_verdict(result, :list(edited))

  sent = if @sent is some(list) { items_of(list) } else { [] }
  origins = @origins(edited, sent)
  bound_paths = @bound_paths(is_list: true)
  var sent_spellings = Set<Text>()
  for index, item in edited {
    invariant sent_spellings.is_empty() or every text: Text {
      sent_spellings.has(text) == any other in sent { spelling(other) == text }
    }

    invariant every done in 0..index {
      every at: Location { not @setting().item_adds_namesake(done, edited[done], at) }
    }

    added = @item(index, origins[index], bound_paths).first_added(item) else continue
    if sent.is_empty() { return added }

    // An item that has no tag may only have been moved, and then nothing was added to it.
    if sent_spellings.is_empty() { sent_spellings = Set.of(sent.map(other => spelling(other))) }
    if not sent_spellings.has(spelling(item)) { return added }
  }

  none
}

// Items that only a bound path reaches have no tags, so they go by position, as the binding does.
fn Place.origins(self, edited: [Tree], sent: [Tree]) -> List<Int?> {
  proved require sent == items_in(@sent else :null)
  claim result.size == edited.size
  claim every index, item in edited { result[index] == @setting().origin_of(item, index) }

  inside = @cursor.items()
  if not sent.is_empty() and (inside.may_hide() or inside.may_reach(:key)) {
    return items.match_marked(edited, sent, inside, @tag_name)
  }

  List.filled_by(edited.size, index => if index < sent.size { some(index) } else { none })
}

fn spelling(item: Tree) -> Text { values.normal_form(item) else item.json() }

pub spec fn has_none(edited: Tree, sent: OutgoingCopy, rules: [Rule]) -> Bool {
  every at: Location { not Setting.at_top(sent, rules).adds_namesake(edited, at) }
}

pub spec fn is_grounded(refusal: Refused, edited: Tree, sent: OutgoingCopy, rules: [Rule]) -> Bool {
  any at: Location {
    Setting.at_top(sent, rules).adds_namesake(edited, at)
      and refusal == refused(:forbidden_field, at)
  }
}

// What was sent at one place of the edited copy, and what the rules say there.
spec data Setting { sent: Tree?, scope: Scope, location: Location, tag_name: Text }

spec fn Setting.at_top(sent: OutgoingCopy, rules: [Rule]) -> Setting {
  Setting { sent: sent.tree, scope: Scope.at_top(rules), location: :top, tag_name: sent.tag_name }
}

spec fn Setting.member(self, name: Str) -> Setting {
  sent = member_in(@sent, name)
  Setting { ..self, sent, scope: @scope.member(name), location: @location.member(name) }
}

spec fn Setting.item(self, index: Int, origin: Int?) -> Setting {
  sent = item_in(@sent, origin)
  Setting { ..self, sent, scope: @scope.items(), location: @location.item(index) }
}

spec fn Setting.origin_of(self, item: Tree, index: Int) -> Int? {
  roster = Roster { sent: items_in(@sent else :null), scope: @scope.items(), tag_name: @tag_name }

  if roster.scope.needs_tag() { return roster.origin_of(item) }
  if index < roster.sent.size { index } else { none }
}

spec fn Setting.spells(self, name: Str) -> Bool {
  @scope.hides_by_name(name) or any path: Pattern {
    @scope.route.binds(@scope.rules, path, is_list: false) and begins_with(path, name)
  }
}

spec fn Setting.is_namesake(self, name: Str) -> Bool {
  not @spells(name) and any other: Text { @spells(other) and unicode.equals_no_case(name, other) }
}

// Whether `at` is a member that wasn't sent, and whose name is spelled there only in another case.
spec fn Setting.adds_namesake(self, edited: Tree, at: Location) -> Bool {
  match edited {
    :null | :bool(_) | :number(_) | :text(_) => false
    :list(list) => any index, item in list { @item_adds_namesake(index, item, at) }
    :object(fields) => any index, name in fields.names {
      member = @member(name)
      name != @tag_name
        and (@is_namesake(name) and member.sent is none and at == member.location
          or member.adds_namesake(fields.values[index], at))
    }
  }
}

spec fn Setting.item_adds_namesake(self, index: Int, item: Tree, at: Location) -> Bool {
  @item(index, @origin_of(item, index)).adds_namesake(item, at)
    and every other in items_in(@sent else :null) { spelling(other) != spelling(item) }
}

spec fn Setting.is_verdict(self, found: Location?, edited: Tree) -> Bool {
  if found is some(added) { return @adds_namesake(edited, added) }
  every at: Location { not @adds_namesake(edited, at) }
}

spec fn Place.setting(self) -> Setting {
  Setting { sent: @sent, scope: @cursor.scope, location: @location, tag_name: @tag_name }
}

spec fn are_bound_paths(paths: [Pattern], scope: Scope, is_list: Bool) -> Bool {
  every path: Pattern {
    paths.has(path) == scope.route.binds(scope.rules, path, is_list)
  }
}

pub proof fn unedited_copy_has_none(sent: OutgoingCopy, rules: [Rule]) {
  claim has_none(sent.tree, sent, rules)

  prove every at: Location { not Setting.at_top(sent, rules).adds_namesake(sent.tree, at) } by {
    unedited_value_adds_nothing(Setting.at_top(sent, rules), sent.tree, at)
  }
}

proof fn unedited_value_adds_nothing(setting: Setting, value: Tree, at: Location) {
  require setting.sent == value
  claim not setting.adds_namesake(value, at)
}

proof fn sent_members_only_excuse(setting: Setting, edited: Tree, at: Location) {
  claim if setting.adds_namesake(edited, at) {
    Setting { ..setting, sent: none }.adds_namesake(edited, at)
  }
}

proof fn namesakes_are_within(setting: Setting, edited: Tree, at: Location) {
  claim if setting.adds_namesake(edited, at) {
    points_into(edited, setting.location, at, setting.scope.rules, setting.tag_name)
  }
}
