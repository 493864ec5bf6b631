// Refuses an added member whose name differs only in case from one that a rule hides or binds. A
// reader that ignores the case of names would take it for that one.
import json { Fields, Tree }
import unicode
import ./hiding { OutgoingCopy }
import ./items
import ./locations { Location }
import ./patterns { Pattern }
import ./refusals { Refused, refused }
import ./rules { Cursor, Rule }
import ./values { item_at, items_of }

pub fn refuse_any(edited: Tree, sent: OutgoingCopy, rules: [Rule]) fails Refused {
  cursor = Cursor.at_top(rules)
  top = Place { sent: none, cursor, inherited: [], location: :top, tag_name: sent.tag_name }

  // Few copies have such a name at all, and only then do their items have to be followed.
  if top.first_added(edited) is none { return }
  added = Place { ..top, sent: sent.tree }.first_added(edited) else return
  fail refused(:forbidden_field, added)
}

// A place in the edited copy. `sent` is none within a value that the viewer added. `inherited` has
// what's left here of the bound paths that parted from their rules' further up.
type Place {
  sent: read Tree?,
  cursor: Cursor,
  inherited: List<Pattern>,
  location: Location,
  tag_name: Str,
}

fn Place.bound_paths(self, is_list: Bool) -> List<Pattern> {
  @inherited + @cursor.rules().flat_map(rule => @cursor.bound_fields(rule, is_list))
}

fn Place.member(self, name: Str, bound_paths: [Pattern]) -> Place {
  Place {
    sent: @sent?.get(name),
    cursor: @cursor.member(name),
    inherited: bound_paths.filter_map(path => copy try patterns.inside_member(path, name)),
    location: @location.member(name),
    tag_name: @tag_name,
  }
}

fn Place.item(self, index: Int, origin: Int?, bound_paths: [Pattern]) -> Place {
  Place {
    sent: item_at(@sent, origin),
    cursor: @cursor.items(),
    inherited: bound_paths.filter_map(path => copy try patterns.inside_items(path)),
    location: @location.item(index),
    tag_name: @tag_name,
  }
}

fn Place.first_added(self, edited: Tree) -> Location? {
  if not @cursor.may_hide() and @inherited.is_empty() { return none }
  match edited {
    :null | :bool(_) | :number(_) | :text(_) => none
    :list(list) => @first_in_items(list)
    :object(fields) => @first_in_members(fields)
  }
}

fn Place.first_in_members(self, edited: Box<Fields>) -> Location? {
  bound_paths = @bound_paths(is_list: false)
  spelled = @cursor.hiding_names() + bound_paths.filter_map(path => patterns.first_name(path))
  for index, name in edited.names {
    if name == @tag_name { continue }
    if is_namesake(name, spelled) and @sent?.get(name) is none { return @location.member(name) }
    value = edited.values[index]
    if value is :list(_) | :object(_)
        and @member(name, bound_paths).first_added(value) is some(added) {
      return added
    }
  }

  none
}

fn is_namesake(name: Str, spelled: [Str]) -> Bool {
  not spelled.has(name) and spelled.any(other => unicode.equals_no_case(name, other))
}

fn Place.first_in_items(self, edited: List<Tree>) -> Location? {
  sent = if @sent is some(list) { items_of(list) } else { [] }
  origins = @origins(edited, sent)
  bound_paths = @bound_paths(is_list: true)
  var sent_spellings = Set<Text>()
  for index, item in edited {
    added = @item(index, origins[index], bound_paths).first_added(item) else continue
    if sent.is_empty() { return added }

    // An item that has no tag may only have been moved, and then nothing was added to it.
    if sent_spellings.is_empty() { sent_spellings = Set.of(sent.map(other => spelling(other))) }
    if not sent_spellings.has(spelling(item)) { return added }
  }

  none
}

// Items that only a bound path reaches have no tags, so they go by position, as the binding does.
fn Place.origins(self, edited: [Tree], sent: [Tree]) -> List<Int?> {
  inside = @cursor.items()
  if not sent.is_empty() and (inside.may_hide() or inside.may_reach(:key)) {
    return items.match_marked(edited, sent, inside, @tag_name)
  }

  List.filled_by(edited.size, index => if index < sent.size { some(index) } else { none })
}

fn spelling(item: Tree) -> Text { values.normal_form(item) else item.json() }
