// What it means for a saved record to have the viewer's edits, and hidden values only where they
// belong. These definitions are for claims, and use none of the code that they judge.
import json { Tree }
import ../locations { Location }
import ../marks { new_item_tag }
import ../redact/hiding { OutgoingCopy }
import ../rules { Rule }
import ./rosters { Roster, are_unambiguous }
import ./scopes { Scope }
import ./sent_places { SentPlace }
import ./trees { items_in, names_in, without_tag }

// What an edited value used to be. For one that the viewer added, both trees are null.
pub spec data History {
  sent: Tree,
  original: Tree,
  scope: Scope,
  location: Location,
  tag_name: Text,
}

pub spec fn History.at_top(sent: OutgoingCopy, original: Tree, rules: [Rule]) -> History {
  History {
    sent: sent.tree,
    original,
    scope: Scope.at_top(rules),
    location: :top,
    tag_name: sent.tag_name,
  }
}

pub spec fn History.of_member(self, name: Str) -> History {
  added = History {
    ..self,
    sent: :null,
    original: :null,
    scope: @scope.member(name),
    location: @location.member(name),
  }

  sent = @sent.member_named(name) else return added
  original = @original.member_named(name) else return added
  History { ..added, sent, original }
}

pub spec fn History.sent_place(self) -> SentPlace {
  SentPlace { sent: @sent, scope: @scope, location: @location, tag_name: @tag_name }
}

pub spec fn History.roster(self) -> Roster {
  Roster { sent: items_in(@sent), scope: @scope.items(), tag_name: @tag_name }
}

// An item has the history of the one whose mark it carries.
pub spec fn History.of_item(self, item: Tree, index: Int) -> History {
  added = History {
    ..self,
    sent: :null,
    original: :null,
    scope: @scope.items(),
    location: @location.item(index),
  }

  origin = @roster().origin_of(item) else return added
  original = items_in(@original).get(origin) else return added
  History { ..added, sent: items_in(@sent)[origin], original }
}

// Whether `edited` is the placeholder that was sent here.
pub spec fn History.is_placeholder(self, edited: Tree) -> Bool {
  @scope.has(:secret) and edited is :text(_) and edited == @sent
}

// Any other tag is that of an item from elsewhere, whose omitted fields would be lost.
pub spec fn History.accepts_tag(self, tag: Tree) -> Bool {
  tag == :text(new_item_tag) or @sent.member_named(@tag_name) == tag
}

// Omitted fields come back only to an object that the viewer was shown. One that they typed over a
// placeholder gets nothing.
pub spec fn History.holder(self) -> Tree {
  if @sent is :object(_) { @original } else { :null }
}

pub spec fn History.omitted_value(self, name: Str) -> Tree? {
  if @scope.omits(name) { @holder().member_named(name) } else { none }
}

// Whether `saved` is just what the viewer sent back, without its tags, with its own secret for each
// placeholder that was kept, and with each object's own omitted fields.
pub spec fn is_faithful(saved: Tree, edited: Tree, history: History) -> Bool {
  match edited {
    :null | :bool(_) | :number(_) | :text(_) => saved
      == if history.is_placeholder(edited) { history.original } else { edited }
    :list(items) => saved is :list(saved_items)
      and saved_items.size == items.size
      and are_unambiguous(history.roster().marks())
      and every index, item in items {
        not history.roster().is_repeat(items, index)
          and not history.roster().may_have_lost_tag(items, item)
          and is_faithful(saved_items[index], item, history.of_item(item, index))
      }
    :object(fields) => saved is :object(saved_fields)
      and saved_fields.names == saved_names(fields.names, history)
      and (if edited.member_named(history.tag_name) is some(tag) { history.accepts_tag(tag) })
      and (every name in names_in(history.holder()) {
        if history.omitted_value(name) is some(value) { saved.member_named(name) == value }
      })
      and every index, name in fields.names {
        name == history.tag_name
          or not history.scope.omits(name)
            and saved.member_named(name) is some(value)
            and is_faithful(value, fields.values[index], history.of_member(name))
      }
  }
}

pub spec fn saved_names(edited: [Text], history: History) -> [Text] {
  with_omitted(without_tag(edited, history.tag_name), names_in(history.holder()), history.scope)
}

// Each omitted name goes back to its old position, or to the end if there are now too few for that.
pub spec fn with_omitted(edited: [Text], original: [Text], scope: Scope) -> [Text] {
  claim every name in result { edited.has(name) or original.has(name) and scope.omits(name) }
  claim every name in edited { result.has(name) }
  claim every name in original {
    if scope.omits(name) { result.has(name) }
  }

  name = original.last() else return edited
  names = with_omitted(edited, original[..original.size - 1], scope)
  position = min(original.size - 1, names.size)
  if scope.omits(name) { names[..position] + [name] + names[position..] } else { names }
}
