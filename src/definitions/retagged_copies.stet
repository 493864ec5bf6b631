// What it means for a key to stand in for a missing tag. These definitions are for claims, and all
// that they share with the code is `normal_form`.
import json { Tree }
import ../redact/hiding { OutgoingCopy }
import ../rules { Rule }
import ./item_keys { key_owner }
import ./rosters { Roster }
import ./scopes { Scope }
import ./trees { item_in, items_in, member_in }

// Whether each object in a list that has a key rule has a tag, at any depth.
pub spec fn has_every_tag(value: Tree, scope: Scope, tag_name: Str) -> Bool {
  match value {
    :null | :bool(_) | :number(_) | :text(_) => true
    :list(items) => every item in items {
      is_bare = item is :object(_) and item.member_named(tag_name) is none
      (scope.items().key_name() is none or not is_bare)
        and has_every_tag(item, scope.items(), tag_name)
    }
    :object(fields) => every index, name in fields.names {
      has_every_tag(fields.values[index], scope.member(name), tag_name)
    }
  }
}

// What an edited value was sent as, and the tag that its key stands in for.
pub spec data Identity { sent: Tree?, lost_tag: Tree?, scope: Scope, tag_name: Text }

pub spec fn Identity.at_top(sent: OutgoingCopy, rules: [Rule]) -> Identity {
  Identity { sent: sent.tree, lost_tag: none, scope: Scope.at_top(rules), tag_name: sent.tag_name }
}

pub spec fn Identity.of_member(self, name: Str) -> Identity {
  Identity { ..self, sent: member_in(@sent, name), lost_tag: none, scope: @scope.member(name) }
}

pub spec fn Identity.roster(self) -> Roster {
  Roster { sent: items_in(@sent else :null), scope: @scope.items(), tag_name: @tag_name }
}

// No key stands in for a tag in a list that's directly inside another.
pub spec fn Identity.key_owner_of(self, item: Tree) -> Int? {
  if @scope.route is :item(_) { none } else { key_owner(item, @roster()) }
}

pub spec fn Identity.origin_of(self, item: Tree) -> Int? {
  @key_owner_of(item) else @roster().origin_of(item)
}

// Nothing is matched inside a second copy of an item, which is refused whatever it holds.
pub spec fn Identity.of_item(self, item: Tree, earlier: [Tree]) -> Identity {
  is_repeat = any other in earlier { @origin_of(other) == @origin_of(item) }
  Identity {
    ..self,
    sent: if is_repeat { none } else { item_in(@sent, @origin_of(item)) },
    lost_tag: member_in(item_in(@sent, @key_owner_of(item)), @tag_name),
    scope: @scope.items(),
  }
}

// Whether `tagged` is just `edited`, with each tag that a key stands in for.
pub spec fn is_retagged(tagged: Tree, edited: Tree, identity: Identity) -> Bool {
  match edited {
    :null | :bool(_) | :number(_) | :text(_) => tagged == edited
    :list(items) => tagged is :list(tagged_items)
      and tagged_items.size == items.size
      and every index, item in items {
        is_retagged(tagged_items[index], item, identity.of_item(item, items[..index]))
      }
    :object(fields) => tagged is :object(tagged_fields)
      and (match identity.lost_tag {
        some(tag) => tagged_fields.names == fields.names + [identity.tag_name]
          and tagged.member_named(identity.tag_name) == tag
        none => tagged_fields.names == fields.names
      })
      and every index, name in fields.names {
        is_retagged(tagged_fields.values[index], fields.values[index], identity.of_member(name))
      }
  }
}
