// The parts of a JSON value, as claims pick them out. The code has its own, in values.stet.
import json { Tree }
import ../patterns { Step }
import ./scopes { past_item, past_member }

pub spec fn items_in(value: Tree) -> [Tree] {
  if value is :list(items) { items } else { [] }
}

pub spec fn names_in(value: Tree) -> [Text] {
  if value is :object(fields) { fields.names } else { [] }
}

pub spec fn member_in(object: Tree?, name: Str) -> Tree? { (try object).member_named(name) }

pub spec fn item_in(list: Tree?, position: Int?) -> Tree? { items_in(try list).get(try position) }

pub spec fn weight_of(value: Tree?) -> Int {
  if value is some(tree) { tree.weight() } else { 0 }
}

pub spec fn without_tag(names: [Text], tag_name: Str) -> [Text] {
  names.filter(name => name != tag_name)
}

// Whether `text` is a string or a member's name, at any depth.
pub spec fn mentions(value: Tree, text: Str) -> Bool {
  match value {
    :null | :bool(_) | :number(_) => false
    :text(own) => own == text
    :list(items) => any item in items { mentions(item, text) }
    :object(fields) => fields.names.has(text)
      or any member in fields.values { mentions(member, text) }
  }
}

pub spec fn leads_somewhere(value: Tree, path: [Step]) -> Bool {
  rest_in_items = past_item(path) else return true
  match value {
    :null | :bool(_) | :number(_) | :text(_) => false
    :list(items) => any item in items { leads_somewhere(item, rest_in_items) }
    :object(fields) => any index, name in fields.names {
      past_member(path, name) is some(rest) and leads_somewhere(fields.values[index], rest)
    }
  }
}
