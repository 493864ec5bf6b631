// What the scripts share to make, edit and judge their large records.
import json { Tree }

pub const item_count = 100_000
pub const deepest_json = 10_000
pub const revision = "large@1"

pub data WrongRecord { case_name: Text }

pub fn parse(text: Str) -> Tree {
  json.parse_with(text, json.Options { max_depth: deepest_json }).tree()
}

pub fn reverse_servers(edit record: Tree) {
  _ = record.edit_at(["servers"], servers => if edit servers is :list(items) { items.reverse() })
}

pub fn drop_tags(edit value: Tree) {
  _ = value.remove("_item_tag")
  match edit value {
    :null | :bool(_) | :number(_) | :text(_) => {}
    // allow(may-not-terminate): each call goes one level further into the copy.
    :list(items) => for edit item in items { drop_tags(edit item) }
    :object(fields) => fields.edit_each((_, edit member) => drop_tags(edit member))
  }
}
