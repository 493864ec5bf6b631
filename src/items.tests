import sim
import tasks
import ./rules { Rule }

fn origins_of(edited: Str, sent: Str, rule: Rule) -> List<Int?> {
  only_rule = [rule]
  cursor = Cursor.at_top(only_rule).items()
  follow(json.decode<List<Tree>>(edited), json.decode<List<Tree>>(sent), cursor, "_item_tag", :top)
}

const three = `[{"_item_tag":"a"},{"_item_tag":"b"},{"_item_tag":"c"}]`

test "objects are followed by their tags" {
  edited = `[{"_item_tag":"c"},{},{"_item_tag":"a"}]`
  expect origins_of(edited, three, Rule.secret("/*/key")) == [2, none, 0]
}

test "secrets in a list are followed by their placeholders" {
  expect origins_of(`["b","typed","typed"]`, `["a","b"]`, Rule.secret("/*")) == [1, none, none]
}

test "visible text isn't taken for a mark, so it may repeat" {
  expect origins_of(`["a","a"]`, `["a","a"]`, Rule.secret("/*/key")) == [none, none]
}

test "a list in a list is followed by its items" {
  expect origins_of(`[["typed","c"],["b"]]`, `[["a","b"],["c"]]`, Rule.secret("/*/*")) == [1, 0]
}

test "two items can't both be the same original" {
  expect origins_of(
    `[{"_item_tag":"a"},{"_item_tag":"a"}]`,
    three,
    Rule.secret("/*/key"),
  ) fails Refused { reason: :duplicate_item, path: "/1" }
}

test "an item that may have lost its tag is refused where fields are omitted" {
  rule = Rule.omit("/*/owner")
  expect origins_of(`[{"_item_tag":"a"},{},{"_item_tag":"c"}]`, three, rule) fails Refused {
    reason: :untagged_item,
    path: "/1",
  }

  expect origins_of(`[[{}]]`, `[[{"_item_tag":"a"}]]`, rule) fails Refused {
    reason: :untagged_item,
    path: "/0",
  }
}

test "an item is plainly new if it says so, or if nothing was deleted" {
  rule = Rule.omit("/*/owner")
  expect origins_of(`[{"_item_tag":"new"}]`, three, rule) == [none]
  expect origins_of(`[{},{"_item_tag":"a"}]`, `[{"_item_tag":"a"},7]`, rule) == [none, 0]
}

test "two items that were sent with one mark are never taken for each other" {
  sim.allow_panics(1)
  expect tasks.isolated(
    () => origins_of(`["a"]`, `["a","a"]`, Rule.secret("/*"))
  ) fails tasks.StopReport { .. }
}
