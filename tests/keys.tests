// Merges lists whose items have keys.
import json
import writeback { Rule }
import ./helpers/answers { refused }
import ./helpers/page { Page, revision }
import ./helpers/servers { a, add, b, c, d, hiding_rules, key, page_of, record }

fn with_port(server: Str) -> Text { server.replace("}", `,"port":25}`) }

fn rotated(text: Str) -> Text {
  text.replace(`"q"`, `"q2"`).replace(`"syncs":1`, `"syncs":2`)
}

test "I can move items while a job rotates a password and raises a counter" {
  var page = page_of([a, b])
  stored = rotated(record([a, b]))
  expect page.merge(stored) == stored
  page.enter("name", `"m"`)
  page.move_to_end("servers", 0)
  expect page.merge(stored) == rotated(record([b, a])).replace(`"n"`, `"m"`)
}

test "without a key rule I can merge a change outside the list, but can't move its items" {
  var page = Page(record([a, b]), hiding_rules)
  stored = rotated(record([a, b]))
  page.enter("name", `"m"`)
  expect page.merge(stored) == stored.replace(`"n"`, `"m"`)
  page.move_to_end("servers", 0)
  expect page.merge(stored) fails refused(:conflict, "/servers")
}

test "no key is needed while the revision is the same" {
  original = json.parse(record([a, b])).tree()
  var redacted = writeback.redact(original, hiding_rules, revision)
  first = try redacted.outgoing.remove_at(["servers", "0"])
  expect redacted.outgoing.push_at(["servers"], first)
  saved =
    writeback.merge(redacted.receipt, redacted.outgoing, original, revision, original, revision)
  expect saved.json() == record([b, a])
}

test "items take my order if only I reordered them" {
  var page = page_of([a, b])
  add(edit page, d)
  page.move_to_end("servers", 0)
  expect page.merge(record([c, a, b])) == record([c, b, d, a])
}

test "items take their order if only they reordered them" {
  var page = page_of([a, b])
  add(edit page, d)
  page.move_to_end("servers", 1)
  expect page.merge(record([b, a])) == record([b, a, d])
}

test "if we both reordered the items, we have to agree" {
  var page = page_of([a, b, c])
  page.move_to_end("servers", 1)
  expect page.merge(record([b, a, c])) fails refused(:conflict, "/servers")
  expect page.merge(record([a, c, b])) == record([a, c, b])
  expect page.merge(record([b, a])) == record([b, a])
}

test "their new items go before mine, after the nearest item that we both kept" {
  var page = page_of([a, b])
  add(edit page, d)
  expect page.merge(record([a, b, c])) == record([a, b, c, d])
  expect page.merge(record([c, a])) == record([c, a, d])
  expect page.merge(record([c])) == record([c, d])
}

test "if we both bring in a key, my item is a conflict" {
  var page = page_of([a, b])
  stored = record([a, b, c])
  add(edit page, d.replace("4", each("3", "3.0")))
  expect page.merge(stored) fails refused(:conflict, "/servers/2")
  page.enter("servers/2/id", `"3"`)
  expect page.merge(stored) == record([a, b, c, d.replace("4", `"3"`)])
  page.enter("servers/0/id", "3")
  expect page.merge(stored) fails refused(:conflict, "/servers/0")
}

test "two new items with one key are a conflict, even if they look alike" {
  var page = page_of([])
  add(edit page, `{"id":3}`)
  expect page.merge(record([`{"id":3}`])) fails refused(:conflict, "/servers/0")
}

test "an item can't be edited by one of us and deleted by the other" {
  var page = page_of([a, b])
  page.enter("servers/1/port", "25")
  expect page.merge(record([a])) fails refused(:conflict, "/servers/1")
  page.delete("servers/1")
  expect page.merge(record([a, with_port(b)])) fails refused(:conflict, "/servers")
}

test "I can delete an item that they only moved, deleted or rotated" {
  var page = page_of([a, b])
  page.delete("servers/1")
  stored = each(record([a, rotated(b)]), record([b, a]), record([a]))
  expect page.merge(stored) == record([a])
}

test "I can edit an item's key, and it keeps its hidden values and their edits" {
  var page = page_of([a, b])
  page.enter("servers/0/id", "9")
  expect page.merge(record([with_port(a), b]))
    == record([`{"id":9,"host":"a","password":"p","owner":"ann","port":25}`, b])
}

test "hidden values don't follow keys that I exchange" {
  var page = page_of([a, b])
  page.enter("servers/0/id", "2")
  page.enter("servers/1/id", "1")
  expect page.merge(record([b, a])) == record([b.replace("2", "1"), a.replace("1", "2")])
}

test "an item that I add again gets nothing from the one that I deleted" {
  var page = page_of([a])
  page.delete("servers/0")
  add(edit page, `{"id":1,"host":"a"}`)
  expect page.merge(record([a])) == record([`{"id":1,"host":"a"}`])
}

test "a list has no keys if one is repeated, missing or of another type, in either record" {
  odd = each(b.replace("2", each("1", "1.0", "null", "true", "[2]")), `{"host":"b"}`, "2")
  (earlier, stored) = each((b, odd), (odd, b))
  var page = page_of([a, earlier])
  page.enter("servers/0/port", "25")
  expect page.merge(record([a, stored])) fails refused(:conflict, "/servers")
}

test "a hidden key is no key" {
  hidden_id = each(Rule.secret("/servers/*/id"), Rule.omit("/servers/*/id"))
  var page = Page(record([a, b]), hiding_rules + key + [hidden_id])
  page.enter("servers/0/port", "25")
  expect page.merge(record([a, b])) fails refused(:conflict, "/servers")
}

test "only the first of several keys counts" {
  name = each("host", "missing")
  var page = Page(record([a, b]), hiding_rules + [Rule.key("/servers/{name}")] + key)
  page.enter("servers/0/port", "25")
  renumbered = a.replace("1", "7")
  if name == "host" {
    expect page.merge(record([b, renumbered])) == record([b, with_port(renumbered)])
  } else {
    expect page.merge(record([a, b])) fails refused(:conflict, "/servers")
  }
}

test "a list whose keys don't fit is one value, if nothing in it can be hidden" {
  var page = Page(`[{"id":1},{"id":1}]`, [Rule.key("/id")])
  page.enter("1/id", "2")
  expect page.merge(`[{"id":1},{"id":1}]`) == `[{"id":1},{"id":2}]`
  expect page.merge(`[{"id":1},{"id":2}]`) == `[{"id":1},{"id":2}]`
  expect page.merge(`[{"id":1}]`) fails refused(:conflict, "")
}

test "a keyed item's own list can have keys too" {
  rules = [Rule.key("/*/id"), Rule.key("/*/users/*/id"), Rule.secret("/*/users/*/pin")]
  var page = Page(`[{"id":1,"users":[{"id":1,"pin":1},{"id":2,"pin":2}]},{"id":2}]`, rules)
  page.move_to_end("0/users", 0)
  expect page.merge(`[{"id":2},{"id":1,"users":[{"id":1,"pin":3},{"id":2,"pin":4}]}]`)
    == `[{"id":2},{"id":1,"users":[{"id":2,"pin":4},{"id":1,"pin":3}]}]`
}

test "my item's tag isn't its key, even if the two have one name" {
  var page = Page("[]", [Rule.key("/_item_tag")])
  page.form = json.parse(`[{"_item_tag":"new"}]`).tree()
  expect page.merge(`[{"_item_tag":"new"}]`) == `[{"_item_tag":"new"},{}]`
}

test "a keyed list that we both added is a conflict, but one that we both filled is merged" {
  rules = [Rule.key("/s/*/id")]
  var added = Page(`{"name":"n"}`, rules), filled = Page(`{"name":"n","s":[]}`, rules)
  added.enter("s", `[{"id":1}]`)
  filled.enter("s", `[{"id":1}]`)
  stored = `{"name":"n","s":[{"id":2}]}`
  expect added.merge(stored) fails refused(:conflict, "/s")
  expect filled.merge(stored) == `{"name":"n","s":[{"id":2},{"id":1}]}`
}

test "an omitted value that they've just set goes if I delete its item, and stays if I edit it" {
  var page = Page(`{"s":[{"id":1}]}`, [Rule.omit("/s/*/balance"), Rule.key("/s/*/id")])
  stored = `{"s":[{"id":1,"balance":5}]}`
  page.enter("s/0/n", `"x"`)
  expect page.merge(stored) == `{"s":[{"id":1,"balance":5,"n":"x"}]}`
  page.delete("s/0")
  expect page.merge(stored) == `{"s":[]}`
}
