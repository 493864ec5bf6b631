// A page drops the tags, and keys stand in for them.
import json
import writeback { Rule }
import ./helpers/answers { refused }
import ./helpers/page { Page }
import ./helpers/servers { a, add, b, c, d, hiding_rules, key, record }

fn untagged_page(original: Str, rules: [Rule]) -> Page {
  var page = Page(original, rules)
  page.drop_tags()
  page
}

fn untagged_servers(servers: [Str]) -> Page { untagged_page(record(servers), hiding_rules + key) }

test "without tags I can save, move and delete items" {
  var page = untagged_servers([a, b])
  expect page.save() == record([a, b])
  page.move_to_end("servers", 0)
  expect page.save() == record([b, a])
  page.delete("servers/1")
  expect page.save() == record([b])
}

test "a key may be respelled, but text isn't a number" {
  var page = untagged_servers([a, b])
  page.enter("servers/0/id", "1.0")
  expect page.save() == record([a.replace("1", "1.0"), b])
  page.enter("servers/0/id", `"1"`)
  expect page.save() fails refused(:untagged_item, "/servers/0")
}

test "long keys aren't rounded" {
  (first, second) = (a.replace("1", "9007199254740992"), b.replace("2", "9007199254740993"))
  var page = untagged_servers([first, second])
  page.delete("servers/0")
  expect page.save() == record([second])
}

test "an item that's known by its key keeps its bindings" {
  var page = untagged_servers([a, b])
  page.enter("servers/0/host", `"x"`)
  expect page.save() fails refused(:stale_secret, "/servers/0/password")
  page.enter("servers/0/password", `"t"`)
  expect page.save() == record([`{"id":1,"host":"x","password":"t","owner":"ann"}`, b])
}

test "an item with a new key is added, and has to say so if another has gone" {
  var page = untagged_servers([a, b])
  page.append("servers", json.parse(d).tree())
  expect page.save() == record([a, b, d])
  page.delete("servers/1")
  expect page.save() fails refused(:untagged_item, "/servers/1")
  page.enter("servers/1/_item_tag", `"new"`)
  expect page.save() == record([a, d])
}

test "an item that has its tag goes by that, whatever its key" {
  var page = Page(record([a, b]), hiding_rules + key)
  id = each("9", "2")
  page.move_to_end("servers", 0)
  page.delete("servers/0/_item_tag")
  page.enter("servers/1/id", id)
  expect page.save() == record([b, a.replace("1", id)])
}

test "a key doesn't stand in for a tag that's new, foreign or null" {
  var page = untagged_servers([a])
  page.delete("servers/0")
  add(edit page, `{"id":1}`)
  expect page.save() == record([`{"id":1}`])
  page.enter("servers/0/_item_tag", each(`"other"`, "null"))
  expect page.save() fails refused(:foreign_item, "/servers/0")
}

test "a list with no key rule still needs its tags" {
  page = untagged_page(record([a, b]), hiding_rules)
  expect page.save() fails refused(:untagged_item, "/servers/0")
}

test "two items can't both be the one that was sent with a key" {
  var page = Page(record([a]), hiding_rules + key)
  if each(true, false) { page.drop_tags() } else { page.enter("servers/0/id", each("1", "9")) }
  page.append("servers", json.parse(`{"id":1}`).tree())
  page.move_to_end("servers", each(0, 1))
  expect page.save() fails refused(:duplicate_item, "/servers/1")
}

test "a key that was sent twice matches neither item, but the other keys still count" {
  var page = untagged_servers([c, a, b.replace("2", each("1", "1.0")), a])
  for _ in 0..3 {
    expect page.save() fails refused(:untagged_item, "/servers/1")
    page.delete("servers/1")
  }

  expect page.save() == record([c])
}

test "only text or a number stands in for a tag" {
  page = untagged_servers([a, each(b.replace("2", each("null", "true", "[2]")), `{"host":"b"}`)])
  expect page.save() fails refused(:untagged_item, "/servers/1")
}

test "a hidden key matches nothing, whether I leave it alone or guess it" {
  hidden_id = each(Rule.secret("/servers/*/id"), Rule.omit("/servers/*/id"))
  var page = untagged_page(record([a]), hiding_rules + key + [hidden_id])
  expect page.save() fails refused(:untagged_item, "/servers/0")
  page.enter("servers/0/id", each("1", "7"))
  expect page.save() fails refused(:untagged_item, "/servers/0")
}

test "only the first of several keys stands in for a tag" {
  var page = untagged_page(record([a, b]), hiding_rules + [Rule.key("/servers/host")] + key)
  page.enter("servers/0/id", "2")
  expect page.save() == record([a.replace("1", "2"), b])
  page.delete("servers/1/host")
  expect page.save() fails refused(:untagged_item, "/servers/1")
}

test "if I exchange keys, placeholders are refused and omitted fields go by the keys" {
  var page = untagged_servers([a, b])
  page.enter("servers/0/id", "2")
  page.enter("servers/1/id", "1")
  expect page.save() fails refused(:misplaced_placeholder, "/servers/0/password")
  page.enter("servers", `[{"id":2},{"id":1}]`)
  expect page.save() == record([`{"id":2,"owner":"bob"}`, `{"id":1,"owner":"ann"}`])
}

test "keys stand in for tags that have another name" {
  original = `[{"_item_tag":"own","id":1,"pin":"x"}]`
  rules = [Rule.secret("/pin"), Rule.key(each("/id", "/_item_tag"))]
  expect untagged_page(original, rules).save() == original
}

const groups = `{"groups":[{"id":"g","users":[{"id":1,"pin":"x"},{"id":2,"pin":"y"}]},`
  + `{"id":"h","users":[{"id":3,"pin":"z"}]}]}`

const user_rules: List<Rule> = [
  Rule.secret("/groups/*/users/*/pin"),
  Rule.key("/groups/*/users/*/id"),
]

test "a list inside an item goes by its own key" {
  var page = untagged_page(groups, user_rules + [Rule.key("/groups/*/id")])
  page.move_to_end("groups/0/users", 0)
  page.move_to_end("groups", 0)
  expect page.save()
    == `{"groups":[{"id":"h","users":[{"id":3,"pin":"z"}]},`
      + `{"id":"g","users":[{"id":2,"pin":"y"},{"id":1,"pin":"x"}]}]}`

  page.append("groups/0/users", page.cut("groups/1/users/0"))
  expect page.save() fails refused(:misplaced_placeholder, "/groups/0/users/1/pin")
}

test "inside an item that has no key, keys count only while it has its tag" {
  var page = Page(groups, user_rules)
  for user in 0..2 { page.delete("groups/0/users/{user}/_item_tag") }
  expect page.save() == groups
  page.delete("groups/0/_item_tag")
  expect page.save() fails refused(:misplaced_placeholder, "/groups/0/users/0/pin")
}

test "in a list that's directly inside another, each item needs its tag to keep a secret" {
  (first, second) = (`[{"id":1,"pin":"x"},{"id":2,"pin":"y"}]`, `[{"id":1,"pin":"z"}]`)
  var page = Page("[{first},{second}]", [Rule.secret("/pin"), Rule.key(each("/id", "/*/*/id"))])
  page.form = :list([page.get("1"), page.get("0")])
  expect page.save() == "[{second},{first}]"
  page.delete("1/0/_item_tag")
  expect page.save() fails refused(:misplaced_placeholder, "/1/0/pin")
  page.delete("1/1/_item_tag")
  expect page.save() fails refused(:misplaced_placeholder, "/1/0/pin")
}

test "dropping the tags in a bound list doesn't change it" {
  rules = [Rule.secret("/token", bound_to: ["/mirrors"]), Rule.key("/mirrors/*/id")]
  var page = untagged_page(`{"name":"n","token":"k","mirrors":[{"id":1,"url":"u"}]}`, rules)
  page.enter("name", `"m"`)
  expect page.save() == `{"name":"m","token":"k","mirrors":[{"id":1,"url":"u"}]}`
  page.enter("mirrors/0/url", `"v"`)
  expect page.save() fails refused(:stale_secret, "/token")
}

test "without tags I can move items while they rotate a password and add an item" {
  var page = untagged_servers([a, b])
  rotated = b.replace(`"q"`, `"q2"`)
  stored = record([a, rotated, c])
  expect page.merge(stored) == stored
  page.enter("name", `"m"`)
  page.move_to_end("servers", 0)
  expect page.merge(stored) == record([rotated, c, a], name: "m")
}

test "dropping an item's tag is no edit, so they may delete it" {
  rules = if each(true, false) { hiding_rules + key } else { copy key }
  var page = untagged_page(record([a, b]), rules)
  page.enter("name", `"m"`)
  expect page.merge(record([b])) == record([b], name: "m")
  page.enter("servers/0/port", "25")
  expect page.merge(record([b])) fails refused(:conflict, "/servers/0")
}

test "dropping tags is no edit even if they removed the list, or its stored keys don't fit" {
  var page = untagged_servers([a, b])
  stored = each(`{"name":"n"}`, record([a, a]))
  page.enter("name", `"m"`)
  expect page.merge(stored) == stored.replace(`"n"`, `"m"`)
  page.enter("servers/0/port", "25")
  expect page.merge(stored) fails refused(:conflict, "/servers")
}

test "a merge follows keys in a list inside an item" {
  var page = untagged_page(groups, user_rules + [Rule.key("/groups/*/id")])
  page.enter("groups/0/users/1/name", `"bo"`)
  expect page.merge(`{"groups":[{"id":"g","users":[{"id":2,"pin":"y2"}]}]}`)
    == `{"groups":[{"id":"g","users":[{"id":2,"pin":"y2","name":"bo"}]}]}`
}
