import json
import writeback { Rule }
import ./helpers/answers { refused }
import ./helpers/page { Page }

fn account() -> Page {
  Page(`{"user":"ann","role":"admin","key":"k"}`, [Rule.secret("/key"), Rule.omit("/role")])
}

fn servers() -> Page {
  Page(`{"live":[{"key":"a","owner":1},{"key":"b","owner":2},{"key":"c"}],"spare":[]}`, [
    Rule.secret("/*/*/key"),
    Rule.omit("/*/*/owner"),
  ])
}

test "an unedited copy restores the original exactly" (sample: json.Sample) {
  record = `{"z":1.0,"note":1e2,"any":` + sample.tree().json() + "}"
  secret = Rule.secret(each("/any", "/any/*", "/any/*/*"))
  expect Page(record, [secret, Rule.omit("/note")]).save() == record
}

test "a record may have its own use for the tag's name" {
  var page = Page(`{"any":[{"_item_tag":null},{"_item_tag":"new"}]}`, [Rule.secret("/any/*/*")])
  page.move_to_end("any", 0)
  expect page.save() == `{"any":[{"_item_tag":"new"},{"_item_tag":null}]}`
}

test "a secret can be kept, replaced or removed" {
  var page = account()
  page.enter("user", `"bob"`)
  expect page.save() == `{"user":"bob","role":"admin","key":"k"}`
  page.enter("key", `"typed"`)
  expect page.save() == `{"user":"bob","role":"admin","key":"typed"}`
  page.delete("key")
  page.delete("user")
  expect page.save() == `{"role":"admin"}`
}

test "an omitted field can't be written, whether or not the record has it" {
  var page = servers()
  path = each("live/0/owner", "live/2/owner")
  page.enter(path, each("1", "9", "null"))
  expect page.save() fails refused(:forbidden_field, "/{path}")
}

test "a new item can't bring an omitted field" {
  var page = servers()
  page.enter("spare", `[{"owner":1}]`)
  expect page.save() fails refused(:forbidden_field, "/spare/0/owner")
}

test "items that look alike keep their own values through a move and a deletion" {
  var page = servers()
  page.move_to_end("live", 1)
  page.delete("live/0")
  expect page.save() == `{"live":[{"key":"c"},{"key":"b","owner":2}],"spare":[]}`
}

test "a new item inherits nothing from the one that it replaces" {
  var page = servers()
  page.enter("live/0", `{"_item_tag":"new"}`)
  expect page.save() == `{"live":[{},{"key":"b","owner":2},{"key":"c"}],"spare":[]}`
}

test "a page that drops a tag doesn't lose the omitted fields" {
  var page = servers()
  page.delete("live/1/_item_tag")
  expect page.save() fails refused(:untagged_item, "/live/1")
}

test "a duplicated item is refused" {
  var page = servers()
  page.append("live", page.get("live/0"))
  expect page.save() fails refused(:duplicate_item, "/live/3")
}

test "an item can't move to another list" {
  var page = servers()
  page.append("spare", page.cut("live/0"))
  expect page.save() fails refused(:foreign_item, "/spare/0")
}

test "an item from another copy is refused" {
  var page = servers(), other = servers()
  page.put("live/0", other.get("live/0"))
  expect page.save() fails refused(:foreign_item, "/live/0")
}

test "a list of secrets can be reordered, shortened and added to" {
  var page = Page(`{"keys":["a","b",{"c":1}]}`, [Rule.secret("/keys/*")])
  page.move_to_end("keys", 0)
  page.enter("keys/0", `"typed"`)
  expect page.save() == `{"keys":["typed",{"c":1},"a"]}`
}

test "lists inside lists are followed too" {
  var page = Page(`{"rows":[[{"n":1},{"n":2}],[{"n":3}]]}`, [Rule.omit("/rows/n")])
  page.move_to_end("rows/0", 0)
  page.move_to_end("rows", 0)
  expect page.save() == `{"rows":[[{"n":3}],[{"n":2},{"n":1}]]}`
  page.append("rows/0", page.cut("rows/1/1"))
  expect page.save() fails refused(:foreign_item, "/rows/0/1")
}

fn database() -> Page {
  Page(`{"db":{"host":"a","token":"t","tls":{"key":"k"}}}`, [
    Rule.secret("/db"),
    each(Rule.omit("/db/token"), Rule.omit("/db/token", ["host"])),
    Rule.omit("/db/tls/key"),
  ])
}

test "a secret is replaced whole, and the omitted fields that go with it lock nothing" {
  var page = database()
  typed = each(`{"host":"b","tls":{}}`, `{}`)
  page.enter("db", typed)
  expect page.save() == `{"db":` + typed + "}"
}

test "a secret's new value can't set an omitted field" {
  var page = database()
  (typed, path) = each((`{"token":"b"}`, "/db/token"), (`{"tls":{"key":"b"}}`, "/db/tls/key"))
  page.enter("db", typed)
  expect page.save() fails refused(:forbidden_field, path)
}

test "a secret that's a list's item is replaced whole, by a new item" {
  rules = [Rule.secret("/*"), Rule.omit("/*/token")]
  var page = Page(`[{"host":"a","token":"t"}]`, rules)
  placeholder = page.get("0")
  page.enter("0", `{"host":"b"}`)
  expect page.save() fails refused(:untagged_item, "/0")
  page.put("0/_item_tag", placeholder)
  expect page.save() fails refused(:foreign_item, "/0")
  page.enter("0/_item_tag", `"new"`)
  expect page.save() == `[{"host":"b"}]`
}

test "a row is known only by its items, so a binding is what ties a secret to the rest of it" {
  is_bound = each(true, false)
  rule = if is_bound { Rule.secret("/*/key", ["/*"]) } else { Rule.secret("/*/key") }
  var page = Page(`[["a",{"key":1}],["b",{"key":2}]]`, [rule])
  page.put("1/1", page.cut("0/1"))
  if is_bound {
    expect page.save() fails refused(:stale_secret, "/1/1/key")
  } else {
    expect page.save() == `[["a"],["b",{"key":1}]]`
  }
}

test "a key gives its list's items tags, and hides nothing" {
  var page = Page(`{"servers":[{"id":1},{"id":2}],"ports":[{"id":3}]}`, [
    Rule.key(each("/servers/*/id", "/servers/id")),
  ])
  expect page.get("servers/0/_item_tag") != page.get("servers/1/_item_tag")
  expect page.get("servers/0/id").json() == "1" and page.get("ports").json() == `[{"id":3}]`
  page.move_to_end("servers", 0)
  expect page.save() == `{"servers":[{"id":2},{"id":1}],"ports":[{"id":3}]}`
}

test "a renamed member is new, so its secret has to be typed again and its omitted field is lost" {
  rules = [Rule.secret("/s/*/pin"), Rule.omit("/s/*/owner")]
  var page = Page(`{"s":{"a":{"pin":"1","owner":"ann"}}}`, rules)
  page.put("s/b", page.cut("s/a"))
  expect page.save() fails refused(:misplaced_placeholder, "/s/b/pin")
  page.enter("s/b/pin", `"2"`)
  expect page.save() == `{"s":{"b":{"pin":"2"}}}`
}
