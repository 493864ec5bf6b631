import json
import writeback { Rule }
import ./helpers/answers { refused }
import ./helpers/page { Page }

fn servers() -> Page {
  rule = each(
    Rule.secret("/servers/*/key", ["host", "port", "/proxy"]),
    Rule.secret("/servers/*/key", ["/servers/*/host", "/servers/*/port", "/proxy"]),
    Rule.secret("/servers/key", ["host", "port", "/proxy"]),
  )
  Page(`{"proxy":"p","servers":[{"host":"a","key":1},{"host":"b","key":2}]}`, [rule])
}

test "moving an item, or editing a field that isn't bound, keeps its secret" {
  var page = servers()
  page.move_to_end("servers", 0)
  page.enter("servers/0/on", "true")
  expect page.save()
    == `{"proxy":"p","servers":[{"host":"b","key":2,"on":true},{"host":"a","key":1}]}`
}

test "changing, adding or removing a bound field makes the secret stale" {
  var page = servers()
  page.move_to_end("servers", 0)
  match each(0..4) {
    0 => page.enter("servers/1/host", `"b"`)
    1 => page.enter("servers/1/host", `"A"`)
    2 => page.enter("servers/1/port", "null")
    else => page.delete("servers/1/host")
  }

  expect page.save() fails refused(:stale_secret, "/servers/1/key")
}

test "a bound field can change along with its secret" {
  var page = servers()
  page.enter("servers/0/host", `"c"`)
  page.enter("servers/0/key", "3")
  expect page.save() == `{"proxy":"p","servers":[{"host":"c","key":3},{"host":"b","key":2}]}`
}

test "a field outside the list binds every item's secret" {
  var page = servers()
  page.enter("proxy", `"evil"`)
  expect page.save() fails refused(:stale_secret, "/servers/0/key")
  page.enter("servers/0/key", "3")
  expect page.save() fails refused(:stale_secret, "/servers/1/key")
  page.delete("servers/1")
  expect page.save() == `{"proxy":"evil","servers":[{"host":"a","key":3}]}`
}

test "a browser's spelling of a bound field isn't a change" {
  var page = Page(`{"to":{"b":1.0,"a":2},"key":1}`, [Rule.secret("/key", ["to"])])
  page.enter("to", `{"a":2,"b":1}`)
  expect page.save() == `{"to":{"a":2,"b":1},"key":1}`
}

test "a secret can be bound to a field of every item" {
  var page = Page(`{"key":1,"mirrors":[{"url":"a"}]}`, [Rule.secret("/key", ["mirrors/*/url"])])
  page.enter("mirrors/0/label", "7")
  expect page.save() == `{"key":1,"mirrors":[{"url":"a","label":7}]}`
  page.enter("mirrors", `[{"url":"a"},{"url":"evil"}]`)
  expect page.save() fails refused(:stale_secret, "/key")
}

test "a secret that isn't set binds nothing" {
  var page = Page(`{"host":"a","key":null}`, [Rule.secret("/key", ["host"])])
  page.enter("host", `"b"`)
  expect page.save() == `{"host":"b","key":null}`
}

test "an omitted value locks the field that it's bound to" {
  var page = Page(`{"hook":{"url":"a","token":1}}`, [Rule.omit("/hook/token", ["url"])])
  page.enter("hook/url", `"evil"`)
  expect page.save() fails refused(:locked_field, "/hook/url")
}

test "an omitted field that isn't there locks nothing, so a refusal shows that one is" {
  var page = Page(`{"hook":{"url":"a"}}`, [Rule.omit("/hook/token", ["url"])])
  page.enter("hook/url", `"b"`)
  expect page.save() == `{"hook":{"url":"b"}}`
}

test "a binding holds for a secret inside another hidden value, without naming it" {
  (outer, refusal) = each(
    (Rule.secret("/auth"), refused(:stale_secret, "/auth")),
    (Rule.omit("/auth"), refused(:locked_field, "/host")),
  )
  var page = Page(`{"host":"a","auth":{"key":1}}`, [outer, Rule.secret("/auth/key", ["/host"])])
  page.enter("host", `"evil"`)
  expect page.save() fails refusal
}

test "deleting a bound field that the viewer can't see is a change" {
  rules = [Rule.secret("/key", ["via/host"]), Rule.omit("/via/host")]
  var page = Page(`{"key":1,"via":{"host":"a"}}`, rules)
  page.delete("via")
  expect page.save() fails refused(:stale_secret, "/key")
}

test "a binding can't be used to test a guess at another secret" {
  var page = Page(`{"key":1,"pin":1234}`, [Rule.secret("/key", ["pin"]), Rule.secret("/pin")])
  page.enter("pin", each("1234", "9999"))
  expect page.save() fails refused(:stale_secret, "/key")
}

test "a guess that's been saved can't be tested by swapping it with a secret" {
  rules = [Rule.secret("/key", ["cards/*/pin"]), Rule.secret("/cards/*")]
  var first = Page(`{"key":1,"cards":[{"pin":1234}]}`, rules)
  first.append("cards", json.parse(each(`{"pin":1234}`, `{"pin":9999}`)).tree())
  first.enter("key", "2")

  var second = Page(first.save(), rules)
  second.move_to_end("cards", 0)
  expect second.save() fails refused(:stale_secret, "/key")
}

test "items can't change places if a secret is bound to their omitted fields, even equal ones" {
  rules = [Rule.secret("/key", ["via/host"]), Rule.omit("/via/host")]
  var page = Page(`{"key":1,"via":[{"host":"a"},{"host":` + each(`"a"`, `"b"`) + "}]}", rules)
  page.move_to_end("via", 0)
  expect page.save() fails refused(:stale_secret, "/key")
}

test "items can change places if the fields that a secret is bound to are visibly equal" {
  rules = [Rule.secret("/key", ["via/host"]), Rule.omit("/via/id")]
  var page = Page(`{"key":1,"via":[{"host":"a","id":1},{"host":"a","id":2}]}`, rules)
  page.move_to_end("via", 0)
  expect page.save() == `{"key":1,"via":[{"host":"a","id":2},{"host":"a","id":1}]}`
}

test "a secret that has nothing at a bound path can be typed again" {
  var page = Page(`{"key":1,"pin":2}`, [Rule.secret("/key", ["*/host"]), Rule.secret("/pin")])
  page.enter("pin", "3")
  expect page.save() == `{"key":1,"pin":3}`
}

test "a null that the viewer can't see still binds" {
  var page = Page(`{"host":"a","auth":{"key":null}}`, [
    Rule.secret("/auth"),
    Rule.secret("/auth/key", ["/host"]),
  ])
  page.enter("host", `"b"`)
  expect page.save() fails refused(:stale_secret, "/auth")
}

// Each pair of paths spells the way to a server differently.
fn any_spelling() -> (Text, Text) {
  each(
    ("/servers/*/password", "/servers/host"),
    ("/servers/password", "/servers/*/host"),
    ("/*/*/password", "/servers/*/host"),
    ("/servers/*/password", "/*/*/host"),
  )
}

const two_servers =
  `{"servers":[{"id":0,"host":"h0","password":"p0"},` + `{"id":1,"host":"h1","password":"p1"}]}`

fn swap_servers_but_not_hosts(edit page: Page) {
  page.move_to_end("servers", 0)
  page.enter("servers/0/host", `"h0"`)
  page.enter("servers/1/host", `"h1"`)
}

test "moving items doesn't get around a binding, however it's spelled" {
  (path, field) = any_spelling()
  var page = Page(two_servers, [Rule.secret(path, [field])])
  swap_servers_but_not_hosts(edit page)
  expect page.save() fails refused(:stale_secret, "/servers/0/password")
}

test "moving items doesn't unlock a field, however the binding is spelled" {
  (path, field) = any_spelling()
  var page = Page(two_servers, [Rule.omit(path, [field])])
  swap_servers_but_not_hosts(edit page)
  locked = if field.starts_with("/*") { "" } else { "/servers/0/host" }
  expect page.save() fails refused(:locked_field, locked)
}

test "items that are only moved keep their hidden values, however the binding is spelled" {
  (path, field) = any_spelling()
  var page = Page(two_servers, [each(Rule.secret(path, [field]), Rule.omit(path, [field]))])
  page.move_to_end("servers", 0)
  expect page.save()
    == `{"servers":[{"id":1,"host":"h1","password":"p1"},{"id":0,"host":"h0","password":"p0"}]}`
}

test "a change to one item doesn't make another's secret stale" {
  (path, field) = any_spelling()
  var page = Page(two_servers, [Rule.secret(path, [field])])
  page.enter("servers/1/host", `"h2"`)
  page.enter("servers/1/password", `"q"`)
  expect page.save()
    == `{"servers":[{"id":0,"host":"h0","password":"p0"},{"id":1,"host":"h2","password":"q"}]}`
}

const proxied_server = `{"servers":[{"host":"a","password":"p","proxy":{"host":"x"}}]}`

test "a wildcard that stands for a list's items doesn't also stand for their members" {
  var page = Page(proxied_server, [Rule.secret("/servers/password", ["/servers/*/host"])])
  page.enter("servers/0/proxy/host", `"y"`)
  expect page.save() == `{"servers":[{"host":"a","password":"p","proxy":{"host":"y"}}]}`
}

test "a wildcard beside a hidden field stands for the members of its item" {
  rule = Rule.secret(each("/servers/*/password", "/servers/password"), ["*/host"])
  var page = Page(proxied_server, [rule])
  page.enter("servers/0/proxy/host", `"y"`)
  expect page.save() fails refused(:stale_secret, "/servers/0/password")
  page.enter("servers/0/proxy/host", `"x"`)
  page.enter("servers/0/host", `"b"`)
  expect page.save() == `{"servers":[{"host":"b","password":"p","proxy":{"host":"x"}}]}`
}

const database = `{"host":"a","db":{"host":"b","password":"p"}}`

test "a rule that ends with a wildcard binds the field beside each hidden one" {
  var page = Page(database, [Rule.secret("/db/*", [each("host", "/db/host")])])
  if each(true, false) { page.enter("db/host", `"c"`) } else { page.delete("db/host") }
  expect page.save() fails refused(:stale_secret, "/db/password")
}

test "a rule that ends with a wildcard also binds the field beside its last name" {
  var page = Page(database, [Rule.secret("/db/*", ["host"])])
  page.enter("host", `"c"`)
  expect page.save() fails refused(:stale_secret, "/db/host")
  page.enter("db/host", `"c"`)
  expect page.save() fails refused(:stale_secret, "/db/password")
}

test "under a final wildcard, a password can be typed again with or without its host" {
  var page = Page(database, [Rule.secret("/db/*", ["host"])])
  page.enter("db/password", `"q"`)
  expect page.save() == `{"host":"a","db":{"host":"b","password":"q"}}`
  page.enter("db/host", `"c"`)
  expect page.save() == `{"host":"a","db":{"host":"c","password":"q"}}`
}

test "a hidden field is bound within its own entry, and no other" {
  record = `{"dbs":{"x":{"host":"a","password":"p"},"y":{"host":"b","password":"q"}}}`
  var page = Page(record, [Rule.secret("/dbs/*/*", ["host"])])
  page.enter("dbs/y/host", `"c"`)
  expect page.save() fails refused(:stale_secret, "/dbs/y/password")
  page.enter("dbs/y/password", `"r"`)
  expect page.save() == `{"dbs":{"x":{"host":"a","password":"p"},"y":{"host":"c","password":"r"}}}`
}

fn listed_databases(rule: Rule) -> Page {
  Page(`{"dbs":[{"host":"a","password":"p"},{"host":"b","password":"q"}]}`, [rule])
}

test "items whose fields are all hidden can change places" {
  var page = listed_databases(Rule.secret("/dbs/*/*", ["host"]))
  page.move_to_end("dbs", 0)
  expect page.save() == `{"dbs":[{"host":"b","password":"q"},{"host":"a","password":"p"}]}`
}

test "each hidden field of an item is bound within that item" {
  var page = listed_databases(Rule.secret("/dbs/*/*", ["host"]))
  page.enter("dbs/1/host", `"c"`)
  expect page.save() fails refused(:stale_secret, "/dbs/1/password")
}

test "a hidden list item isn't bound to the other items" {
  var page = listed_databases(Rule.secret("/dbs/*", [each("host", "*/host")]))
  page.enter("dbs/0", `{"host":"c"}`)
  page.move_to_end("dbs", 0)
  expect page.save() == `{"dbs":[{"host":"b","password":"q"},{"host":"c"}]}`
}

test "a wildcard beside a hidden member stands for all the members of its object" {
  var page = Page(`{"db":{"via":{"host":"a"},"key":1}}`, [Rule.secret("/db/*", ["*/host"])])
  page.enter("db/via", `{"host":"b"}`)
  expect page.save() fails refused(:stale_secret, "/db/key")
}

test "a path from the top binds nothing beside the hidden field" {
  var page = Page(database, [Rule.secret("/db/*", ["/host"])])
  page.enter("db/host", `"c"`)
  expect page.save() == `{"host":"a","db":{"host":"c","password":"p"}}`
}

test "an omitted field that a final wildcard also hides locks the field beside it" {
  var page = Page(database, [Rule.secret("/db/*", ["host"]), Rule.omit("/db/password")])
  page.enter("db/host", `"c"`)
  expect page.save() fails refused(:locked_field, "/db/host")
}

test "a rule that an older version stored binds in both places if it ends with a wildcard" {
  rule = json.decode<Rule>(
    `{"treatment":"secret","pattern":[{"name":"db"},"wildcard"],`
      + `"bindings":[{"shared":0,"field":[{"name":"host"}]`
      + each(`,"is_beside":true`, "")
      + "}]}"
  )
  var page = Page(database, [rule])
  (host, secret) = each(("host", "/db/host"), ("db/host", "/db/password"))
  page.enter(host, `"c"`)
  expect page.save() fails refused(:stale_secret, secret)
}

test "a locked field's path has no position in a list that doesn't hold the hidden value" {
  (field, path) = each(("via/url", "/via/url"), ("via/*/url", "/via"))
  var page = Page(`{"token":1,"via":[{"url":"a"}]}`, [Rule.omit("/token", [field])])
  page.enter("via/0/url", `"b"`)
  expect page.save() fails refused(:locked_field, path)
}

test "the tags within a bound value are part of it" {
  var page =
    Page(`{"key":1,"via":[{"url":"a"}]}`, [Rule.secret("/key", ["via"]), Rule.secret("/via/*/key")])
  page.enter("via/0/_item_tag", `"new"`)
  expect page.save() fails refused(:stale_secret, "/key")
}

test "a binding covers all of a list that doesn't hold the secret" {
  record = `{"servers":[{"host":"h0"},{"host":"h1"}],"backups":[{"password":"p"}]}`
  var page = Page(record, [Rule.secret("/*/*/password", ["/servers/*/host"])])
  match each(0..3) {
    0 => page.enter("servers/1/host", `"h2"`)
    1 => page.move_to_end("servers", 0)
    else => page.delete("servers/1")
  }

  expect page.save() fails refused(:stale_secret, "/backups/0/password")
}

test "one binding means an item to a secret inside the list, and all of it to one outside" {
  record = `{"live":[{"host":"a","key":1},{"host":"b","key":2}],"spare":[{"key":3}]}`
  var page = Page(record, [Rule.secret("/*/*/key", ["/live/*/host"])])
  page.move_to_end("live", 0)
  expect page.save() fails refused(:stale_secret, "/spare/0/key")
  page.enter("spare/0/key", "4")
  expect page.save() == `{"live":[{"host":"b","key":2},{"host":"a","key":1}],"spare":[{"key":4}]}`
}

test "a bound path that ends at the secret's own list covers all of it" {
  rule = Rule.secret(each("/servers/*/password", "/servers/password"), ["/servers"])
  var page = Page(two_servers, [rule])
  page.move_to_end("servers", 0)
  expect page.save() fails refused(:stale_secret, "/servers/0/password")
}

test "a stored rule that doesn't say where its bound paths begin still works" {
  rule = json.decode<Rule>(
    `{"treatment":"secret","pattern":[{"name":"key"}],`
      + `"bindings":[{"shared":0,"field":["wildcard",{"name":"host"}]}]}`
  )
  var page = Page(`[{"host":"a","key":1},{"host":"b","key":2}]`, [rule])
  page.delete("0")
  expect page.save() == `[{"host":"b","key":2}]`
  page.enter("0/host", `"a"`)
  expect page.save() fails refused(:stale_secret, "/0/key")
}

test "a stored rule that doesn't say where a path begins binds a wildcard beside the hidden field" {
  stored = json.encode(Rule.secret("/servers/password", ["*/host"]))
  var page = Page(proxied_server, [json.decode<Rule>(stored.replace(`,"is_beside":true`, ""))])
  expect page.save() == proxied_server
  page.enter("servers/0/proxy/host", `"evil"`)
  expect page.save() fails refused(:stale_secret, "/servers/0/password")
}

test "a list of secrets is tied to a parallel list's positions only if it's bound to itself too" {
  record = `{"hosts":["a","b"],"passwords":["p","q"]}`
  is_tied = each(true, false)
  bound_to: List<Str> = if is_tied { ["hosts", "passwords"] } else { ["hosts"] }
  var page = Page(record, [Rule.secret("/passwords/*", bound_to)])
  page.move_to_end("passwords", 0)
  if is_tied {
    expect page.save() fails refused(:stale_secret, "/passwords/0")
  } else {
    expect page.save() == `{"hosts":["a","b"],"passwords":["q","p"]}`
  }
}
