// Merges records whose hidden values are bound to other fields.
import writeback { Rule }
import ./helpers/answers { refused }
import ./helpers/page { Page }
import ./helpers/servers { a, add, b, c, d, key, page_of, record }

const moved_a = `{"id":1,"host":"x","password":"p2","owner":"ann"}`

test "their new host and password are saved together" {
  var page = page_of([a, b])
  page.enter("name", `"m"`)
  expect page.merge(record([moved_a, b])) == record([moved_a, b]).replace(`"n"`, `"m"`)
}

test "a password that I type isn't sent to a host that I didn't see" {
  var page = page_of([a, b])
  page.enter("servers/0/password", `"t"`)
  expect page.merge(each(record([moved_a, b]), record([b, moved_a]))) fails refused(
    :conflict,
    "/servers/0/password",
  )
  page.enter("servers/0/host", `"x"`)
  expect page.merge(record([b, moved_a])) == record([b, moved_a.replace("p2", "t")])
}

test "a change to another item's host doesn't affect the password that I type" {
  var page = page_of([a, b])
  page.enter("servers/1/password", `"t"`)
  expect page.merge(record([b, moved_a])) == record([b.replace("q", "t"), moved_a])
}

test "a placeholder that I keep beside my new host is still stale" {
  var page = page_of([a, b])
  page.enter("servers/0/host", each(`"x"`, `"y"`))
  expect page.merge(record([moved_a, b])) fails refused(:stale_secret, "/servers/0/password")
}

test "a password that was set after my copy was made isn't sent to my host" {
  (unset, path) = each((`"password":null,`, "/servers/1/password"), ("", "/servers/1"))
  var page = page_of([a.replace(`"password":"p",`, unset), b])
  page.enter("servers/0/host", `"x"`)
  page.move_to_end("servers", 0)
  expect page.merge(record([c, a, b])) fails refused(:conflict, path)
}

test "a password that was null in my copy isn't sent to my host, even if no item moves" {
  var page = page_of([a.replace(`"p"`, "null"), b])
  page.enter("servers/0/host", `"x"`)
  expect page.merge(record([a, b])) fails refused(:conflict, "/servers/0/password")
}

fn proxied(keys: [Rule]) -> Page {
  Page(`{"proxy":"a","servers":[]}`, [Rule.secret("/servers/*/password", ["/proxy"])] + keys)
}

test "the password of an item that they added isn't sent to my proxy" {
  var page = proxied(each(key, []))
  page.enter("proxy", `"b"`)
  expect page.merge(`{"proxy":"a","servers":[` + c + "]}") fails refused(:conflict, "/servers")
  alike = `{"proxy":"b","servers":[` + c + "]}"
  expect page.merge(alike) == alike
}

test "the password of an item that I add isn't sent to their proxy" {
  var page = proxied(key)
  add(edit page, d)
  expect page.merge(`{"proxy":"b","servers":[` + c + "]}") fails refused(
    :conflict,
    "/servers/0/password",
  )
  page.enter("servers/0/password", "null")
  expect page.merge(`{"proxy":"b","servers":[]}`)
    == `{"proxy":"b","servers":[{"id":4,"host":"d","password":null}]}`
}

test "an omitted value that's new is a conflict at the object that holds it" {
  var page = Page(`{"hook":{"url":"a"}}`, [Rule.omit("/hook/token", ["url"])])
  page.enter("hook/url", `"b"`)
  expect page.merge(`{"hook":{"url":"a","token":` + each("1", "null") + "}}") fails refused(
    :conflict,
    "/hook",
  )
}

test "what I type can't be bound to a hidden value that I didn't type" {
  database = `{"db":{"host":"b","password":"p"}}`
  var page = Page(database, [Rule.secret("/db/*", ["host"])])
  page.enter("db/password", `"q"`)
  expect page.merge(database) fails refused(:conflict, "/db/password")
  page.enter("db/host", `"c"`)
  expect page.merge(database) == `{"db":{"host":"c","password":"q"}}`
}

test "what I type can't be bound to an omitted value, unless they've removed it" {
  rules = [Rule.secret("/key", [each("via", "via/host", "*/host")]), Rule.omit("/via/host")]
  var page = Page(`{"key":1,"via":{"host":"a"}}`, rules)
  page.enter("key", "2")
  expect page.merge(`{"key":1,"via":{"host":"a"}}`) fails refused(:conflict, "/key")
  expect page.merge(`{"key":1,"via":{}}`) == `{"key":2,"via":{}}`
}

test "a secret that I type changes a field, even if I guess what's stored" {
  var page = Page(`{"key":null,"pin":1}`, [Rule.secret("/key", ["pin"]), Rule.secret("/pin")])
  page.enter("pin", each("1", "2", "3"))
  expect page.merge(`{"key":9,"pin":2}`) fails refused(:conflict, "/key")
}

test "moving bound items is a change if they show other values, or have hidden ones" {
  rules = [Rule.secret("/key", ["via/host"]), Rule.key("/via/id")]
  earlier = `{"key":null,"via":[{"id":1,"host":"a"},{"id":2,"host":"a"}]}`
  stored = earlier.replace("null", "9")
  var shown = Page(earlier, rules), hidden = Page(earlier, rules + [Rule.omit("/via/host")])
  shown.move_to_end("via", 0)
  hidden.move_to_end("via", 0)
  expect shown.merge(stored) == `{"key":9,"via":[{"id":2,"host":"a"},{"id":1,"host":"a"}]}`
  expect shown.merge(stored.replace(`2,"host":"a"`, `2,"host":"b"`)) fails refused(
    :conflict,
    "/key",
  )
  expect hidden.merge(stored) fails refused(:conflict, "/key")
}

test "a merge keeps the binding of a secret inside another hidden value, without naming it" {
  rules = [Rule.secret("/auth"), Rule.secret("/auth/key", ["/host"])]
  var page = Page(`{"host":"a","auth":1}`, rules)
  page.enter("host", `"b"`)
  expect page.merge(`{"host":"a","auth":2}`) == `{"host":"b","auth":2}`
  expect page.merge(`{"host":"a","auth":{"key":2}}`) fails refused(:conflict, "/auth")
}
