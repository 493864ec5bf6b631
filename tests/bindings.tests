import writeback { Refused, Rule }
import ./page { Page }

fn stale(path: Str) -> Refused { Refused { reason: :stale_secret, path } }

fn servers() -> Page {
  rule = each(
    Rule.secret("/servers/*/key", ["host", "port", "/proxy"]),
    Rule.secret("/servers/*/key", ["/servers/*/host", "/servers/*/port", "/proxy"]),
    Rule.secret("/servers/key", ["host", "port", "/proxy"]),
  )
  Page(`{"proxy":"p","servers":[{"host":"a","key":1},{"host":"b","key":2}]}`, [rule])
}

test "moving an item, or editing a field that isn't bound, keeps its secret" {
  var page = servers()
  page.move_to_end("servers", 0)
  page.enter("servers/0/on", "true")
  expect page.save()
    == `{"proxy":"p","servers":[{"host":"b","key":2,"on":true},{"host":"a","key":1}]}`
}

test "changing, adding or removing a bound field makes the secret stale" {
  var page = servers()
  page.move_to_end("servers", 0)
  match each(0..4) {
    0 => page.enter("servers/1/host", `"b"`)
    1 => page.enter("servers/1/host", `"A"`)
    2 => page.enter("servers/1/port", "null")
    else => page.delete("servers/1/host")
  }

  expect page.save() fails stale("/servers/1/key")
}

test "a bound field can change along with its secret" {
  var page = servers()
  page.enter("servers/0/host", `"c"`)
  page.enter("servers/0/key", "3")
  expect page.save() == `{"proxy":"p","servers":[{"host":"c","key":3},{"host":"b","key":2}]}`
}

test "a field outside the list binds every item's secret" {
  var page = servers()
  page.enter("proxy", `"evil"`)
  expect page.save() fails stale("/servers/0/key")
  page.enter("servers/0/key", "3")
  expect page.save() fails stale("/servers/1/key")
  page.delete("servers/1")
  expect page.save() == `{"proxy":"evil","servers":[{"host":"a","key":3}]}`
}

test "a browser's spelling of a bound field isn't a change" {
  var page = Page(`{"to":{"b":1.0,"a":2},"key":1}`, [Rule.secret("/key", ["to"])])
  page.enter("to", `{"a":2,"b":1}`)
  expect page.save() == `{"to":{"a":2,"b":1},"key":1}`
}

test "a secret can be bound to a field of every item" {
  var page = Page(`{"key":1,"mirrors":[{"url":"a"}]}`, [Rule.secret("/key", ["mirrors/*/url"])])
  page.enter("mirrors/0/label", "7")
  expect page.save() == `{"key":1,"mirrors":[{"url":"a","label":7}]}`
  page.enter("mirrors", `[{"url":"a"},{"url":"evil"}]`)
  expect page.save() fails stale("/key")
}

test "a secret that isn't set binds nothing" {
  var page = Page(`{"host":"a","key":null}`, [Rule.secret("/key", ["host"])])
  page.enter("host", `"b"`)
  expect page.save() == `{"host":"b","key":null}`
}

test "an omitted value locks the field that it's bound to" {
  var page = Page(`{"hook":{"url":"a","token":1}}`, [Rule.omit("/hook/token", ["url"])])
  page.enter("hook/url", `"evil"`)
  expect page.save() fails Refused { reason: :locked_field, path: "/hook/url" }
}

test "a binding holds for a secret inside another hidden value, without naming it" {
  (outer, refusal) = each(
    (Rule.secret("/auth"), stale("/auth")),
    (Rule.omit("/auth"), Refused { reason: :locked_field, path: "/host" }),
  )
  var page = Page(`{"host":"a","auth":{"key":1}}`, [outer, Rule.secret("/auth/key", ["/host"])])
  page.enter("host", `"evil"`)
  expect page.save() fails refusal
}

test "deleting a bound field that the viewer can't see is a change" {
  rules = [Rule.secret("/key", ["via/host"]), Rule.omit("/via/host")]
  var page = Page(`{"key":1,"via":{"host":"a"}}`, rules)
  page.delete("via")
  expect page.save() fails stale("/key")
}

test "a binding can't be used to test a guess at another secret" {
  var page = Page(`{"key":1,"pin":1234}`, [Rule.secret("/key", ["pin"]), Rule.secret("/pin")])
  page.enter("pin", each("1234", "9999"))
  expect page.save() fails stale("/key")
}
