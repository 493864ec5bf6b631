expect Rule.omit("/keys/*") fails BadPath { mistake: :omits_every_item, .. }
expect Rule.key("/servers/*") fails BadPath { mistake: :unnamed_key, .. }

test "a key that's read from JSON is refused if it has no name, or has a binding" {
  rule = Rule.key("/servers/*/id")
  stored = json.encode(rule)
  expect json.decode<Rule>(stored) == rule
  (was, now) = each((`{"name":"id"}`, `"wildcard"`), ("[]", `[{"shared":0,"field":[]}]`))
  expect json.try_decode<Rule>(stored.replace(was, now)) is none
}

test "a rule that's read from JSON is refused if it couldn't hide or bind what it names" {
  rule = Rule.secret("/keys/*", ["/host"])
  stored = json.encode(rule)
  expect json.decode<Rule>(stored) == rule
  (was, now) = each((`"secret"`, `"omitted"`), (`"shared":0`, `"shared":3`))
  expect json.try_decode<Rule>(stored.replace(was, now)) is none
}

test "a cursor finds the rules for each place" {
  rules = [Rule.secret("/servers/*/password"), Rule.omit("/owner")]
  top = Cursor.at_top(rules)
  expect top.member("owner").has(:omitted) and not top.member("owner").has(:secret)

  server = top.member("servers").items()
  expect server.may_reach(:secret) and not server.may_reach(:omitted) and not server.has(:secret)
  expect server.member("password").has(:secret)
  expect not server.member("host").may_reach(:secret)
  expect not server.member("password").member("hint").may_reach(:secret)
}

// Returns how often a binding is checked on the way down {"a":[[[{"key":…}]]]}. Each check may read
// all that's below it.
fn check_count(rule: Rule) -> Int {
  rules = [rule]
  top = Cursor.at_top(rules)
  outer = top.member("a")
  middle = outer.items()
  inner = middle.items()
  item = inner.items()
  [outer, middle, inner].sum(list => list.bound_fields(0, true).size)
    + [top, item, item.member("key")].sum(other => other.bound_fields(0, false).size)
}

test "a binding is checked once on the way to its hidden value, however it's spelled" {
  path = each("/a", "/*") + "/*".repeat(each(0..4)) + "/key"
  field = each("/a", "/*", "/b", "b", "*") + "/*".repeat(each(0..5)) + each("", "/host")
  expect check_count(Rule.secret(path, [field])) == 1
}
