expect Rule.omit("/keys/*") fails BadPath { mistake: :omits_every_item, .. }

test "a cursor finds the rules for each place" {
  rules = [Rule.secret("/servers/*/password"), Rule.omit("/owner")]
  top = Cursor.at_top(rules)
  expect top.member("owner").has(:omitted) and not top.member("owner").has(:secret)

  server = top.member("servers").items()
  expect server.may_reach(:secret) and not server.may_reach(:omitted) and not server.has(:secret)
  expect server.member("password").has(:secret)
  expect not server.member("host").may_reach(:secret)
  expect not server.member("password").member("hint").may_reach(:secret)
}
