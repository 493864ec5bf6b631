fn copy_of(record: Str, rules: [Rule], seed: Str = "seed") -> Tree {
  outgoing_copy(json.parse(record).tree(), rules, seed).tree
}

// Returns the copy as JSON, with # for each mark.
fn outline(record: Str, rules: [Rule]) -> Text {
  text = copy_of(record, rules).json()
  text.split('"').map(part => if part.starts_with("__redacted_") { "#" } else { part }).join(`"`)
}

test "a secret of any type becomes a placeholder, unless it's null" {
  rules = [Rule.secret("/key")]
  value = each(`"hunter2"`, `""`, "1234", "false", "[1]", `{"a":1}`)
  expect outline(`{"user":"ann","key":` + value + "}", rules) == `{"user":"ann","key":"#"}`
  expect outline(`{"key":null}`, rules) == `{"key":null}`
}

test "an omitted field is left out, even if it's also a secret" {
  rules = [Rule.secret("/role"), Rule.omit("/role")]
  expect outline(`{"role":"admin","user":"ann"}`, rules) == `{"user":"ann"}`
}

test "only the items that a rule reaches are tagged" {
  rules = [Rule.secret(each("/servers/*/key", "/servers/key"))]
  expect outline(`{"servers":[{"key":1},{},"off"],"links":[{"key":2}]}`, rules)
    == `{"servers":[{"key":"#","_item_tag":"#"},{"_item_tag":"#"},"off"],"links":[{"key":2}]}`
}

test "a wildcard hides every member of an object" {
  expect outline(`{"env":{"A":1,"B":2}}`, [Rule.secret("/env/*")]) == `{"env":{"A":"#","B":"#"}}`
}

test "the copy is the same whatever the hidden values are" (
  secret: json.Sample,
  note: json.Sample,
) {
  rules = [Rule.secret("/*/key"), Rule.omit("/*/note")]
  record = `[{"note":` + note.tree().json() + `,"key":[` + secret.tree().json() + "]}]"
  expect copy_of(record, rules) == copy_of(`[{"key":0}]`, rules)
}

test "equal secrets get different placeholders, and so does each copy" {
  rules = [Rule.secret("/*")]
  first = copy_of(`["same","same"]`, rules, "first")
  second = copy_of(`["same","same"]`, rules, "second")
  expect first.root().item(0).text() != first.root().item(1).text()
  expect first.root().item(0).text() != second.root().item(0).text()
}

test "tags get another name only if the viewer sees the usual one in the record" {
  record = json.parse(`[{"_item_tag":1}]`).tree()
  expect outgoing_copy(record, [], "seed").tag_name != "_item_tag"
  expect outgoing_copy(record, [Rule.omit("/_item_tag")], "seed").tag_name == "_item_tag"
}
