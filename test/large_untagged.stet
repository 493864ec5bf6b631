// Sends large records through the built package, from a page that drops the tags.
import json { Tree }
import writeback { Refused, Rule }
import ./helpers/large_records {
  WrongRecord, deepest_json, drop_tags, item_count, parse, reverse_servers, revision,
}

// The page drops every tag and reverses the servers. Before the merge, a job rotates the secrets.
fn save_untagged(case_name: Str, text: Str, rules: [Rule]) {
  record = parse(text)
  var redacted = writeback.redact(record, rules, revision)
  drop_tags(edit redacted.outgoing)
  reverse_servers(edit redacted.outgoing)
  for (stored_text, stored_revision) in [
    (text, revision),
    (text.replace("old", "new"), "large@2"),
  ] {
    var stored = parse(stored_text)
    start = Clock.monotonic()
    saved = writeback.merge(
      redacted.receipt, redacted.outgoing, record, revision, stored, stored_revision,
    )
    Console.print("{case_name} without tags, at {stored_revision}: {Clock.monotonic() - start}")

    reverse_servers(edit stored)
    if saved.json() != stored.json() { fail WrongRecord { case_name } }
  }
}

fn main() {
  items = List.filled_by(item_count, n => {
    "\{\"id\":{n},\"host\":\"h{n}\",\"key\":\"old{n}\",\"owner\":{n}}"
  })

  list = "[{items.join(",")}]"
  key = Rule.key("/servers/id")
  rules = [Rule.secret("/servers/key", bound_to: ["host"]), Rule.omit("/servers/owner"), key]
  save_untagged("a keyed list", "\{\"servers\":{list}}", rules)

  nested = "\{\"servers\":[\{\"id\":0,\"users\":{list}}]}"
  nested_rules = [Rule.secret("/servers/users/key"), Rule.key("/servers/users/id"), key]
  save_untagged("a list in an item", nested, nested_rules)
  refuse_many_copies(parse(nested), nested_rules)

  levels = deepest_json - 2
  deep = `{"a":`.repeat(levels) + "[{items[0]}]" + "}".repeat(levels)
  path = "/a".repeat(levels)
  save_untagged("deep objects", deep, [Rule.secret("{path}/key"), Rule.key("{path}/id")])
}

// The large item that they all claim to be mustn't be read again for each.
fn refuse_many_copies(record: Tree, rules: [Rule]) {
  redacted = writeback.redact(record, rules, revision)
  copies = List.filled(item_count, `{"id":0,"users":[]}`).join(",")
  edited = parse("\{\"servers\":[{copies}]}")
  _ = writeback.restore(redacted.receipt, edited, record, revision) catch refusal {
    if refusal == Refused { reason: :duplicate_item, path: "/servers/1" } { return }
  }

  fail WrongRecord { case_name: "many copies of one item" }
}
