fn tree(text: Str) -> Tree { json.parse(text).tree() }

const record = `{"port":25,"keys":["hunter2","swordfish"]}`

fn redacted() -> Redacted {
  redact(tree(record), [Rule.secret("/keys/*")], "s@1", "seed")
}

test "a stored receipt makes the same copy again" {
  Redacted { outgoing, receipt, .. } = redacted()
  stored = json.encode(receipt)
  expect not stored.contains("hunter2")
  expect sent_copy(json.decode<Receipt>(stored), tree(record), "s@1").tree == outgoing
}

test "the marks don't depend on the order of members or the spelling of numbers" {
  Redacted { outgoing, receipt, .. } = redacted()
  reloaded = tree(`{"keys":["hunter2","swordfish"],"port":25.0}`)
  expect sent_copy(receipt, reloaded, "s@1").tree.get("keys") == outgoing.get("keys")
}

test "a receipt doesn't fit a record that has changed" {
  changed = each(
    `{"port":26,"keys":["hunter2","swordfish"]}`,
    `{"port":25,"keys":["swordfish","hunter2"]}`,
    `{"port":25,"keys":["hunter3","swordfish"]}`,
  )
  expect sent_copy(redacted().receipt, tree(changed), "s@1") fails Refused {
    reason: :record_changed,
    path: "",
  }
}

test "a number of any size has a fingerprint" {
  expect fingerprint(tree("1e99999999999999999999"), "")
    != fingerprint(tree("2e99999999999999999999"), "")
}
