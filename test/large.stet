// Sends large and awkward records through the built package. Work that grew with the square of a
// record's size would take many minutes.
import writeback { Rule }
import ./helpers/large_records {
  WrongRecord, deepest_json, item_count, parse, reverse_servers, revision,
}

fn round_trip(case_name: Str, text: Str, rules: [Rule]) {
  var record = parse(text)
  start = Clock.monotonic()
  var redacted = writeback.redact(record, rules, revision)
  reverse_servers(edit redacted.outgoing)
  restored = writeback.restore(redacted.receipt, redacted.outgoing, record, revision)
  Console.print("{case_name}: {text.size} bytes in {Clock.monotonic() - start}")

  reverse_servers(edit record)
  if restored.json() != record.json() { fail WrongRecord { case_name } }
}

// The viewer reverses the servers and edits `mine`, while a job changes the record to `stored`.
fn merge(case_name: Str, earlier: Str, stored: Str, mine: (Str, Str), rules: [Rule]) {
  record = parse(earlier)
  redacted = writeback.redact(record, rules, revision)
  var edited = parse(redacted.outgoing.json().replace(mine.0, mine.1))
  reverse_servers(edit edited)
  stored_record = parse(stored)
  start = Clock.monotonic()
  saved = writeback.merge(redacted.receipt, edited, record, revision, stored_record, "large@2")
  Console.print("merging {case_name}: {earlier.size} bytes in {Clock.monotonic() - start}")

  var expected = parse(stored.replace(mine.0, mine.1))
  reverse_servers(edit expected)
  if saved.json() != expected.json() { fail WrongRecord { case_name } }
}

fn merge_large_records() {
  items = List.filled_by(item_count, n => {
    "\{\"id\":{n},\"host\":\"h{n}\",\"port\":25,\"key\":\"old{n}\",\"owner\":{n}}"
  })

  list = "[{items.join(",")}]"
  members = List.filled_by(item_count, n => "\"{n}\":{items[n]}").join(",")
  levels = deepest_json - 1
  bound_to = ["host", "/proxy", "/*/*/id"]
  rules = [Rule.secret("/*/*/key", bound_to), Rule.omit("/*/*/owner"), Rule.key("/servers/*/id")]
  cases = [
    ("a keyed list", "\{\"proxy\":\"{"x".repeat(1_000_000)}\",\"servers\":{list}}"),
    ("a wide object", "\{\"servers\":\{{members}}}"),
  ]
  for (case_name, earlier) in cases {
    merge(case_name, earlier, earlier.replace("old", "new"), (`"port":25`, `"port":26`), rules)
  }

  objects = `{"a":`.repeat(levels) + items[0] + "}".repeat(levels)
  deep_rule = Rule.secret("/a".repeat(levels) + "/key", bound_to: ["host"])
  merge("deep objects", objects, objects.replace("old", "new"), (`"port":25`, `"port":26`), [
    deep_rule,
  ])
}

fn main() {
  long_text = "x".repeat(1_000_000)
  items = List.filled_by(item_count, n => "\{\"host\":\"h{n}\",\"key\":\"k{n}\",\"owner\":{n}}")
  list = "[{items.join(",")}]"
  members = List.filled_by(item_count, n => "\"{n}\":{items[n]}").join(",")
  rules = [Rule.secret("/*/*/key", bound_to: ["host", "/proxy"]), Rule.omit("/*/*/owner")]
  round_trip(
    "a list bound to a long field",
    "\{\"proxy\":\"{long_text}\",\"servers\":{list}}",
    rules,
  )
  round_trip("a list under a long name", "\{\"{long_text}\":{list}}", rules)
  round_trip("a wide object", "\{\"servers\":\{{members}}}", rules)

  respelled = [Rule.secret("/servers/*/key", bound_to: ["/*/*/host"])]
  round_trip("a list with a respelled binding", "\{\"servers\":{list}}", respelled)
  round_trip("a wide object with a respelled binding", "\{\"servers\":\{{members}}}", respelled)

  every_field = [Rule.secret("/*/*", bound_to: ["host", "*/host"])]
  round_trip("a wide object of secrets", "\{\"servers\":\{{members}}}", every_field)

  levels = deepest_json - 1
  key_rule = [Rule.secret("/key", bound_to: ["host"])]
  round_trip("deep lists", "[".repeat(levels) + items[0] + "]".repeat(levels), key_rule)
  round_trip(
    "deep lists with a respelled binding",
    "[".repeat(levels) + items[0] + "]".repeat(levels),
    [Rule.secret("/key", bound_to: ["/*/host"])],
  )
  round_trip("a list in deep lists", "[".repeat(98) + list + "]".repeat(98), key_rule)
  round_trip("deep objects", `{"a":`.repeat(levels) + items[0] + "}".repeat(levels), key_rule)
  merge_large_records()
}
