// Sends large records through the built package, with a fault at the very end of each edit.
import json { Tree }
import writeback { Reason, Refused, Rule }
import ./helpers/large_records { WrongRecord, drop_tags, item_count, parse, revision }

const rules: List<Rule> = [
  Rule.secret("/*/*/key", bound_to: ["host"]),
  Rule.omit("/*/*/auth/token"),
  Rule.key("/*/*/id"),
]

// Each has a blank object, and a member that would be refused if it hadn't been sent.
fn record_text(last_auth: Str) -> Text {
  items = List.filled_by(item_count, n => {
    auth = if n == item_count - 1 { last_auth } else { `{"token":1}` }
    "\{\"id\":{n},\"host\":\"a\",\"Host\":\"b\",\"key\":{n},\"auth\":{auth}}"
  })

  "\{\"live\":[{items.join(",")}],\"spare\":[]}"
}

// The page drops every tag. Meanwhile, the last item is given a token if it had none.
fn expect_refusal(earlier: Tree, reason: Reason, path: Str, change: fn(edit Tree) -> Bool) {
  stored = parse(record_text(`{"token":1}`))
  var redacted = writeback.redact(earlier, rules, revision)
  drop_tags(edit redacted.outgoing)
  if not change(edit redacted.outgoing) { fail WrongRecord { case_name: path } }

  start = Clock.monotonic()
  _ = writeback.merge(
    redacted.receipt,
    redacted.outgoing,
    earlier,
    revision,
    stored,
    "large@2",
  ) catch refusal {
    Console.print("{refusal.reason.name} at {refusal.path}: {Clock.monotonic() - start}")
    if refusal == Refused { reason, path } { return }
  }

  fail WrongRecord { case_name: path }
}

fn main() {
  record = parse(record_text(`{"token":1}`))
  last = "{item_count - 1}"
  expect_refusal(record, :forbidden_field, "/live/{last}/HOST", (edit form) => {
    form.put_at(["live", last, "HOST"], :null)
  })

  expect_refusal(record, :untagged_item, "/spare/0", (edit form) => {
    form.remove_at(["live", last]) is some(item) and form.push_at(["spare"], item)
  })

  for earlier in [copy record, parse(record_text(`{}`))] {
    expect_refusal(earlier, :locked_field, "/live/{last}/auth", (edit form) => {
      form.put_at(["live", last, "auth"], :null)
    })
  }

  expect_refusal(record, :misplaced_placeholder, "/note", (edit form) => {
    mark = form.list_at("live")?.first()?.get("key")?.as_text() else return false
    digits = mark.trim_prefix("__redacted_").trim_suffix("_redacted__")
    form.put("note", :text("0123456789abcdef".repeat(600_000) + digits))
  })
}
