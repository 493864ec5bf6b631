import json
import writeback { Refused, Rule }
import ./page { Page }

const record = `{"name":"n","pin":"1234"}`
const rules: List<Rule> = [Rule.secret("/pin")]
const outdated = Refused { reason: :record_changed, path: "" }

test "a page that was left open can't confirm a guess that's been saved since" {
  first = writeback.redact(json.parse(record).tree(), rules, "s@1")
  var second = Page(record, rules)
  second.put("pin", :text(each("0000", "9999", "1234")))
  stored = json.parse(second.save()).tree()
  expect writeback.restore(first.receipt, first.outgoing, stored, "s@2") fails outdated
}
