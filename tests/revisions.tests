import json { Tree }
import writeback { Receipt, Redacted, Rule }
import ./helpers/answers { refused }
import ./helpers/page { Page }

const record = `{"name":"n","pin":"1234"}`
const rules: List<Rule> = [Rule.secret("/pin")]
const outdated = refused(:record_changed, "")

fn tree(text: Str) -> Tree { Tree.read_json(text) else panic("it's JSON") }

// The receipt has been stored and read back.
fn copy_at(revision: Str) -> Redacted {
  redacted = writeback.redact(tree(record), rules, revision)
  Redacted { ..redacted, receipt: json.decode<Receipt>(json.encode(redacted.receipt)) }
}

fn save(sent: Redacted, stored: Tree, revision: Str) -> Text {
  writeback.restore(sent.receipt, sent.outgoing, stored, revision).json()
}

test "a page that was left open can't confirm a guess that's been saved since" {
  first = copy_at("s@1")
  var second = Page(record, rules)
  second.put("pin", :text(each("0000", "9999", "1234")))
  stored = tree(second.save())
  expect save(first, stored, "s@2") fails outdated
}

test "a receipt works at its own revision, unless the record has changed" {
  revision = each("s@1", "", "a \"quoted\" é\n")
  sent = copy_at(revision)
  expect save(sent, tree(record), revision) == record
  expect save(sent, tree(record.replace("1234", "0000")), revision) fails outdated
}

test "the revision isn't in the outgoing copy" {
  expect not copy_at("s@1").outgoing.json().contains("s@1")
}

test "any other revision is refused, however alike, and whatever the record holds" {
  stored = tree(record.replace("1234", each("1234", "0000")))
  expect save(copy_at("s@1"), stored, each("s@2", "S@1", "s@01", "s@1 ", "")) fails outdated
}

test "at another revision, an edit's own fault isn't reported" {
  var sent = copy_at("s@1")
  expect sent.outgoing.put("name", :text(sent.outgoing.at("pin").text()))
  expect save(sent, tree(record), "s@1") fails refused(:misplaced_placeholder, "/name")

  expect save(sent, tree(record), "s@2") fails outdated
}

fn merge(sent: Redacted, earlier: Str, earlier_revision: Str, stored: Str, revision: Str) -> Text {
  writeback.merge(
    sent.receipt,
    sent.outgoing,
    tree(earlier),
    earlier_revision,
    tree(stored),
    revision,
  ).json()
}

const renamed = `{"name":"k","pin":"1234"}`

test "a merge needs the very record and revision that the copy came from" {
  sent = copy_at("s@1")
  expect merge(sent, record, "s@1", renamed, "s@2") == renamed
  expect merge(sent, record, "s@2", record, "s@2") fails outdated
  expect merge(sent, renamed, "s@1", record, "s@2") fails outdated
}

test "at the receipt's own revision, a merge restores onto the stored record" {
  sent = copy_at("s@1")
  (earlier, revision) = each((record, "s@1"), (renamed, "s@0"))
  expect merge(sent, earlier, revision, record, "s@1") == record
  expect merge(sent, earlier, revision, renamed, "s@1") fails outdated
}

test "a receipt that was stored before there were merges can be merged" {
  receipt = json.decode<Receipt>(
    `{"rules":[{"treatment":"secret","pattern":[{"name":"pin"}],"bindings":[]}],"revision":"s@1",`
      + `"seed":"IJg2LrQKvRSAqr+Z/ErdOw==",`
      + `"fingerprint":"jlFfPm0b7Tphn2fuUOKKpcN/D9XPSMzq2oHsi6Bhk8M="}`
  )
  pin = each("0000", "1234")
  stored = tree(record.replace("1234", pin))
  (reply, saved) = each(
    (`{"name":"n","pin":"7"}`, `{"name":"n","pin":"7"}`),
    (`{"name":"n"}`, `{"name":"n"}`),
    (
      `{"name":"m","pin":"__redacted_2c9873bc6bc0f61001ffb261_redacted__"}`,
      `{"name":"m","pin":"` + pin + `"}`,
    ),
  )
  expect writeback.merge(receipt, tree(reply), tree(record), "s@1", stored, "s@2").json() == saved
}

test "a receipt that was stored before there were revisions is refused" {
  // The oldest ones don't say where a bound path begins.
  bindings = each("[]", `[{"shared":0,"field":[{"name":"name"}]}]`)
  receipt = json.decode<Receipt>(
    `{"rules":[{"treatment":"secret","pattern":[{"name":"pin"}],"bindings":`
      + bindings
      + "}],"
      + `"seed":"jgojcsWDyxD84gRHeQGBcw==",`
      + `"fingerprint":"XayO9+xkG9jLEvLKEh+JKnKonquYWVpjLj5EKQiCUq8="}`
  )
  reply = tree(`{"name":"n","pin":"__redacted_1e1c29321a10743986416493_redacted__"}`)
  expect writeback.restore(receipt, reply, tree(record), each("s@1", "")) fails outdated
  expect writeback.merge(receipt, reply, tree(record), "", tree(record), "s@2") fails outdated
}

test "a stored receipt with a binding and a key still knows its items, by their tags or keys" {
  receipt = json.decode<Receipt>(
    `{"rules":[{"treatment":"secret","pattern":[{"name":"s"},"wildcard",{"name":"pin"}],`
      + `"bindings":[{"shared":2,"field":[{"name":"host"}],"is_beside":true}]},`
      + `{"treatment":"omitted","pattern":[{"name":"s"},"wildcard",{"name":"owner"}],`
      + `"bindings":[]},`
      + `{"treatment":"key","pattern":[{"name":"s"},"wildcard",{"name":"id"}],"bindings":[]}],`
      + `"revision":"s@1","seed":"AlPMF1GUIqQRiO7WqrBI3Q==",`
      + `"fingerprint":"wil/C65xI0xkoDAPgJn128Fki3qbaHgQEXKfhkJadmk="}`
  )
  earlier = `{"s":[{"id":1,"host":"a","pin":"p","owner":"ann"},`
    + `{"id":2,"host":"b","pin":"q","owner":"bob"}]}`
  reply = tree(
    `{"s":[{"id":9,"host":"b","pin":"__redacted_d23678fa9016e65bdba553b0_redacted__",`
      + `"_item_tag":"__redacted_bf5acea37894f1287a1db06d_redacted__"},`
      + `{"id":1,"host":"a","pin":"__redacted_d09fa96b1d583a36be8a3ba7_redacted__"}]}`
  )
  saved = `{"s":[{"id":9,"host":"b","pin":"q","owner":"bob"},`
    + `{"id":1,"host":"a","pin":"p","owner":"ann"}]}`
  expect writeback.restore(receipt, reply, tree(earlier), "s@1").json() == saved

  stored = tree(earlier.replace(`"q"`, `"q2"`))
  expect writeback.merge(receipt, reply, tree(earlier), "s@1", stored, "s@2").json()
    == saved.replace(`"q"`, `"q2"`)
}
