// Which refusal an edit gets if it has several faults, and how a refusal is written.
import json
import writeback { Reason, Rule }
import ./helpers/answers { refused }
import ./helpers/page { Page }

// They're in the order that they're reported.
table Fault   | reason: Reason         | path: Str {
  new_host    | :stale_secret          | "/password"
  moved_item  | :untagged_item         | "/spare/0"
  namesake    | :forbidden_field       | "/Host"
  lost_blank  | :locked_field          | "/auth"
  pasted_mark | :misplaced_placeholder | "/note"
}

fn commit(fault: Fault, edit page: Page) {
  match fault {
    :new_host => page.enter("host", `"b"`)
    :moved_item => {
      page.delete("live/0/_item_tag")
      page.append("spare", page.cut("live/0"))
    }
    :namesake => page.enter("Host", `"b"`)
    :lost_blank => page.delete("auth")
    :pasted_mark => page.put("note", page.get("password"))
  }
}

test "of several faults, restoring and merging report the one that's checked first" {
  record = `{"note":"","auth":{"token":"t"},"live":[{"id":1,"owner":"ann"}],"spare":[],`
    + `"host":"a","password":"p"}`
  var page = Page(record, [
    Rule.secret("/password", bound_to: ["host"]),
    Rule.omit("/auth/token"),
    Rule.omit("/live/*/owner"),
    Rule.key("/*/*/id"),
  ])

  first = each(Fault.all)
  for fault in Fault.all[Int(first)..] { commit(fault, edit page) }
  page.expect_refusal(first.reason, first.path)
}

test "a merge reports a conflict before a blank object that has since been given a field" {
  var page = Page(`{"name":"n","auth":{}}`, [Rule.omit("/auth/token")])
  page.delete("auth")
  page.enter("name", `"m"`)
  expect page.merge(`{"name":"n","auth":{"token":"t"}}`) fails refused(:locked_field, "/auth")

  expect page.merge(`{"name":"k","auth":{"token":"t"}}`) fails refused(:conflict, "/name")
}

test "a refusal is written as JSON, with its path escaped as a JSON Pointer" {
  rule = Rule.secret(`/labels/a\/b~c`, bound_to: ["host"])
  var page = Page(`{"labels":{"a/b~c":"p","host":"a"}}`, [rule])
  page.enter("labels/host", `"b"`)
  answer = page.save() catch refusal { json.encode(refusal) }
  expect answer == `{"reason":"stale_secret","path":"/labels/a~1b~0c"}`
}
