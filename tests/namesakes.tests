// A name that differs only in case from a rule's mustn't get past that rule.
import writeback { Rule }
import ./page { Page }
import ./servers { add }

fn settings() -> Page {
  Page(`{"name":"n","servers":[{"id":1,"host":"a","password":"p","owner":"ann"}]}`, [
    Rule.secret("/servers/*/password", bound_to: ["host"]),
    Rule.omit("/servers/*/owner"),
  ])
}

test "I can't add a rule's name in another case" {
  var page = settings()
  name = each("Host", "ho\u{17f}t", "OWNER", "Password")
  page.enter("servers/0/{name}", `"evil"`)
  page.expect_refusal(:forbidden_field, "/servers/0/{name}")
}

test "that goes for each step of its path" {
  var page = settings()
  page.enter("Servers", "[]")
  page.expect_refusal(:forbidden_field, "/Servers")
}

test "it goes for a new item too" {
  var page = settings()
  add(edit page, `{"id":2,"Owner":"me"}`)
  page.expect_refusal(:forbidden_field, "/servers/1/Owner")
}

test "I can add a name that no rule spells for its place" {
  var page = settings()
  page.enter("Name", `"m"`)
  page.enter("servers/0/headers", `{"Host":"x"}`)
  expect page.save()
    == `{"name":"n","servers":[{"id":1,"host":"a","password":"p","owner":"ann",`
      + `"headers":{"Host":"x"}}],"Name":"m"}`
}

test "a member that was sent may have any name" {
  record = `{"host":"a","Host":"b","password":"p"}`
  var page = Page(record, [Rule.secret("/password", bound_to: ["host"])])
  expect page.save() == record
  page.enter("Host", `"c"`)
  expect page.save() == record.replace(`"b"`, `"c"`)
}
