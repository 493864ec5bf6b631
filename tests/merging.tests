// Merges objects and single values. "They" are whoever saved while the page was open.
import json
import writeback { Rule }
import ./helpers/answers { refused }
import ./helpers/page { Page }

const settings = `{"name":"n","syncs":1,"db":{"port":1,"pin":"1234","owner":"ann"}}`

fn settings_page() -> Page {
  Page(settings, [Rule.secret("/db/pin"), Rule.omit("/syncs"), Rule.omit("/db/owner")])
}

test "what I didn't change is saved as it's stored, hidden values included" {
  var page = settings_page()
  stored = each(
    `{"db":{"owner":"bob","pin":"0000","port":2.0},"syncs":2,"name":"n"}`,
    `{"name":"n","db":{"pin":null}}`,
    `{"name":"n","db":[7]}`,
    `{"name":"n"}`,
  )
  expect page.merge(stored) == stored
  page.enter("name", `"m"`)
  expect page.merge(stored) == stored.replace(`"n"`, `"m"`)
}

test "members are saved in stored order, with my new ones last" {
  var page = Page(`{"a":1,"hidden":2,"b":3}`, [Rule.omit("/hidden")])
  page.form = json.parse(`{"mine":4,"both":5,"b":6}`).tree()
  expect page.merge(`{"a":1,"both":5.0,"hidden":7,"b":3,"theirs":8}`)
    == `{"both":5.0,"hidden":7,"b":6,"theirs":8,"mine":4}`
}

test "the order of members and the spelling of numbers aren't changes" {
  var page = Page(`{"a":[{"x":1,"y":2}],"b":[{"x":1,"y":2}]}`, [])
  page.enter("a", `[{"y":2,"x":1.0}]`)
  page.enter("b", "3")
  expect page.merge(`{"a":4,"b":[{"y":2e0,"x":1}]}`) == `{"a":4,"b":3}`
}

test "a value that we both changed is a conflict, unless the results look alike" {
  var page = settings_page()
  page.enter("name", `"m"`)
  expect page.merge(settings.replace(`"n"`, `"k"`)) fails refused(:conflict, "/name")
  alike = settings.replace(`"n"`, `"m"`)
  expect page.merge(alike) == alike
}

test "I can't edit inside what they removed or replaced" {
  var page = settings_page()
  page.enter(each("db/port", "db/pin", "db/new"), "2")
  expect page.merge(each(`{"name":"n"}`, `{"name":"n","db":null}`)) fails refused(:conflict, "/db")
}

test "I can't remove or replace what they edited inside, unless I couldn't see their edit" {
  var page = settings_page()
  edited = settings.replace(each(`"port":1`, `"pin":"1234"`), `"pin2":null`)
  rotated = settings.replace("1234", "0000").replace("ann", "bob")
  page.enter("db", "null")
  expect page.merge(edited) fails refused(:conflict, "/db")
  expect page.merge(rotated) == `{"name":"n","syncs":1,"db":null}`
  page.delete("db")
  expect page.merge(edited) fails refused(:conflict, "")
  expect page.merge(rotated) == `{"name":"n","syncs":1}`
  expect page.merge(`{"name":"k"}`) == `{"name":"k"}`
}

test "an object that we both added is one value, and keeps its omitted fields if it's alike" {
  var page = Page("\{}", [Rule.secret("/db/pin"), Rule.omit("/db/owner")])
  page.enter("db", `{"port":1,"pin":null,"_item_tag":"new"}`)
  alike = `{"db":{"pin":null,"owner":"ann","port":1}}`
  expect page.merge(alike) == alike
  expect page.merge(`{"db":{"port":1}}`) fails refused(:conflict, "/db")
  page.enter("db/pin", each("true", "1234"))
  expect page.merge(alike.replace("null", "1234")) fails refused(:conflict, "/db")
}

test "a secret that I type or remove replaces a rotated one" {
  var page = Page(`{"name":"n","pin":"1234"}`, [Rule.secret("/pin")])
  stored = `{"name":"n","pin":"` + each("0000", "1234") + `"}`
  page.enter("pin", `"7"`)
  expect page.merge(stored) == `{"name":"n","pin":"7"}`
  expect page.merge(each(`{"name":"n","pin":null}`, `{"name":"n"}`)) fails refused(
    :conflict,
    "/pin",
  )
  page.delete("pin")
  expect page.merge(stored) == `{"name":"n"}`
}

test "a secret that we both set is a conflict, whether or not I guessed it" {
  var page = Page(`{"name":"n","pin":null}`, [Rule.secret("/pin")])
  page.enter("pin", each(`"1234"`, `"0000"`, "true"))
  expect page.merge(`{"name":"n","pin":"1234"}`) fails refused(:conflict, "/pin")
}

test "a refusal of my edit against the earlier record stands" {
  var page = settings_page()
  page.put("name", page.get("db/pin"))
  expect page.merge("\{}") fails refused(:misplaced_placeholder, "/name")
}

test "a member that they added under the name of the tags is kept" {
  var page = settings_page()
  page.enter("_item_tag", `"new"`)
  page.enter("name", `"m"`)
  expect page.merge(`{"name":"n","_item_tag":1}`) == `{"name":"m","_item_tag":1}`
}

test "a list in which nothing can be hidden is one value" {
  var page = Page(`{"ports":[1,2],"name":"n"}`, [])
  page.enter("ports", "[2,1]")
  expect page.merge(`{"ports":[1,2],"name":"k"}`) == `{"ports":[2,1],"name":"k"}`
  expect page.merge(`{"ports":[1,2,3],"name":"n"}`) fails refused(:conflict, "/ports")
  expect page.merge(`{"ports":[2.0,1],"name":"n"}`) == `{"ports":[2.0,1],"name":"n"}`
}

test "a list without keys in which something could be hidden can be removed but not edited" {
  record = `{"rows":[{"a":1},{"a":1}]}`
  var page = Page(record, [each(Rule.secret("/rows/*/pin"), Rule.omit("/rows/owner"))])
  match each(0..3) {
    0 => page.move_to_end("rows", 0)
    1 => page.enter("rows/0/a", "2")
    else => page.enter("rows", "[]")
  }

  expect page.merge(each(record, `{"rows":[]}`)) fails refused(:conflict, "/rows")
  page.delete("rows")
  expect page.merge(record) == "\{}"
}

test "a record that's no object is one value" {
  var page = Page("1", [])
  page.form = json.parse("2").tree()
  expect page.merge("1") == "2"
  expect page.merge("3") fails refused(:conflict, "")
}
