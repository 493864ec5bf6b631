// A name that differs only in case from a rule's mustn't get past that rule.
import random
import writeback { Rule }
import ./helpers/answers { answer_of }
import ./helpers/drawing { any_rule_for, any_shape, fill }
import ./helpers/page { Page, tag }
import ./helpers/routes { Hop, pointer, routes_in }
import ./helpers/servers { add }
import ./models/model_rules { ModelRule, past }

fn settings() -> Page {
  Page(`{"name":"n","servers":[{"id":1,"host":"a","password":"p","owner":"ann"}]}`, [
    Rule.secret("/servers/*/password", bound_to: ["host"]),
    Rule.omit("/servers/*/owner"),
  ])
}

test "I can't add a rule's name in another case" {
  var page = settings()
  name = each("Host", "ho\u{17f}t", "OWNER", "Password")
  page.enter("servers/0/{name}", `"evil"`)
  page.expect_refusal(:forbidden_field, "/servers/0/{name}")
}

test "I can't add an earlier step of a rule's path in another case" {
  var page = settings()
  page.enter("Servers", "[]")
  page.expect_refusal(:forbidden_field, "/Servers")
}

test "a new item can't have a rule's name in another case" {
  var page = settings()
  add(edit page, `{"id":2,"Owner":"me"}`)
  page.expect_refusal(:forbidden_field, "/servers/1/Owner")
}

test "I can add a name that no rule spells for its place" {
  var page = settings()
  page.enter("Name", `"m"`)
  page.enter("servers/0/headers", `{"Host":"x"}`)
  expect page.save()
    == `{"name":"n","servers":[{"id":1,"host":"a","password":"p","owner":"ann",`
      + `"headers":{"Host":"x"}}],"Name":"m"}`
}

test "a member that was sent may have any name" {
  record = `{"host":"a","Host":"b","password":"p"}`
  var page = Page(record, [Rule.secret("/password", bound_to: ["host"])])
  expect page.save() == record
  page.enter("Host", `"c"`)
  expect page.save() == record.replace(`"b"`, `"c"`)
}

test "a member is known to have been sent after its item has moved, even if a key finds it" {
  (first, second) = (`{"id":1,"Owner":"x","owner":"ann"}`, `{"id":2}`)
  var page = Page("[{first},{second}]", [Rule.omit("/owner"), Rule.key("/id")])
  page.form = :list([page.get("1"), page.get("0")])
  if each(true, false) { page.drop_tags() }
  page.enter("1/Owner", `"y"`)
  expect page.save() == "[{second},{first.replace("x", "y")}]"
  page.enter("0/Owner", `"x"`)
  page.expect_refusal(:forbidden_field, "/0/Owner")
}

test "in a list that has no tags, a member was sent if its item is unchanged or in its place" {
  record = `{"key":1,"via":[{"url":"a","URL":"b"},{"url":"c"}]}`
  var page = Page(record, [Rule.secret("/key", bound_to: ["via/*/url"])])
  expect page.save() == record
  var edited = copy page
  edited.enter("via/0/URL", `"d"`)
  expect edited.save() == record.replace(`"b"`, `"d"`)
  edited.enter("via/1/URL", `"b"`)
  edited.expect_refusal(:forbidden_field, "/via/1/URL")

  page.enter("key", "2")
  page.enter("via", `[{"url":"c"},{"URL":"b","url":"a"}]`)
  expect page.save() == `{"key":2,"via":[{"url":"c"},{"URL":"b","url":"a"}]}`
}

test "a name that a rule spells exactly is its own, and a key rule's names don't count" {
  rules = [Rule.secret("/*/key", bound_to: ["KEY"]), Rule.key("/*/id"), Rule.key("/*/Key")]
  var page = Page(`[{}]`, rules)
  page.enter("0/key", "1")
  page.enter("0/KEY", "2")
  page.enter("0/ID", "3")
  expect page.save() == `[{"key":1,"KEY":2,"ID":3}]`
  page.enter("0/Key", "4")
  page.expect_refusal(:forbidden_field, "/0/Key")
}

test "case is simple folding, so the Kelvin sign is k, but ss isn't a sharp s" {
  var page = Page(`{}`, [Rule.omit("/key"), Rule.omit("/pass")])
  page.enter("pa\u{df}", "1")
  expect page.save() == "\{\"pa\u{df}\":1}"
  page.enter("\u{212a}ey", "1")
  page.expect_refusal(:forbidden_field, "/\u{212a}ey")
}

fn rest_of(path: [Text], route: [Hop]) -> [Text]? {
  hop = route.first() else return path
  rest_of(try past(path, hop), route[1..])
}

// Whether a step of the rule's path, or of its binding's, is the name of the member at `route`.
fn spells(rule: ModelRule, route: [Hop]) -> Bool {
  some(:member(name)) = route.last() else return false
  holder = route[..route.size - 1]
  if rest_of(rule.path, holder)?.first() == name { return true }
  if not rule.is_beside { return rest_of(rule.field, holder)?.first() == name }

  // The bound path begins beside the rule's last name, and beside each member that it hides.
  last_name = rule.path.find_last_where(step => step != "*")
  for size, hop in route {
    rest = rest_of(rule.path, route[..size]) else continue
    is_start = if last_name is none and size == 0 {
      true
    } else {
      hop is :member(_) and (rest.size == 1 or rule.path.size - rest.size == last_name)
    }

    if is_start and rest_of(rule.field, holder[size..])?.first() == name { return true }
  }

  false
}

test "a name in another case is refused just where a rule or a binding spells it" {
  var rng = random.new(1), refused_count = 0, saved_count = 0
  for _ in 0..2000 {
    var original = any_shape(edit rng, 2 + rng.below(3))
    fill(edit original, 100, edit rng)
    rules = List.filled_by(1 + rng.below(2), _ => any_rule_for(original, edit rng))
    var page = Page(original.json(), rules.map(rule => rule.real()))
    route = try rng.choice(routes_in(page.form))
    some(:member(name)) = route.last() else continue
    if name == tag { continue }
    holder = pointer(route[..route.size - 1])
    path = "{holder}/{name.upper_ascii()}"

    // No rule spells Z, so it shows how any other name is answered.
    var control = copy page
    control.enter("{holder}/Z"[1..], "0")
    :saved(expected) = answer_of(() => control.save()) else continue
    page.enter(path[1..], "0")
    if rules.any(rule => spells(rule, route)) {
      page.expect_refusal(:forbidden_field, path)
      refused_count += 1
    } else {
      expect page.save() == expected.replace("Z", name.upper_ascii())
      saved_count += 1
    }
  }

  expect refused_count > 200 and saved_count > 200
}
