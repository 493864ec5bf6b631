// An object whose fields are all omitted looks empty, and a page may not send it back.
import json { Tree }
import random { Rng }
import writeback { Rule }
import ./helpers/answers { refused }
import ./helpers/page { Page }
import ./helpers/routes { pointer, rebuilt, routes_in }

const with_token = `{"name":"n","db":{"auth":{"token":"t"}}}`

fn database(record: Str = with_token) -> Page { Page(record, [Rule.omit("/db/auth/token")]) }

// Leaves a value out, or sends another in its place.
fn lose(edit page: Page, path: Str, replacement: Str?) {
  if replacement is some(value) { page.enter(path, value) } else { page.delete(path) }
}

const replacements: List<Text?> = [none, "[]", "null", `""`, `[{}]`]

test "a blank object that holds an omitted field has to come back as an object" {
  var page = database()
  path = each("db/auth", "db")
  lose(edit page, path, each(replacements))
  page.expect_refusal(:locked_field, "/{path}")
}

test "I can add a member to a blank object, and it keeps its omitted field" {
  var page = database()
  page.enter("db/auth/user", `"u"`)
  expect page.save() == `{"name":"n","db":{"auth":{"token":"t","user":"u"}}}`
}

test "I can leave out an object that holds nothing, or that isn't blank" {
  var page = database(
    each(`{"name":"n","db":{"auth":{}}}`, `{"name":"n","db":{"port":1,"auth":{"token":"t"}}}`)
  )
  page.delete("db")
  expect page.save() == `{"name":"n"}`
}

test "I can delete an item whose fields are all omitted" {
  var page = Page(`{"s":[{"token":"t"}]}`, [Rule.omit("/s/*/token")])
  page.delete("s/0")
  expect page.save() == `{"s":[]}`
}

test "the whole record may be blank" {
  var page = Page(`{"token":"t"}`, [Rule.omit("/token")])
  page.form = each(Tree.null, Tree.list([]))
  page.expect_refusal(:locked_field, "")
}

test "a merge doesn't lose a token that they've put in a blank object" {
  var page = database(`{"name":"n","db":{"auth":{}}}`)
  page.delete("db")
  expect page.merge(with_token) fails refused(:locked_field, "/db")
}

// Each `token` is omitted, and each `id` is a key.
fn any_object(edit rng: Rng, depth: Int) -> Tree {
  var object = json.from_members([])
  if rng.below(3) == 0 {
    _ = object.put("token", if rng.below(2) == 0 { :null } else { :text("t") })
  }

  if rng.below(5) == 0 { _ = object.put("port", json.from_int(1)) }
  if depth == 0 { return object }
  for name in ["a", "b"] {
    if rng.below(3) > 0 { _ = object.put(name, any_object(edit rng, depth - 1)) }
  }

  if rng.below(4) == 0 {
    var items = List.filled_by(2, _ => any_object(edit rng, depth - 1))
    for index, edit item in items { _ = item.put("id", json.from_int(index)) }
    _ = object.put("items", :list(items))
  }

  object
}

fn rules_for(record: Tree) -> List<Rule> {
  routes_in(record).filter_map(route => {
    path = pointer(route.filter(hop => hop is :member(_)))
    match route.last() {
      some(:member("token")) => Rule.omit(path)
      some(:member("id")) => Rule.key(path)
      else => none
    }
  })
}

fn with_lists_reversed(value: Tree) -> Tree {
  var reversed = rebuilt(value, (_, child) => with_lists_reversed(child))
  if edit reversed is :list(items) { items.reverse() }
  reversed
}

fn without_tokens(value: Tree) -> Tree {
  rebuilt(value, (hop, child) => if hop == :member("token") { none } else { without_tokens(child) })
}

fn token_count(record: Str) -> Int { record.count("token") }

// A page that knows nothing of the omitted fields may drop whatever has only names in it.
fn looks_empty(value: Tree) -> Bool { value.json().bytes.all(byte => `{}":,ab`.has(byte)) }

test "a page that drops what looks empty is refused just when that would lose an omitted field" {
  var rng = random.new(1), refused_count = 0, saved_count = 0
  for _ in 0..1500 {
    record = any_object(edit rng, 3)

    // The omitted fields may have been stored after the copy was made.
    is_merged = rng.below(2) == 0
    earlier = if is_merged { without_tokens(record) } else { copy record }
    var page = Page(earlier.json(), rules_for(record)), expected = with_lists_reversed(record)
    page.form = with_lists_reversed(page.form)
    if rng.below(2) == 0 { page.drop_tags() }
    route = try rng.choice(routes_in(page.form))
    if route.last() is not some(:member("a" | "b")) { continue }

    path = pointer(route)[1..]
    is_blank = looks_empty(page.get(path))
    replacement = try rng.choice(replacements)
    lose(edit page, path, replacement)
    var model = Page(expected.json(), [])
    lose(edit model, path, replacement)

    if is_blank and token_count(model.form.json()) < token_count(record.json()) {
      refusal = refused(:locked_field, pointer(route))
      expect page.merge(record.json()) fails refusal
      if not is_merged { page.expect_refusal(refusal.reason, refusal.path) }
      refused_count += 1
    } else {
      expect (if is_merged { page.merge(record.json()) } else { page.save() }) == model.form.json()
      saved_count += 1
    }
  }

  expect refused_count > 100 and saved_count > 100
}
