// An object whose fields are all omitted looks empty, and a page may not send it back.
import writeback { Rule }
import ./page { Page }

const with_token = `{"name":"n","db":{"auth":{"token":"t"}}}`

fn database(record: Str = with_token) -> Page { Page(record, [Rule.omit("/db/auth/token")]) }

// Leaves a value out, or sends another in its place.
fn lose(edit page: Page, path: Str, replacement: Str?) {
  if replacement is some(value) { page.enter(path, value) } else { page.delete(path) }
}

const replacements: List<Text?> = [none, "[]", "null", `""`, `[{}]`]

test "a blank object that holds an omitted field has to come back as an object" {
  var page = database()
  path = each("db/auth", "db")
  lose(edit page, path, each(replacements))
  page.expect_refusal(:locked_field, "/{path}")
}

test "I can add to it" {
  var page = database()
  page.enter("db/auth/user", `"u"`)
  expect page.save() == `{"name":"n","db":{"auth":{"token":"t","user":"u"}}}`
}

test "I can leave out an object that holds nothing, or that isn't blank" {
  var page = database(
    each(`{"name":"n","db":{"auth":{}}}`, `{"name":"n","db":{"port":1,"auth":{"token":"t"}}}`)
  )
  page.delete("db")
  expect page.save() == `{"name":"n"}`
}

test "I can delete an item whose fields are all omitted" {
  var page = Page(`{"s":[{"token":"t"}]}`, [Rule.omit("/s/*/token")])
  page.delete("s/0")
  expect page.save() == `{"s":[]}`
}
