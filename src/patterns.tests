import ./locations { Location }

expect parse("/servers/*/password") == [:name("servers"), :wildcard, :name("password")]
expect parse("/tls.key/clé 2") == [:name("tls.key"), :name("clé 2")]

test "a backslash makes the next character part of a name" {
  expect parse(`/a\/b/\*/\443/\\`) == [:name("a/b"), :name("*"), :name("443"), :name(`\`)]
}

test "every name but the empty one can be written" (name: Text) {
  if name.is_empty() { return }
  escaped = name.char_list().map(char => "\\{char}").join("")
  expect parse("/{escaped}") == [:name(name)]
}

test "a path that would silently match nothing is refused" {
  expect parse(each("", "smtp.password", "$.smtp")) fails BadPath { mistake: :not_from_top, .. }
  expect parse(each("/", "//a", "/a//b", "/a/")) fails BadPath { mistake: :empty_step, .. }
  expect parse("/servers/0/password") fails BadPath { mistake: :position, .. }
  expect parse(`/a\`) fails BadPath { mistake: :dangling_escape, .. }
}

test "the syntax of other path languages is refused" {
  path = each("/**/key", "/*_token", "/servers[]/key", "/servers[*]", "/a/../b", "/./a")
  expect parse(path) fails BadPath { mistake: :unknown_syntax, .. }
}

test "a JSON Pointer's escapes are refused, and any other tilde is part of a name" {
  path = each("/annotations/example.com~1token", "/~0key")
  expect parse(path) fails BadPath { .. }
  expect parse(`/~ann/key~/PROGRA\~1`) == [:name("~ann"), :name("key~"), :name("PROGRA~1")]
}

test "a member's pointer is either refused as a path, or leads to that member" {
  signs: List<Text> = ["", "a", "~", "/", "0", "1", "*", ".", "-", "%", " "]
  name = each(signs) + each(signs) + each(signs)
  pattern = parse(Location.top.member(name).pointer()) catch _ { return }
  expect inside_member(pattern, name) is some([])
}

test "a relative path begins beside the last name" {
  expect parse_beside("tls/host", parse("/servers/*/key")) == parse("/servers/*/tls/host")
  expect parse_beside("url", parse("/hooks/*/headers/*")) == parse("/hooks/*/url")
  expect parse_beside("url", parse("/*")) == parse("/url")
  expect parse_beside("/proxy", parse("/servers/*/key")) == parse("/proxy")
}

test "a name leads into its own member, and into every item" {
  pattern = parse("/smtp/password")
  expect inside_member(pattern, "smtp") == pattern[1..]
  expect inside_member(pattern, "imap") is none
  expect inside_items(pattern) == pattern[..]
}

test "a wildcard leads into every member and item" {
  pattern = parse("/*/password")
  expect inside_member(pattern, "smtp") == pattern[1..]
  expect inside_items(pattern) == pattern[1..]
}

expect inside_member([], "smtp") is none and inside_items([]) is none
