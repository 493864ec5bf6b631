// A page that drops some or all of the tags moves items between lists.
import json { Tree }
import random { Rng }
import writeback { Rule }
import ./helpers/page { Page, tag }
import ./helpers/routes { children, pointer, rebuilt, routes_in }

const first_row = `[{"id":1,"host":"a","owner":"ann"},{"id":2}]`
const second_row = `[{"id":1,"host":"b","owner":"bob"},{"id":3}]`

fn rows() -> Page {
  rules = [Rule.omit("/rows/*/*/owner"), Rule.key("/rows/*/*/id")]
  Page("\{\"rows\":[{first_row},{second_row}]}", rules)
}

test "a key doesn't stand in for a tag in a row, even if another item there has its own" {
  var page = rows()
  if each(true, false) {
    second = page.get("rows/0/1")
    page.put("rows/0/1", page.get("rows/1/1"))
    page.put("rows/1/1", second)
  }

  for row in 0..2 { page.delete("rows/{row}/0/_item_tag") }
  page.expect_refusal(:untagged_item, "/rows/0/0")
}

test "rows that have every tag can be exchanged" {
  var page = rows()
  page.move_to_end("rows", 0)
  expect page.save() == "\{\"rows\":[{second_row},{first_row}]}"
}

const groups = `{"groups":[{"id":"g","users":[{"id":1,"hash":"x"}]},{"id":"h","users":[]}]}`
const keys: List<Rule> = [Rule.key("/groups/*/id"), Rule.key("/groups/*/users/*/id")]

fn untagged_groups(record: Str = groups) -> Page {
  var page = Page(record, keys + [Rule.omit("/groups/*/users/*/hash")])
  page.drop_tags()
  page
}

fn move_user(edit page: Page, group: Int) {
  page.append("groups/{group}/users", page.cut("groups/0/users/0"))
}

test "an untagged user can't move to another group, whether or not it has a hash" {
  var page = untagged_groups(groups.replace(`,"hash":"x"`, each(`,"hash":"x"`, "")))
  move_user(edit page, 1)
  page.expect_refusal(:untagged_item, "/groups/1/users/0")
  page.delete("groups/0")
  page.expect_refusal(:untagged_item, "/groups/0/users/0")
}

test "an untagged user can't move to a group that I add" {
  var page = untagged_groups()
  page.append("groups", json.parse(`{"id":"k","users":[]}`).tree())
  if each(false, true) { page.enter("groups/2/{tag}", `"new"`) }
  move_user(edit page, 2)
  page.expect_refusal(:untagged_item, "/groups/2/users/0")
}

test "I can add a user that says that it's new, or has another key, while I delete one" {
  var page = untagged_groups()
  (path, value, id) = each((tag, `"new"`, 1), ("id", "2", 2))
  move_user(edit page, 1)
  page.enter("groups/1/users/0/{path}", value)
  expect page.save() == `{"groups":[{"id":"g","users":[]},{"id":"h","users":[{"id":` + "{id}}]}]}"
}

test "I can add a user with a key that another group still has" {
  var page = untagged_groups()
  page.enter("groups/1/users", `[{"id":1}]`)
  expect page.save() == groups.replace("[]", `[{"id":1}]`)
}

test "a user that can have no omitted fields can move" {
  var page = Page(groups, keys)
  page.drop_tags()
  move_user(edit page, 1)
  expect page.save()
    == `{"groups":[{"id":"g","users":[]},{"id":"h","users":[{"id":1,"hash":"x"}]}]}`
}

test "a move is known by a visible key under one rule, compared as keys are" {
  (first_rule, id, is_refused) = each(
    (Rule.key("/*/id"), "1.0", true),
    (Rule.key("/*/id"), `"1"`, false),
    (Rule.secret("/live/id"), "1", false),
    (Rule.key("/live/id"), "1", false),
  )
  rules = [first_rule, Rule.key("/*/id"), Rule.omit("/live/owner")]
  var page = Page(`{"live":[{"id":1,"owner":"ann"}],"spare":[]}`, rules)
  edited = `{"live":[],"spare":[{"id":` + id + "}]}"
  page.form = json.parse(edited).tree()
  if is_refused {
    page.expect_refusal(:untagged_item, "/spare/0")
  } else {
    expect page.save() == edited
  }
}

test "a moved item is told that it needs a tag, before its placeholder is refused" {
  record = groups.replace(`"hash"`, `"pin":1,"hash"`)
  var page =
    Page(record, keys + [Rule.omit("/groups/users/hash"), Rule.secret("/groups/users/pin")])
  page.drop_tags()
  move_user(edit page, 1)
  page.expect_refusal(:untagged_item, "/groups/1/users/0")
}

// Each item has a visible `serial` of its own, and an omitted `owner` that's the same number.
data Builder { rng: Rng, lists_share_keys: Bool, serial: Int = 0 }

// A list may hold rows.
fn Builder.list(edit self, depth: Int) -> Tree {
  :list(List.filled_by(2, id => {
    if depth > 0 and @rng.below(2) == 0 { @list(depth - 1) } else { @item(id, depth) }
  }))
}

fn Builder.item(edit self, id: Int, depth: Int) -> Tree {
  @serial += 1
  serial = json.from_int(@serial)
  key = if @lists_share_keys { json.from_int(id) } else { copy serial }
  var item = json.from_members([("id", key), ("serial", serial), ("owner", serial)])
  if depth > 0 { _ = item.put("sub", @list(0)) }
  item
}

const tree_rules: List<Rule> = [
  Rule.omit("/*/owner"),
  Rule.omit("/*/sub/owner"),
  Rule.key("/*/id"),
  Rule.key("/*/sub/id"),
]

fn Builder.page(edit self) -> Page {
  Page(json.from_members([("live", @list(2)), ("spare", @list(1))]).json(), tree_rules)
}

fn items_in(value: Tree) -> List<Tree> {
  inner = children(value).flat_map(child => items_in(child.1))
  if value.get("serial") is none { inner } else { [copy value] + inner }
}

// Returns the path of each item, as a Page takes it.
fn item_paths(form: Tree) -> List<Text> {
  routes_in(form)
    .filter(route => route.last() is some(:member("serial")))
    .map(route => pointer(route[..route.size - 1]).trim_prefix("/"))
}

test "whichever tags are dropped, an item that stays never gets another's hidden values" {
  var rng = random.new(1), saved_count = 0
  for seed in 0..4000 {
    var builder = Builder { rng: random.new(seed), lists_share_keys: true }
    var page = builder.page()
    paths = item_paths(page.form)
    (first, second) = (try rng.choice(paths), try rng.choice(paths))
    if first.contains("sub") != second.contains("sub") { continue }
    moved = [page.get(first), page.get(second)]
    page.put(first, moved[1])
    page.put(second, moved[0])
    for path in item_paths(page.form) {
      if rng.below(2) == 0 { page.delete("{path}/{tag}") }
    }

    saved = page.save() catch _ { continue }
    saved_count += 1
    moved_serials = moved.flat_map(item => items_in(item)).map(item => item.at("serial").int())
    for item in items_in(json.parse(saved).tree()) {
      if moved_serials.has(item.at("serial").int()) { continue }
      expect item.get("owner") is none or item.get("owner") == item.get("serial")
    }
  }

  expect saved_count > 50
}

// Moves an item to the end of another's list, or into a new item there. It may delete what held it.
fn move_any_item(edit page: Page, edit rng: Rng, says_new: Bool) {
  source = rng.choice(item_paths(page.form)) else return
  var item = page.cut(source)
  (holder, inside) = source.cut_text("/sub/")
  if inside is not none and rng.below(3) == 0 { page.delete(holder) }
  if says_new { item = tagged_new(item) }

  is_wrapped = inside is not none and rng.below(3) == 0
  if is_wrapped {
    item = json.from_members([("sub", :list([item])), (tag, :text("new"))])
  }

  is_inner = inside is not none and not is_wrapped
  neighbors = item_paths(page.form).filter(path => path.contains("sub") == is_inner)
  if rng.choice(neighbors) is some(neighbor) { page.append(neighbor.cut_last('/').0, item) }
}

fn tagged_new(value: Tree) -> Tree {
  rebuilt(value, (hop, child) => {
    if hop == :member(tag) { Tree.text("new") } else { tagged_new(child) }
  })
}

test "however items move and tags are dropped, none is saved without its omitted fields" {
  var rng = random.new(2), saved_count = 0
  for seed in 0..4000 {
    var builder = Builder { rng: random.new(seed), lists_share_keys: false }
    var page = builder.page()
    move_any_item(edit page, edit rng, says_new: false)
    rarity = 1 + rng.below(3)
    for path in item_paths(page.form) {
      if rng.below(rarity) == 0 { page.delete("{path}/{tag}") }
    }

    saved = page.save() catch _ { continue }
    saved_count += 1
    expect items_in(json.parse(saved).tree()).all(item => item.get("owner") == item.get("serial"))
  }

  expect saved_count > 50
}

test "an item that says that it's new can always move" (seed: u32) {
  var rng = random.new(seed), builder = Builder { rng: random.new(seed), lists_share_keys: false }
  var page = builder.page()
  move_any_item(edit page, edit rng, says_new: true)
  expect items_in(json.parse(page.save()).tree()).size == items_in(page.form).size
}
