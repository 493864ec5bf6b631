// Tries bindings on records of any shape, with their paths spelled in any way. The model knows
// where each hidden value was and where it went, and judges each one by itself.
import json { Tree }
import random { Rng }
import writeback { Receipt, Refused, Rule }
import ./page { revision }

pub type Hop = member(Text) | item(Int)
pub type Route = List<Hop>

pub fn pointer(route: [Hop]) -> Text {
  route
    .map(hop => match hop {
      :member(name) => "/{name}"
      :item(index) => "/{index}"
    })
    .join("")
}

pub fn children(value: Tree) -> List<(Hop, Tree)> {
  match value {
    :list(items) => List.filled_by(items.size, index => (Hop.item(index), items[index]))
    :object(fields) => List.filled_by(fields.names.size, index => {
      (Hop.member(fields.names[index]), fields.values[index])
    })
    else => []
  }
}

pub fn routes_in(value: Tree) -> List<Route> {
  var routes: List<Route> = [[]]
  for (hop, child) in children(value) {
    for route in routes_in(child) { routes.push([hop] + route) }
  }

  routes
}

// A list's items all have one shape, so that they can exchange their fields.
pub fn any_shape(edit rng: Rng, depth: Int) -> Tree {
  if depth == 0 { return :null }
  if rng.below(5) < 2 {
    return :list(List.filled(2 + rng.below(2), any_shape(edit rng, depth - 1)))
  }

  first = any_shape(edit rng, depth - 1)
  second = if rng.below(2) == 0 { first } else { any_shape(edit rng, rng.below(depth)) }
  json.from_members([("a", first), ("b", second)])
}

pub fn fill(edit value: Tree, limit: Int, edit rng: Rng) {
  match edit value {
    :list(items) => for edit item in items { fill(edit item, limit, edit rng) }
    :object(fields) => fields.edit_each((_, edit member) => fill(edit member, limit, edit rng))
    else => value = json.from_int(rng.below(limit))
  }
}

// Replaces each number that the viewer isn't shown with the way to it.
fn label_hidden(edit value: Tree, shown: read Tree?, route: [Hop]) {
  match edit value {
    :list(items) => for index, edit item in items {
      shown_item = if shown is some(:list(list)) { list.get(index) } else { none }
      label_hidden(edit item, shown_item, route + [Hop.item(index)])
    }
    :object(fields) => fields.edit_each((name, edit member) => {
      label_hidden(edit member, shown?.get(name), route + [Hop.member(name)])
    })
    else => if shown != value { value = :text(pointer(route)) }
  }
}

// A member is spelled by its name or *, and an item by * or nothing.
pub fn spell(route: [Hop], edit rng: Rng) -> List<Text> {
  var steps = List<Text>()
  for hop in route {
    match hop {
      :member(name) => steps.push(if rng.below(4) == 0 { "*" } else { name })
      :item(_) => if rng.below(2) == 0 { steps.push("*") }
    }
  }

  if steps.is_empty() { ["*"] } else { steps }
}

pub data ModelRule { is_omitted: Bool, path: List<Text>, field: List<Text>, is_beside: Bool }

pub fn any_rule(record: Tree, edit rng: Rng) -> ModelRule {
  routes = routes_in(record)
  path = spell(routes[rng.below(routes.size)], edit rng)
  field = spell(routes[rng.below(routes.size)], edit rng)
  ends_with_name = path[path.size - 1] != "*"
  is_beside = rng.below(if ends_with_name { 5 } else { 2 }) == 0
  ModelRule {
    is_omitted: ends_with_name and rng.below(3) == 0,
    path,
    field: if is_beside { field.last_items(1 + rng.below(2)) } else { field },
    is_beside,
  }
}

pub fn ModelRule.real(self) -> Rule {
  path = "/" + @path.join("/")
  field = (if @is_beside { "" } else { "/" }) + @field.join("/")
  if @is_omitted { Rule.omit(path, [field]) } else { Rule.secret(path, [field]) }
}

// Returns what's left of a path after one hop, or none if it doesn't lead that way.
pub fn past(path: [Text], hop: Hop) -> [Text]? {
  step = try path.first()
  if step == "*" or hop == :member(step) { return path[1..] }
  if hop is :item(_) { path } else { none }
}

pub fn leads_to(path: [Text], route: [Hop]) -> Bool {
  hop = route.first() else return path.is_empty()
  past(path, hop) is some(rest) and leads_to(rest, route[1..])
}

// Writes out all that `field` means to the hidden value at `own`, which is empty once the way has
// left that value. `path` is what's left of the rule's, for as long as the two are spelled alike.
fn view(value: Tree, field: [Text], own: [Hop], path: [Text]) -> Text {
  if field.is_empty() { return value.json() }
  is_alike = path.first() == field.first()
  means_own_only = is_alike or own.first() is some(:item(_))
  var parts = List<Text>()
  for (hop, child) in children(value) {
    rest = past(field, hop) else continue
    is_own = own.first() == hop
    if means_own_only and not is_own { continue }
    rest_of_path = if is_alike { past(path, hop) else [] } else { [] }
    part = if is_own {
      view(child, rest, own[1..], rest_of_path)
    } else {
      view(child, rest, [], [])
    }

    match hop {
      :member(name) => if part != "" { parts.push("{name}:{part}") }
      :item(_) => parts.push(part)
    }
  }

  if parts.all(part => part == "") { "" } else { "({parts.join(",")})" }
}

pub fn ModelRule.bound_values(self, record: Tree, own: [Hop]) -> Text {
  if not @is_beside { return view(record, @field, own, @path) }

  // From the rule's last name on, each step of its path is one hop.
  tail = @path[(@path.find_last_where(step => step != "*") else 0)..]
  to_named = spell_exactly(own[..own.size - tail.size])
  beside_name = view(record, to_named + @field, own, to_named + tail)
  if own.last() is some(:item(_)) { return beside_name }
  beside_field = view(record, spell_exactly(own[..own.size - 1]) + @field, own, [])
  "{beside_name} and {beside_field}"
}

fn spell_exactly(route: [Hop]) -> List<Text> {
  route.map(hop => if hop is :member(name) { name } else { "*" })
}

// Where a value was in the original, and where it is now.
data Move { from: Route = [], to: Route = [] }

fn Move.down(self, from: Hop, to: Hop) -> Move { Move { from: @from + [from], to: @to + [to] } }

data KeptValue { value: Tree, move: Move, is_placeholder: Bool }

// One value as the viewer sends it back, and as it should be saved.
data Reply { edited: Tree, saved: Tree }

// One who `disguises` their moves gives each item the visible values of the one that stood there.
// `lost` has the place of each blank object that they've deleted.
data Viewer { rng: Rng, disguises: Bool, kept: List<KeptValue> = [], lost: List<Text> = [] }

pub fn is_blank(shown: Tree) -> Bool {
  shown is :object(fields) and fields.values.all(member => is_blank(member))
}

// `displaced` is the value that used to be where this one is now.
fn Viewer.reply(edit self, original: Tree, sent: Tree, displaced: Tree, move: Move) -> Reply {
  match sent {
    :text(_) => {
      if @rng.below(6) == 0 {
        return Reply { edited: :text("typed"), saved: :text("typed") }
      }

      if @rng.below(8) == 0 {
        return Reply {
          edited: json.parse(`{"_item_tag":"new"}`).tree(),
          saved: json.from_members([]),
        }
      }

      @kept.push(KeptValue { value: original, move, is_placeholder: true })
      Reply { edited: sent, saved: original }
    }
    :list(items) => {
      var origins = List.filled_by(items.size, index => index)
      if @rng.below(2) == 0 { @rng.shuffle(edit origins) }
      if @rng.below(10) == 0 { _ = origins.pop() }
      var edited = List<Tree>(), saved = List<Tree>()
      for index, origin in origins {
        inner = move.down(:item(origin), :item(index))
        item =
          @reply(children(original)[origin].1, items[origin], children(displaced)[index].1, inner)
        edited.push(item.edited)
        saved.push(item.saved)
      }

      Reply { edited: :list(edited), saved: :list(saved) }
    }
    :object(_) => {
      var edited = sent, saved = List<(Str, Tree)>()
      for index, name in ["a", "b"] {
        shown = sent.get(name) else continue
        if @rng.below(30) == 0 {
          // These records have no empty objects, so a blank one holds omitted fields.
          if is_blank(shown) { @lost.push("{pointer(move.to)}/{name}") }
          _ = edited.remove(name)
          continue
        }

        inner = move.down(:member(name), :member(name))
        member = @reply(children(original)[index].1, shown, children(displaced)[index].1, inner)
        expect edited.put(name, member.edited)
        saved.push((name, member.saved))
      }

      if @rng.below(15) == 0 {
        expect edited.put("c", :null)
        saved.push(("c", :null))
      }

      for index, name in ["a", "b"] {
        if sent.get(name) is not none { continue }
        value = children(original)[index].1
        inner = move.down(:member(name), :member(name))
        @kept.push(KeptValue { value, move: inner, is_placeholder: false })
        saved.insert(min(index, saved.size), (name, value))
      }

      Reply { edited, saved: json.from_members(saved) }
    }
    else => {
      value = if @rng.below(12) == 0 {
        Tree.bool(true)
      } else if @disguises {
        displaced
      } else {
        sent
      }

      Reply { edited: value, saved: value }
    }
  }
}

// Whether the rule hides this value or a part of it, and binds that to something that has changed.
fn KeptValue.is_stale(self, rule: ModelRule, before: Tree, after: Tree) -> Bool {
  routes_in(@value).any(part => {
    leads_to(rule.path, @move.from + part)
      and rule.bound_values(before, @move.from + part) != rule.bound_values(after, @move.to + part)
  })
}

// Returns each receipt that can still be read once all the members of one name have been lost.
fn with_a_field_missing(receipt: Receipt) -> List<Receipt> {
  stored = json.encode(receipt)
  names = Set.of(stored.split_text(`":`).filter_map(part => part.cut_last('"').1))
  names.filter_map(name => json.try_decode<Receipt>(stored.replace("\"{name}\":", `"lost":`)))
}

// Returns whether the edit was one that had to be saved.
fn try_an_edit(edit rng: Rng) -> Bool {
  var original = any_shape(edit rng, 2 + rng.below(3))
  fill(edit original, [1, 2, 100, 100][rng.below(4)], edit rng)
  rules = List.filled_by(1 + rng.below(2), _ => any_rule(original, edit rng))
  redacted = writeback.redact(original, rules.map(rule => rule.real()), revision)
  var viewer = Viewer { rng: random.new(rng.below(1 << 32)), disguises: rng.below(2) == 0 }
  var twin = copy viewer
  reply = viewer.reply(original, redacted.outgoing, original, Move {})

  // The answer mustn't depend on the hidden values, so the model judges the same edit without them.
  var labeled = copy original
  label_hidden(edit labeled, redacted.outgoing, [])
  labeled_reply = twin.reply(labeled, redacted.outgoing, labeled, Move {})
  stale = viewer.kept.filter(kept => rules.any(rule => {
    kept.is_stale(rule, labeled, labeled_reply.saved)
      or kept.is_stale(rule, redacted.outgoing, reply.edited)
  }))

  saved = writeback.restore(redacted.receipt, reply.edited, original, revision) catch refused {
    loses_blank = refused.reason == :locked_field and viewer.lost.has(refused.path)
    expect loses_blank or stale.any(kept => if kept.is_placeholder {
      refused == Refused { reason: :stale_secret, path: pointer(kept.move.to) }
    } else {
      refused.reason == :locked_field
    })

    // No default may let through what the receipt was made to refuse.
    for receipt in with_a_field_missing(redacted.receipt) {
      expect writeback.restore(receipt, reply.edited, original, revision) fails Refused { .. }
    }

    return false
  }

  expect stale.is_empty() and viewer.lost.is_empty()
  expect saved == reply.saved
  true
}

test "an edit is refused just when it keeps a value whose own bound fields changed" (seed: u32) {
  var rng = random.new(seed)
  for _ in 0..20 { _ = try_an_edit(edit rng) }
}

test "the drawn edits are often saved, and often refused" {
  var rng = random.new(1), saved_count = 0
  for _ in 0..1000 {
    if try_an_edit(edit rng) { saved_count += 1 }
  }

  expect 250 < saved_count < 750
}
