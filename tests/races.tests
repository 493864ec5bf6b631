// Has two people change a record of any shape at the same time, and compares the merge with a
// model.
import json { Tree }
import random { Rng }
import writeback { Receipt, Redacted, Refused, Rule }
import ./helpers/answers { Answer, answer_of, have_one_verdict, refused }
import ./helpers/drawing { any_rule_for, spell }
import ./helpers/page { revision, tag }
import ./helpers/routes { Hop, children, pointer, rebuilt, routes_in, value_at }
import ./models/model_rules { ModelRule, is_blank }
import ./models/referee { Referee }

// Values are few, so that changes and guesses often coincide. Only an item's `serial` is its own.
data Author { rng: Rng, serial: Int, is_viewer: Bool = false }

fn Author.value(edit self, depth: Int) -> Tree {
  match if depth == 0 { 0 } else { @rng.below(6) } {
    0 => if @rng.below(3) == 0 { :null } else { json.from_int(@rng.below(2)) }
    1..=3 => @object(depth)
    else => :list(List.filled_by(@rng.below(4), id => @item(id, depth)))
  }
}

fn Author.object(edit self, depth: Int) -> Tree {
  json.from_members([("a", @value(depth - 1)), ("b", @value(@rng.below(depth)))])
}

fn Author.item(edit self, id: Int, depth: Int) -> Tree {
  if @rng.below(20) == 0 { return @value(depth - 1) }
  var item = @object(depth)
  @serial += 1
  _ = item.put("id", json.from_int(id))
  _ = item.put("serial", json.from_int(@serial))
  if @is_viewer { _ = item.put(tag, :text("new")) }
  item
}

// Makes about one change for every `rarity` values.
fn Author.change(edit self, edit value: Tree, rarity: Int) {
  match edit value {
    :list(items) => {
      for edit item in items { @change(edit item, rarity) }
      if @rng.below(rarity) < 3 { @rng.shuffle(edit items) }
      if @rng.below(rarity) < 2 { _ = items.pop() }
      while @rng.below(rarity) < 2 {
        items.insert(@rng.below(items.size + 1), @item(2 + @rng.below(4), 1))
      }
    }
    :object(fields) => fields.edit_each((name, edit member) => {
      if name != tag and name != "serial" { @change(edit member, rarity) }
    })
    else => if @rng.below(rarity) == 0 { value = @value(0) }
  }

  match @rng.below(rarity * 5) {
    0 => _ = value.remove(["a", "b"][@rng.below(2)])
    1 => _ = value.put("c", @value(@rng.below(2)))
    2 => value = @value(1)
    else => {}
  }
}

// Gives each hidden value another that's unlike all others, and has the same fields.
fn labeled(value: Tree, route: [Hop], is_inside: Bool, owner: Str, referee: Referee) -> Tree {
  if value is :text(_) { return value }  // It's a placeholder or a tag.
  is_hidden = is_inside or referee.hides(value, route)
  if is_hidden and children(value).is_empty() { return :text(owner + pointer(route)) }
  rebuilt(value, (hop, child) => labeled(child, route + [hop], is_hidden, owner, referee))
}

fn unset(value: Tree, route: [Hop], referee: Referee) -> Tree {
  if referee.hides(value, route) { return :null }
  rebuilt(value, (hop, child) => {
    if referee.omits(route + [hop]) { none } else { unset(child, route + [hop], referee) }
  })
}

fn retyped(value: Tree) -> Tree {
  if value is :text(_) { return json.from_int(1) }
  rebuilt(value, (hop, child) => if hop == :member(tag) { child } else { retyped(child) })
}

// Drops about one tag in every `rarity`.
fn thinned(value: Tree, rarity: Int, edit rng: Rng) -> Tree {
  rebuilt(value, (hop, child) => {
    if hop == :member(tag) and rng.below(rarity) == 0 { return none }
    thinned(child, rarity, edit rng)
  })
}

fn without_blanks(value: Tree) -> Tree {
  rebuilt(value, (hop, child) => {
    if hop is :member(_) and is_blank(child) { none } else { without_blanks(child) }
  })
}

// Other drawn rules hardly ever omit every field of an object. No record has the bound field.
fn omissions_of_an_object(record: Tree, edit rng: Rng) -> List<ModelRule> {
  objects = routes_in(record).filter(route => {
    route.last() is some(:member(_)) and value_at(record, route) is some(:object(_))
  })

  path = spell(rng.choice(objects) else return [], edit rng)
  ["a", "b"].map(name => ModelRule {
    is_omitted: true,
    path: path + [name],
    field: ["z"],
    is_beside: false,
  })
}

fn any_referee(record: Tree, edit rng: Rng) -> Referee {
  // A short path hides so much that little is left to merge.
  drawn = List.filled_by(rng.below(8), _ => any_rule_for(record, edit rng))
  rules = drawn.filter(rule => rule.path.size > 1 or rng.below(4) == 0)
  var keys = List<List<Text>>()
  for route in routes_in(record) {
    if route.last() == Hop.item(0) and rng.below(8) > 0 {
      keys.push(spell(route, edit rng) + [if rng.below(10) == 0 { "a" } else { "id" }])
    }
  }

  Referee { rules, keys }
}

fn merge(receipt: Receipt, edited: Tree, earlier: Tree, stored: Tree) -> Answer {
  answer_of(() => writeback.merge(receipt, edited, earlier, revision, stored, "s@2").json())
}

fn restore(receipt: Receipt, edited: Tree, earlier: Tree) -> Answer {
  answer_of(() => writeback.restore(receipt, edited, earlier, revision).json())
}

type Outcome = not_restorable | conflict | broken_binding | lost_blank | saved | saved_with_keys

fn race(edit rng: Rng, drops_tags: Bool, drops_blanks: Bool = false) -> Outcome {
  var they = Author { rng: random.new(rng.below(1 << 32)), serial: 0 }
  var me = Author { rng: random.new(rng.below(1 << 32)), serial: 1000, is_viewer: true }
  var stored = they.value(3)
  while children(stored).is_empty() { stored = they.value(3) }
  var referee = any_referee(stored, edit rng)
  if drops_blanks {
    referee.rules.append(omissions_of_an_object(stored, edit rng))
  }

  rules = referee.rules.map(rule => rule.real())
    + referee.keys.map(path => Rule.key("/" + path.join("/")))

  // Bindings matter most for hidden values that were set later, and for those that are typed.
  earlier = if rng.below(3) == 0 { unset(stored, [], referee) } else { copy stored }
  Redacted { outgoing, receipt, .. } = writeback.redact(earlier, rules, revision)
  var edited = if rng.below(3) == 0 { retyped(outgoing) } else { copy outgoing }
  me.change(edit edited, 4 + rng.below(20))
  if drops_tags { edited = thinned(edited, 1 + rng.below(3), edit rng) }
  if drops_blanks { edited = without_blanks(edited) }
  they.change(edit stored, 4 + rng.below(30))
  expect merge(receipt, outgoing, earlier, stored) == :saved(stored.json())

  // A refusal is the same whether or not any hidden values are equal.
  labeled_edit = labeled(edited, [], false, "mine", referee)
  labeled_stored = labeled(stored, [], false, "stored", referee)
  answer = merge(receipt, labeled_edit, earlier, labeled_stored)
  twin = merge(receipt, edited, earlier, stored)
  expect have_one_verdict(twin, answer)

  // Where a key stands in for a tag, the answer is the one for that tag.
  tagged = referee.retagged(labeled_edit, outgoing, [])
  restored = restore(receipt, labeled_edit, earlier)
  expect restored == restore(receipt, tagged, earlier)
  expect answer == merge(receipt, tagged, earlier, labeled_stored)

  if restored is :refused(_) {
    expect answer == restored
    return :not_restorable
  }

  saved = referee.merge(outgoing, tagged, earlier, labeled_stored) else {
    expect referee.conflicts.any(path => answer == :refused(refused(:conflict, path)))
    return if referee.has_checked_bindings { :broken_binding } else { :conflict }
  }

  if not referee.lost_blanks.is_empty() {
    expect answer is :refused(Refused { reason: :locked_field, path })
      and referee.lost_blanks.has(path)
    return :lost_blank
  }

  expect answer == :saved(saved.json()) and not saved.json().contains("redacted")
  if referee.keyed_count > 0 { :saved_with_keys } else { :saved }
}

test "a merge gives the model's answer, whatever the hidden values are" (seed: u32) {
  var rng = random.new(seed)
  for _ in 0..20 { _ = race(edit rng, drops_tags: false) }
}

test "a merge gives the model's answer if the page drops some or all of the tags" (seed: u32) {
  var rng = random.new(seed)
  for _ in 0..20 { _ = race(edit rng, drops_tags: true) }
}

test "the drawn merges are often saved, and often refused on each ground but a blank object" {
  var rng = random.new(1)
  drops_tags = each(false, true)
  outcomes = List.filled_by(1500, _ => race(edit rng, drops_tags))
  expect Outcome.all.all(
    outcome => outcome == :lost_blank or outcomes.count(other => other == outcome) >= 20
  )
}

test "a merge gives the model's answer if the page drops blank objects, and often refuses that" {
  var rng = random.new(1)
  drops_tags = each(false, true)
  outcomes = List.filled_by(600, _ => race(edit rng, drops_tags, drops_blanks: true))
  expect outcomes.count(outcome => outcome == :lost_blank) >= 20
}
