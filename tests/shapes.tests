// Tries records and rules of any shape. With only two names, the rules often match and overlap.
import clock { FakeRandom }
import json { Tree }
import random { Rng }
import writeback { Receipt, Redacted, Rule }
import ./helpers/answers { answer_of, have_one_verdict }
import ./helpers/page { revision }

const names: List<Text> = ["a", "b"]

fn any_tree(edit rng: Rng, depth: Int) -> Tree {
  if depth == 0 or rng.below(6) == 0 {
    return [Tree.null, json.from_int(rng.below(100)), Tree.text("text")][rng.below(3)]
  }

  if rng.below(3) == 0 {
    return :list(List.filled_by(rng.below(4), _ => any_tree(edit rng, depth - 1)))
  }

  var object = json.from_members([])
  for _ in 0..3 {
    expect object.put(names[rng.below(2)], any_tree(edit rng, depth - 1))
  }

  object
}

fn any_path(edit rng: Rng) -> Text {
  List.filled_by(1 + rng.below(3), _ => "/{["a", "b", "*"][rng.below(3)]}").join("")
}

fn any_rule(edit rng: Rng) -> Rule {
  path = any_path(edit rng)
  field = any_path(edit rng)
  if path.ends_with("*") or rng.below(2) == 0 {
    Rule.secret(path, [field])
  } else {
    Rule.omit(path, [field])
  }
}

fn parts_of(value: Tree) -> List<Tree> {
  var parts: List<Tree> = [value]
  if value is :list(items) { parts.append(items.flat_map(item => parts_of(item))) }
  if value is :object(fields) {
    parts.append(fields.values.flat_map(member => parts_of(member)))
  }

  parts
}

// Shuffles lists, and pastes some of `parts` over the values.
fn scramble(edit value: Tree, parts: [Tree], edit rng: Rng) {
  if rng.below(12) == 0 {
    value = parts[rng.below(parts.size)]
    return
  }

  match edit value {
    :null | :bool(_) | :number(_) | :text(_) => {}
    :list(items) => {
      rng.shuffle(edit items)
      for edit item in items { scramble(edit item, parts, edit rng) }
    }
    :object(fields) => fields.edit_each((_, edit member) => scramble(edit member, parts, edit rng))
  }
}

test "an unedited copy restores the original under any rules" (seed: u32) {
  var rng = random.new(seed)
  for _ in 0..20 {
    original = any_tree(edit rng, 4)
    redacted = writeback.redact(original, List.filled_by(3, _ => any_rule(edit rng)), revision)
    expect writeback.restore(redacted.receipt, redacted.outgoing, original, revision) == original
  }
}

test "no mark is saved, however the copy is scrambled" {
  var rng = random.new(1), saved_count = 0
  for _ in 0..2000 {
    original = any_tree(edit rng, 4)
    var redacted = writeback.redact(original, List.filled_by(2, _ => any_rule(edit rng)), revision)
    scramble(edit redacted.outgoing, parts_of(redacted.outgoing), edit rng)
    saved = writeback.restore(redacted.receipt, redacted.outgoing, original, revision) catch _ {
      continue
    }

    expect not saved.json().contains("redacted") and not saved.json().contains("_item_tag")
    saved_count += 1
  }

  // Both outcomes have to be common for this to show anything.
  expect 400 < saved_count < 1600
}

// Gives each hidden value another, which looks like a placeholder and is one of `choice_count`.
fn change_hidden(edit value: Tree, shown: read Tree?, choice_count: Int, edit rng: Rng) {
  match edit value {
    :null => {}
    :bool(_) | :number(_) | :text(_) => if shown != value {
      value = :text("__redacted_{rng.below(choice_count)}")
    }
    :list(items) => for index, edit item in items {
      shown_item = if shown is some(:list(list)) { list.get(index) } else { none }
      change_hidden(edit item, shown_item, choice_count, edit rng)
    }
    :object(fields) => fields.edit_each((name, edit member) => {
      change_hidden(edit member, shown?.get(name), choice_count, edit rng)
    })
  }
}

fn redact_with_fixed_seed(record: Tree, rules: [Rule]) -> Redacted {
  with Random = FakeRandom.new() { writeback.redact(record, rules, revision) }
}

test "a viewer who types the hidden values gets the same answer as one who guesses wrong" {
  var rng = random.new(2), reasons = Set<Text>()
  for _ in 0..4000 {
    rules = List.filled_by(3, _ => any_rule(edit rng))
    var guessed = any_tree(edit rng, 4), other = copy guessed
    var edited = redact_with_fixed_seed(guessed, rules).outgoing
    change_hidden(edit guessed, edited, 2, edit rng)
    change_hidden(edit other, edited, 1 << 32, edit rng)
    first = redact_with_fixed_seed(guessed, rules)
    second = redact_with_fixed_seed(other, rules)
    expect first.outgoing == edited and second.outgoing == edited

    scramble(edit edited, parts_of(edited) + parts_of(guessed), edit rng)
    answer = answer_of(() => writeback.restore(first.receipt, edited, guessed, revision).json())
    twin = answer_of(() => writeback.restore(second.receipt, edited, other, revision).json())
    expect have_one_verdict(answer, twin)
    reasons.add(if answer is :refused(refusal) { refusal.reason.name } else { "saved" })
  }

  expect reasons.keys().sorted() == [
    "duplicate_item", "forbidden_field", "foreign_item", "locked_field", "misplaced_placeholder",
    "saved", "stale_secret", "untagged_item",
  ]
}

fn marks_in(outgoing: Tree) -> List<Text> {
  parts_of(outgoing).map(part => part.json()).filter(text => text.starts_with(`"__redacted_`))
}

test "no mark is used twice, in one copy or in two" (seed: u32) {
  var rng = random.new(seed)
  for _ in 0..20 {
    original = any_tree(edit rng, 4)
    rules = List.filled_by(3, _ => any_rule(edit rng))
    marks = marks_in(writeback.redact(original, rules, revision).outgoing)
      + marks_in(writeback.redact(original, rules, revision).outgoing)
    expect Set.of(marks).size == marks.size
  }
}

test "a receipt and a copy still work after they've been stored, and the record reordered" (
  seed: u32,
) {
  var rng = random.new(seed)
  for _ in 0..20 {
    var original = any_tree(edit rng, 4)
    redacted =
      writeback.redact(original, [any_rule(edit rng), Rule.secret("/a/b", ["*/a"])], revision)
    receipt = json.decode<Receipt>(json.encode(redacted.receipt))
    expect receipt == redacted.receipt

    original.sort()
    var saved =
      writeback.restore(receipt, json.parse(redacted.outgoing.json()).tree(), original, revision)
    saved.sort()
    expect saved == original
  }
}
