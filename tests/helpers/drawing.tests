// Draws records of any shape, and rules that fit them.
import json { Tree }
import random { Rng }
import ../models/model_rules { ModelRule }
import ./routes { Hop, routes_in }

// A list's items all have one shape, so that they can exchange their fields.
pub fn any_shape(edit rng: Rng, depth: Int) -> Tree {
  if depth == 0 { return :null }
  if rng.below(5) < 2 {
    return :list(List.filled(2 + rng.below(2), any_shape(edit rng, depth - 1)))
  }

  first = any_shape(edit rng, depth - 1)
  second = if rng.below(2) == 0 { first } else { any_shape(edit rng, rng.below(depth)) }
  json.from_members([("a", first), ("b", second)])
}

pub fn fill(edit value: Tree, limit: Int, edit rng: Rng) {
  match edit value {
    :list(items) => for edit item in items { fill(edit item, limit, edit rng) }
    :object(fields) => fields.edit_each((_, edit member) => fill(edit member, limit, edit rng))
    else => value = json.from_int(rng.below(limit))
  }
}

// A member is spelled by its name or *, and an item by * or nothing.
pub fn spell(route: [Hop], edit rng: Rng) -> List<Text> {
  var steps = List<Text>()
  for hop in route {
    match hop {
      :member(name) => steps.push(if rng.below(4) == 0 { "*" } else { name })
      :item(_) => if rng.below(2) == 0 { steps.push("*") }
    }
  }

  if steps.is_empty() { ["*"] } else { steps }
}

pub fn any_rule_for(record: Tree, edit rng: Rng) -> ModelRule {
  routes = routes_in(record)
  path = spell(routes[rng.below(routes.size)], edit rng)
  field = spell(routes[rng.below(routes.size)], edit rng)
  ends_with_name = path[path.size - 1] != "*"
  is_beside = rng.below(if ends_with_name { 5 } else { 2 }) == 0
  ModelRule {
    is_omitted: ends_with_name and rng.below(3) == 0,
    path,
    field: if is_beside { field.last_items(1 + rng.below(2)) } else { field },
    is_beside,
  }
}
