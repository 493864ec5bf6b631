// The way to a value in a record, and helpers that go through a record's values.
import json { Tree }

pub type Hop = member(Text) | item(Int)

pub type Route = List<Hop>

pub fn pointer(route: [Hop]) -> Text {
  route
    .map(hop => match hop {
      :member(name) => "/{name}"
      :item(index) => "/{index}"
    })
    .join("")
}

pub fn children(value: Tree) -> List<(Hop, Tree)> {
  match value {
    :list(items) => List.filled_by(items.size, index => (Hop.item(index), items[index]))
    :object(fields) => List.filled_by(fields.names.size, index => {
      (Hop.member(fields.names[index]), fields.values[index])
    })
    else => []
  }
}

pub fn routes_in(value: Tree) -> List<Route> {
  var routes: List<Route> = [[]]
  for (hop, child) in children(value) {
    for route in routes_in(child) { routes.push([hop] + route) }
  }

  routes
}

pub fn child_at(value: Tree?, hop: Hop) -> Tree? {
  (try children(try value).first_where(child => child.0 == hop)).1
}

pub fn value_at(value: Tree?, route: [Hop]) -> Tree? {
  if route.first() is some(hop) { value_at(child_at(value, hop), route[1..]) } else { value }
}

// Returns `value` with each of its items or members changed, or left out where `change` gives none.
pub fn rebuilt(value: Tree, change: fn(Hop, Tree) -> Tree?) -> Tree {
  var result = match value {
    :list(_) => Tree.list([])
    :object(_) => json.from_members([])
    else => return value
  }

  for (hop, child) in children(value) {
    changed = change(hop, child) else continue
    _ = if hop is :member(name) { result.put(name, changed) } else { result.push(changed) }
  }

  result
}
