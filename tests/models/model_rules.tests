// A slow, plain model of what a rule hides, and of the values that it binds a hidden one to.
import json { Tree }
import writeback { Rule }
import ../helpers/routes { Hop, children }

pub data ModelRule { is_omitted: Bool, path: List<Text>, field: List<Text>, is_beside: Bool }

pub fn ModelRule.real(self) -> Rule {
  path = "/" + @path.join("/")
  field = (if @is_beside { "" } else { "/" }) + @field.join("/")
  if @is_omitted { Rule.omit(path, [field]) } else { Rule.secret(path, [field]) }
}

// Returns what's left of a path after one hop, or none if it doesn't lead that way.
pub fn past(path: [Text], hop: Hop) -> [Text]? {
  step = try path.first()
  if step == "*" or hop == :member(step) { return path[1..] }
  if hop is :item(_) { path } else { none }
}

pub fn leads_to(path: [Text], route: [Hop]) -> Bool {
  hop = route.first() else return path.is_empty()
  past(path, hop) is some(rest) and leads_to(rest, route[1..])
}

// Writes out all that `field` means to the hidden value at `own`, which is empty once the way has
// left that value. `path` is what's left of the rule's, for as long as the two are spelled alike.
fn view(value: Tree, field: [Text], own: [Hop], path: [Text]) -> Text {
  if field.is_empty() { return value.json() }
  is_alike = path.first() == field.first()
  means_own_only = is_alike or own.first() is some(:item(_))
  var parts = List<Text>()
  for (hop, child) in children(value) {
    rest = past(field, hop) else continue
    is_own = own.first() == hop
    if means_own_only and not is_own { continue }
    rest_of_path = if is_alike { past(path, hop) else [] } else { [] }
    part = if is_own {
      view(child, rest, own[1..], rest_of_path)
    } else {
      view(child, rest, [], [])
    }

    match hop {
      :member(name) => if part != "" { parts.push("{name}:{part}") }
      :item(_) => parts.push(part)
    }
  }

  if parts.all(part => part == "") { "" } else { "({parts.join(",")})" }
}

pub fn ModelRule.bound_values(self, record: Tree, own: [Hop]) -> Text {
  if not @is_beside { return view(record, @field, own, @path) }

  // From the rule's last name on, each step of its path is one hop.
  tail = @path[(@path.find_last_where(step => step != "*") else 0)..]
  to_named = spell_exactly(own[..own.size - tail.size])
  beside_name = view(record, to_named + @field, own, to_named + tail)
  if own.last() is some(:item(_)) { return beside_name }
  beside_field = view(record, spell_exactly(own[..own.size - 1]) + @field, own, [])
  "{beside_name} and {beside_field}"
}

fn spell_exactly(route: [Hop]) -> List<Text> {
  route.map(hop => if hop is :member(name) { name } else { "*" })
}

pub fn is_blank(shown: Tree) -> Bool {
  shown is :object(fields) and fields.values.all(member => is_blank(member))
}
