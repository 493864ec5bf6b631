// A slow, plain model of merging, written from its rules and not its code. It finds every conflict,
// and judges each hidden value's bindings by itself. No two hidden values that it's given may be
// equal.
import json { Tree }
import ../helpers/page { tag }
import ../helpers/routes { Hop, Route, child_at, children, pointer, rebuilt, routes_in, value_at }
import ./model_rules { ModelRule, is_blank, leads_to, past }

// Where a value is in the merged record, my copy and the stored record. `nearest` is the nearest
// place that my copy has.
data Spot { saved: Route = [], nearest: Route = [], stored: Route = [] }

data Versions { sent: Tree?, edited: Tree?, earlier: Tree?, stored: Tree? }

// A value that was taken whole from one side, and where it was there.
data Landing { is_mine: Bool, value: Tree, edited: Tree?, spot: Spot }

pub data Referee {
  rules: List<ModelRule>,
  keys: List<List<Text>>,
  conflicts: List<Text> = [],
  lost_blanks: List<Text> = [],
  landings: List<Landing> = [],
  keyed_count: Int = 0,
  has_checked_bindings: Bool = false,
}

pub fn Referee.omits(self, route: [Hop]) -> Bool {
  @rules.any(rule => rule.is_omitted and leads_to(rule.path, route))
}

pub fn Referee.hides(self, value: Tree, route: [Hop]) -> Bool {
  @omits(route) or value is not :null and @rules.any(rule => leads_to(rule.path, route))
}

fn reaches(path: [Text], route: [Hop]) -> Bool {
  hop = route.first() else return true
  past(path, hop) is some(rest) and reaches(rest, route[1..])
}

fn Referee.seen(self, value: Tree, route: [Hop]) -> Tree {
  if @hides(value, route) { return :text("<set>") }
  rebuilt(value, (hop, child) => {
    if @omits(route + [hop]) { none } else { @seen(child, route + [hop]) }
  })
}

fn untagged(value: Tree) -> Tree {
  rebuilt(value, (hop, child) => if hop == :member(tag) { none } else { untagged(child) })
}

fn sorted(take value: Tree) -> Tree {
  var result = value
  result.sort()
  result
}

fn spelling(value: Tree?) -> Text { value.map(tree => sorted(tree).json()) else "absent" }

fn names(value: Tree?) -> List<Text> {
  if value is some(:object(fields)) { fields.names } else { [] }
}

fn Spot.down(self, saved: Hop, mine: Hop?, stored: Hop?) -> Spot {
  Spot {
    saved: @saved + [saved],
    nearest: if mine is some(hop) { @nearest + [hop] } else { @nearest },
    stored: if stored is some(hop) { @stored + [hop] } else { @stored },
  }
}

fn Referee.refuse(edit self, spot: Spot) -> Tree? {
  @conflicts.push(pointer(spot.nearest))
  none
}

fn Referee.merge_value(edit self, versions: Versions, spot: Spot) -> Tree? {
  Versions { sent, edited, earlier, stored } = versions
  if [sent, edited, stored].all(value => value is some(:object(_))) {
    return @merge_objects(versions, spot)
  }

  route = spot.saved
  was = earlier.map(value => @seen(value, route))
  now = stored.map(value => @seen(value, route))
  mine = edited.map(value => untagged(value))
  have_i_changed = spelling(sent) != spelling(edited)
  if sent is some(:list(_)) and edited is some(:list(_)) {
    if @key_name(route) is some(name)
        and keys_in(was, name) is some(earlier_keys)
        and keys_in(now, name) is some(stored_keys) {
      return @merge_lists(versions, spot, name, earlier_keys, stored_keys)
    }

    if have_i_changed and @rules.any(rule => reaches(rule.path, route + [Hop.item(0)])) {
      return @refuse(spot)
    }
  }

  is_mine = have_i_changed and spelling(was) == spelling(now)
  are_alike = spelling(mine) == spelling(now) and not spelling(now).contains("<set>")
  if have_i_changed and not is_mine and not are_alike { return @refuse(spot) }
  if is_mine
      and sent is some(shown)
      and is_blank(shown)
      and routes_in(try stored).any(part => @omits(route + part)) {
    @lost_blanks.push(pointer(spot.nearest + route.last_items(if edited is none { 1 } else { 0 })))
  }

  value = try if is_mine { mine } else { stored }
  @landings.push(Landing { is_mine, value, edited, spot })
  value
}

fn Referee.merge_objects(edit self, versions: Versions, spot: Spot) -> Tree {
  var all = List<Text>(), saved = json.from_members([])
  for name in names(versions.stored) + names(versions.edited) + names(versions.sent) {
    if name != tag { all.push_unique(name) }
  }

  for name in all {
    hop = Hop.member(name)
    member = Versions {
      sent: child_at(versions.sent, hop),
      edited: child_at(versions.edited, hop),
      earlier: child_at(versions.earlier, hop),
      stored: child_at(versions.stored, hop),
    }

    inside = spot.down(hop, member.edited.map(_ => hop), hop)
    if @merge_value(member, inside) is some(value) { _ = saved.put(name, value) }
  }

  saved
}

fn Referee.key_name(self, list: [Hop]) -> Text? {
  for path in @keys {
    name = try path.last()
    if leads_to(path, list + [Hop.item(0), Hop.member(name)]) { return name }
  }

  none
}

// Gives each untagged item the tag of the only one that was sent in its list with its key, unless
// that list is directly inside another.
pub fn Referee.retagged(self, edited: Tree, sent: Tree?, route: [Hop]) -> Tree {
  was = sent else return edited
  rebuilt(edited, (hop, child) => {
    if hop is :member(_) { return @retagged(child, child_at(was, hop), route + [hop]) }
    :list(sent_items) = was else return child
    var item = copy child
    is_row = route.last() is some(:item(_))
    if not is_row and @key_name(route) is some(name) and item.get(name)?.as_int() is some(key) {
      owners = sent_items.filter(other => other.get(name)?.as_int() == key)
      if item.get(tag) is none and owners is [owner] { _ = item.put(tag, try owner.get(tag)) }
    }

    origins = @marks_on(item, route + [hop]).flat_map(mark => {
      sent_items.filter(other => @marks_on(other, route + [hop]).has(mark))
    })

    @retagged(item, origins.first(), route + [hop])
  })
}

fn Referee.marks_on(self, item: Tree, route: [Hop]) -> List<Tree> {
  if item is :list(items) {
    return items.flat_map(inner => @marks_on(inner, route + [Hop.item(0)]))
  }

  if item is :text(_) and @hides(item, route) { return [item] }
  if item.get(tag) is some(mark) { [mark] } else { [] }
}

// The tests' visible values are numbers or null.
fn keys_in(list: Tree?, name: Str) -> List<Int>? {
  :list(items) = try list else return none
  keys = items.filter_map(item => item.get(name)?.as_int())
  if Set.of(keys).size == items.size { keys } else { none }
}

// An item, by its position in each list.
data Entry { earlier: Int?, mine: Int?, stored: Int? }

fn Entry.is_shared(self) -> Bool { @mine is not none and @stored is not none }

fn Referee.merge_lists(
  edit self,
  versions: Versions,
  spot: Spot,
  key_name: Str,
  earlier_keys: [Int],
  stored_keys: [Int],
) -> Tree? {
  @keyed_count += 1
  sent_tags = children(try versions.sent).map(child => spelling(child_at(child.1, :member(tag))))
  my_items = children(try versions.edited).map(child => child.1)
  my_tags = my_items.map(item => spelling(child_at(item, :member(tag))))
  earlier = List.filled_by(earlier_keys.size, index => Entry {
    earlier: index,
    mine: my_tags.find(sent_tags[index]),
    stored: stored_keys.find(earlier_keys[index]),
  })

  mine = List.filled_by(my_items.size, index => {
    earlier.first_where(entry => entry.mine == index)
      else Entry { earlier: none, mine: index, stored: none }
  })

  theirs = List.filled_by(stored_keys.size, index => {
    earlier.first_where(entry => entry.stored == index)
      else Entry { earlier: none, mine: none, stored: index }
  })

  [old_order, my_order, their_order] = [earlier, mine, theirs].map(
    list => list.filter(entry => entry.is_shared())
  ) else panic("there are three")
  if Set.of([old_order, my_order, their_order]).size == 3 { _ = @refuse(spot) }
  var order = if my_order == old_order { their_order } else { my_order }

  // Each goes straight after its anchor, so the ones that are to come last go in first.
  for list in [mine, theirs] {
    for index, entry in reverse list {
      if entry.earlier is not none { continue }
      anchor = list[..index].last_where(other => other.is_shared())
      order.insert(if anchor is some(item) { (try order.find(item)) + 1 } else { 0 }, entry)
    }
  }

  var saved = List<Tree>()
  for entry in order + earlier.filter(entry => not entry.is_shared()) {
    (was, my_hop, their_hop) = (hop_to(entry.earlier), hop_to(entry.mine), hop_to(entry.stored))
    item = Versions {
      sent: if was is some(hop) { child_at(versions.sent, hop) } else { none },
      edited: if my_hop is some(hop) { child_at(versions.edited, hop) } else { none },
      earlier: if was is some(hop) { child_at(versions.earlier, hop) } else { none },
      stored: if their_hop is some(hop) { child_at(versions.stored, hop) } else { none },
    }

    inside = spot.down(:item(saved.size), my_hop, their_hop)
    if item.edited?.get(key_name)?.as_int() is some(key)
        and stored_keys.has(key)
        and not earlier_keys.has(key) {
      _ = @refuse(inside)
    }

    if @merge_value(item, inside) is some(value) { saved.push(value) }
  }

  Tree.list(saved)
}

fn hop_to(position: Int?) -> Hop? { position.map(index => Hop.item(index)) }

fn Referee.check_bindings(edit self, landing: Landing, before: Tree, saved: Tree) {
  Landing { is_mine, value, edited, spot } = landing
  from = if is_mine { spot.nearest } else { spot.stored }
  for part in routes_in(value) {
    // The viewer knows a part of a hidden value only as that value.
    ways = List.filled_by(part.size + 1, size => copy part[..size])
    hidden = ways.first_where(way => {
      value_at(value, way) is some(found) and @hides(found, spot.saved + way)
    }) else continue

    is_broken = @rules.any(rule => {
      leads_to(rule.path, spot.saved + part)
        and rule.bound_values(before, from + part) != rule.bound_values(saved, spot.saved + part)
    })

    if not is_broken { continue }

    var path = copy spot.nearest
    for index, hop in hidden {
      if value_at(edited, part[..=index]) is none or hop is :item(_) and not is_mine { break }
      path.push(hop)
    }

    @conflicts.push(pointer(path))
  }
}

// Returns the record to save, or none if there are `conflicts`.
pub fn Referee.merge(edit self, sent: Tree, edited: Tree, earlier: Tree, stored: Tree) -> Tree? {
  saved = try @merge_value(Versions { sent, edited, earlier, stored }, Spot {})
  if not @conflicts.is_empty() { return none }
  @has_checked_bindings = true
  for landing in copy @landings {
    before = if landing.is_mine { untagged(edited) } else { copy stored }
    @check_bindings(landing, sorted(before), sorted(saved))
  }

  if @conflicts.is_empty() { saved } else { none }
}
