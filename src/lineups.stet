// Works out which items a merged list has, and in what order. Each side's list is given as its
// items' origins: where each stood in the earlier list, or none if it's new.

// Where an item is in the viewer's list, and in the stored one.
pub data Slot { mine: Int?, stored: Int? }

// Returns none if both sides have reordered the items that both kept, and differently.
pub fn line_up(mine: [Int?], stored: [Int?]) -> List<Slot>? {
  my_positions = positions_by_origin(mine)
  stored_positions = positions_by_origin(stored)
  my_order = kept_by_both(mine, stored_positions)
  stored_order = kept_by_both(stored, my_positions)
  if not my_order.is_sorted() and not stored_order.is_sorted() and my_order != stored_order {
    return none
  }

  my_additions = additions_after(mine, stored_positions)
  stored_additions = additions_after(stored, my_positions)
  var slots = added_slots(none, my_additions, stored_additions)
  order = if my_order.is_sorted() { stored_order } else { my_order }
  for origin in order {
    slots.push(Slot { mine: my_positions.get(origin), stored: stored_positions.get(origin) })
    slots.append(added_slots(origin, my_additions, stored_additions))
  }

  slots
}

pub fn positions_by_origin(origins: [Int?]) -> Map<Int, Int> {
  var positions = Map<Int, Int>()
  for position, origin in origins {
    if origin is some(earlier) { positions[earlier] = position }
  }

  positions
}

fn kept_by_both(origins: [Int?], other_side: Map<Int, Int>) -> List<Int> {
  origins.filter_map(origin => origin).filter(origin => other_side.has(origin))
}

// The positions of one side's new items, by the origin of the nearest item before them that both
// sides kept. Those that have no such item are under none.
type Additions = Map<Int?, List<Int>>

fn additions_after(origins: [Int?], other_side: Map<Int, Int>) -> Additions {
  var additions = Map<Int?, List<Int>>(), anchor: Int? = none
  for position, origin in origins {
    match origin {
      none => additions.get_or_insert(anchor, []).push(position)
      some(earlier) => if other_side.has(earlier) { anchor = earlier }
    }
  }

  additions
}

fn added_slots(anchor: Int?, mine: Additions, stored: Additions) -> List<Slot> {
  var slots = List<Slot>()
  if stored.get(anchor) is some(positions) {
    slots.append(positions.map(position => Slot { mine: none, stored: position }))
  }

  if mine.get(anchor) is some(positions) {
    slots.append(positions.map(position => Slot { mine: position, stored: none }))
  }

  slots
}
