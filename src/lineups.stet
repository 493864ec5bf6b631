// Works out which items a merged list has, and in what order. Each side's list is given as its
// items' origins: where each stood in the earlier list, or none if it's new.

// Where an item is in the viewer's list, and in the stored one.
pub data Slot { mine: Int?, stored: Int? }

// Returns none if both sides have reordered the items that both kept, and differently.
pub fn line_up(mine: [Int?], stored: [Int?]) -> List<Slot>? {
  my_positions = positions_by_origin(mine)
  stored_positions = positions_by_origin(stored)
  my_order = kept_by_both(mine, stored_positions)
  stored_order = kept_by_both(stored, my_positions)
  if not my_order.is_sorted() and not stored_order.is_sorted() and my_order != stored_order {
    return none
  }

  order = if my_order.is_sorted() { stored_order } else { my_order }
  ranks = positions_by_origin(order.map(origin => some(origin)))
  my_ranks = ranks_of(mine, ranks)
  stored_ranks = ranks_of(stored, ranks)

  // The sort is stable, so among items of one rank, theirs stay in front of the viewer's.
  var slots = slots_of(mine, stored, my_positions)
  slots.sort_by_int(slot => {
    if slot.stored is some(position) {
      stored_ranks[position]
    } else {
      my_ranks[slot.mine else panic("a slot has a side")]
    }
  })

  slots
}

// Returns the stored items that the viewer didn't delete, and then the viewer's new ones.
fn slots_of(mine: [Int?], stored: [Int?], my_positions: Map<Int, Int>) -> List<Slot> {
  var slots = List<Slot>()
  for position, origin in stored {
    own = if origin is some(earlier) { some(my_positions.get(earlier) else continue) } else { none }
    slots.push(Slot { mine: own, stored: position })
  }

  for position, origin in mine {
    if origin is none { slots.push(Slot { mine: position, stored: none }) }
  }

  slots
}

pub fn positions_by_origin(origins: [Int?]) -> Map<Int, Int> {
  var positions = Map<Int, Int>()
  for position, origin in origins {
    if origin is some(earlier) { positions[earlier] = position }
  }

  positions
}

fn kept_by_both(origins: [Int?], other_side: Map<Int, Int>) -> List<Int> {
  origins.filter_map(origin => origin).filter(origin => other_side.has(origin))
}

// `ranks` has the items that both sides kept. Any other takes the rank of the nearest of those
// before it, or else goes in front of them all.
fn ranks_of(origins: [Int?], ranks: Map<Int, Int>) -> List<Int> {
  var found = List<Int>(), rank = -1
  for origin in origins {
    if origin is some(earlier) and ranks.get(earlier) is some(own) { rank = own }
    found.push(rank)
  }

  found
}
