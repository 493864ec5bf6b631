// Works out which items a merged list has, and in what order. Each side's list is given as its
// items' origins: where each stood in the earlier list, or none if it's new.
import ../definitions/merged_records { belongs, is_lineup }

// Where an item is in the viewer's list, and in the stored one.
pub data Slot { mine: Int?, stored: Int? }

// Returns none if both sides have reordered the items that both kept, and differently.
pub fn line_up(mine: [Int?], stored: [Int?]) -> List<Slot>? {
  claim if result is some(slots) { is_lineup(slots, mine, stored) }

  my_positions = positions_by_origin(mine)
  stored_positions = positions_by_origin(stored)
  my_order = kept_by_both(mine, stored_positions)
  stored_order = kept_by_both(stored, my_positions)
  if not my_order.is_sorted() and not stored_order.is_sorted() and my_order != stored_order {
    return none
  }

  order = if my_order.is_sorted() { stored_order } else { my_order }
  ranks = positions_by_origin(order.map(origin => some(origin)))
  my_ranks = ranks_of(mine, ranks)
  stored_ranks = ranks_of(stored, ranks)

  // The sort is stable, so among items of one rank, theirs stay in front of the viewer's.
  var slots = slots_of(mine, stored, my_positions)
  slots.sort_by_int(slot => {
    if slot.stored is some(position) {
      stored_ranks[position]
    } else {
      my_ranks[slot.mine else panic("a slot has a side")]
    }
  })

  slots
}

// Returns the stored items that the viewer didn't delete, and then the viewer's new ones.
fn slots_of(mine: [Int?], stored: [Int?], my_positions: Map<Int, Int>) -> List<Slot> {
  proved require every origin: Int {
    every position: Int {
      (my_positions.get(origin) == position)
        == (0 <= position < mine.size and mine[position] == origin)
    }
  }

  claim is_lineup(result, mine, stored)

  var slots = List<Slot>()
  for position, origin in stored {
    invariant every slot: Slot {
      is_done = slot.stored is some(done) and done < position
      slots.count_of(slot) == if is_done and belongs(slot, mine, stored) { 1 } else { 0 }
    }

    own = if origin is some(earlier) { some(my_positions.get(earlier) else continue) } else { none }
    slots.push(Slot { mine: own, stored: position })
  }

  for position, origin in mine {
    invariant every slot: Slot {
      is_done = slot.stored is not none or slot.mine is some(done) and done < position
      slots.count_of(slot) == if is_done and belongs(slot, mine, stored) { 1 } else { 0 }
    }

    if origin is none { slots.push(Slot { mine: position, stored: none }) }
  }

  slots
}

fn positions_by_origin(origins: [Int?]) -> Map<Int, Int> {
  claim every origin, position in result { origins.get(position) is some(own) and own == origin }
  claim every position, origin in origins {
    if origin is some(earlier) { result.get(earlier) == position }
  }

  var positions = Map<Int, Int>()
  for position, origin in origins {
    earlier = origin else continue

    // The proof that each item is saved once needs this. Restoring has refused a second copy of one
    // of the viewer's items, and no two stored ones have the same key.
    if positions.put(earlier, position) is not none { panic("no two items have one origin") }
  }

  positions
}

fn kept_by_both(origins: [Int?], other_side: Map<Int, Int>) -> List<Int> {
  origins.filter_map(origin => origin).filter(origin => other_side.has(origin))
}

// `ranks` has the items that both sides kept. Any other takes the rank of the nearest of those
// before it, or else goes in front of them all.
fn ranks_of(origins: [Int?], ranks: Map<Int, Int>) -> List<Int> {
  var found = List<Int>(), rank = -1
  for origin in origins {
    if origin is some(earlier) and ranks.get(earlier) is some(own) { rank = own }
    found.push(rank)
  }

  found
}
