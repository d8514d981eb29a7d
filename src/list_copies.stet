// The commands that the controller sends when some stations can't reach theirs in a shared order.
//
// That order comes first, and then a whole copy of each such station's list. Stations with the same
// list read the same copy, wherever they are in the chain.
import ./plant { CommandId, Plant }
import ./proofs/slots { still_selects, window_onto_run }
import ./rules { all_exist, command_bytes, has_no_repeats, selects }
import ./window { Window }

pub type ListCopies {
  pub readonly ids: List<CommandId>,  // The shared order, and then the copies.
  pub readonly size: Int,
  windows: Map<List<CommandId>, Window> = Map(),
}

// The lists that have a copy.
pub spec fn ListCopies.lists(self) -> [[CommandId]] {
  claim has_no_repeats(result)

  @windows.keys()
}

// Whether the size is right, and each list's window is onto a copy of that list.
pub spec fn ListCopies.is_sound(self, plant: Plant) -> Bool {
  all_exist(@ids, plant.commands.size)
    and @size == command_bytes(plant, @ids).size
    and every list, window in @windows { selects(plant, @ids, [window], list) }
}

pub fn ListCopies.after(take order: List<CommandId>, size: Int) -> ListCopies {
  ListCopies { ids: order, size }
}

// Returns the window onto this list's copy, and adds one if it has none. Returns none if the
// commands would then take `limit` bytes or more.
pub fn ListCopies.window_for(edit self, plant: Plant, list: [CommandId], limit: Int) -> Window? {
  proved require @is_sound(plant), @size < limit
  proved require all_exist(list, plant.commands.size),
    command_bytes(plant, list).size <= Int.max_value()
  claim @is_sound(plant) and (old @ids).is_prefix_of(@ids)

  spec is_new = not (old self).lists().has(list)
  spec size = old @size + if is_new { command_bytes(plant, list).size } else { 0 }
  claim (result is none) == (size >= limit)
  claim if result is some(window) {
    selects(plant, @ids, [window], list)
      and @size == size
      and (if is_new { window.end() == @size } else { window.end() <= @size })
      and @lists() == if is_new { (old self).lists() + [list] } else { (old self).lists() }
  }

  if @windows.get(list) is some(window) { return window }

  window = Window { offset: @size, size: plant.command_size(list) }
  if window.size >= limit - @size { return none }
  spec earlier = @ids
  @ids.extend(list)
  prove every other, onto in @windows { selects(plant, @ids, [onto], other) } by {
    still_selects(plant, earlier, @ids, [onto], other)
  }

  proof window_onto_run(plant, @ids, earlier.size, @ids.size, window)
  @size = window.end()
  @windows[list] = window
  window
}
