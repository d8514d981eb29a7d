// The commands that the controller sends when some stations can't reach theirs in a shared order.
//
// That order comes first, and then a whole copy of each such station's list. Stations with the same
// list read the same copy, wherever they are in the chain.
import ./command_stack { CommandStack }
import ./plant { CommandId, Plant }
import ./rules { all_exist, command_bytes }
import ./window { Window }

pub type ListCopies {
  pub readonly ids: List<CommandId>,  // The shared order, and then the copies.
  pub readonly size: Int,
  windows: Map<List<CommandId>, Window> = Map(),
}

pub fn ListCopies.after(shared: CommandStack) -> ListCopies {
  ListCopies { ids: shared.ids, size: shared.size() }
}

// Returns the window onto this list's copy, and adds one if it has none. Returns none if the
// commands would then take `limit` bytes or more.
pub fn ListCopies.window_for(edit self, plant: Plant, list: [CommandId], limit: Int) -> Window? {
  if @windows.get(list) is some(window) { return window }

  window = Window { offset: @size, size: plant.command_size(list) }
  if window.size >= limit - @size { return none }
  @ids.extend(list)
  @size = window.end()
  @windows[list] = window
  window
}
