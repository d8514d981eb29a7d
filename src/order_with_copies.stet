// The commands that the controller sends when the stations read them from one shared order.
//
// That order comes first, and then a whole copy of each list that a station's windows can't reach
// there. Stations with the same list read the same copy, wherever they are in the chain.
part proofs/order_with_copies

import ./plant { CommandId, Plant, Station }
import ./proofs/bounds { one_more_copy, some_lists }
import ./proofs/slots { still_selects, window_onto_run }
import ./rules {
  all_exist, command_bytes, fewest_windows, has_no_repeats, listed_readings, lists_out_of_reach,
  selects, size_of_lists, size_with_copies, slot_start, starts_window, windows_needed,
}
import ./window { Window }

pub type OrderWithCopies {
  pub readonly ids: List<CommandId>,  // The shared order, and then the copies.
  pub readonly size: Int,
  pub readonly order: ProofOnly<List<CommandId>>,
  places: List<Window?>,  // For each of the plant's commands, its bytes in the shared order.
  copies: Map<List<CommandId>, Window> = Map(),
}

// Whether the size and the places are right, and each list's window is onto a copy of that list.
pub spec fn OrderWithCopies.is_sound(self, plant: Plant) -> Bool {
  all_exist(@ids, plant.commands.size)
    and @order.is_prefix_of(@ids)
    and @size == command_bytes(plant, @ids).size
    and are_places(@places, plant, @order, @order.size)
    and every list, window in @copies { selects(plant, @ids, [window], list) }
}

// Whether a list has only been copied if it's out of some station's reach.
pub spec fn OrderWithCopies.is_frugal(self, plant: Plant) -> Bool {
  claim if result {
    @size + listed_readings(plant.stations) <= size_with_copies(plant, @order)
  } by {
    some_lists(plant, @copies.keys(), lists_out_of_reach(plant, @order))
  }

  @size == command_bytes(plant, @order).size + size_of_lists(plant, @copies.keys())
    and every list in @copies.keys() { lists_out_of_reach(plant, @order).has(list) }
}

// Returns none if the order has more bytes than an Int can count.
pub fn OrderWithCopies.of(plant: Plant, order: [CommandId]) -> OrderWithCopies? {
  proved require all_exist(order, plant.commands.size)
  claim (result is none) == (command_bytes(plant, order).size > Int.max_value())
  claim if result is some(sent) {
    sent.is_sound(plant) and sent.is_frugal(plant) and sent.ids == order and sent.order == order
  }

  var places = List<Window?>.filled(plant.commands.size, none), size = 0
  for slot, id in order {
    invariant size == slot_start(plant, order, slot) and are_places(places, plant, order, slot)

    place = Window { offset: size, size: plant.commands[id].value.size }
    size = try size.checked_add(place.size)
    proof window_onto_run(plant, order, slot, slot + 1, place)
    places[id] = place
  }

  OrderWithCopies { ids: order, size, order: proof_only(order), places }
}

// Returns the windows that deliver a station's commands, from the shared order if it has enough
// windows for that, and otherwise from a copy. Returns none if the size would overflow.
pub fn OrderWithCopies.add_station(edit self, plant: Plant, at: Int) -> List<Window>? {
  proved require @is_sound(plant), 0 <= at < plant.stations.size
  proved require plant.stations[at].max_windows >= fewest_windows(plant.stations[at])
  proved require command_bytes(plant, plant.stations[at].commands).size <= Int.max_value()
  claim @is_sound(plant) and (old @ids).is_prefix_of(@ids) and @order == old @order
  claim if result is some(windows) {
    selects(plant, @ids, windows, plant.stations[at].commands)
      and windows.size <= plant.stations[at].command_windows()
      and (@size == old @size or (windows.size == 1 and windows[0].end() == @size))
  }

  claim if has_no_repeats(@order) and (old self).is_frugal(plant) {
    if result is none {
      size_with_copies(plant, @order) > Int.max_value()
    } else {
      @is_frugal(plant)
    }
  }

  station = plant.stations[at]
  if @find_windows(plant, station.commands) is some(windows)
      and windows.size <= station.command_windows() {
    proof still_selects(plant, @order, @ids, windows, station.commands)
    return windows
  }

  proof one_more_copy(plant, @order, @copies.keys(), at)
  [try @copy_of(plant, station.commands)]
}

// Returns the windows that deliver these commands from the shared order, if it has them all.
fn OrderWithCopies.find_windows(self, plant: Plant, wanted: [CommandId]) -> List<Window>? {
  proved require @is_sound(plant), all_exist(wanted, plant.commands.size)
  claim if result is some(windows) { selects(plant, @order, windows, wanted) }
  claim if wanted.is_empty() { result is some(windows) and windows.is_empty() }

  // If the order has no command twice, they're the fewest that will do.
  claim if has_no_repeats(@order) and wanted.all(id => @order.has(id)) {
    result is some(windows) and windows.size <= windows_needed(@order, wanted)
  }

  var windows = List<Window>()
  for at, id in wanted {
    invariant selects(plant, @order, windows, wanted[..at])
    invariant if at == 0 {
      windows.is_empty()
    } else {
      windows.last() is some(last)
        and @places[wanted[at - 1]] is some(place)
        and last.end() == place.end()
    }

    invariant if has_no_repeats(@order) {
      windows.size <= range_list(0, at).count(i => starts_window(@order, wanted, i))
    }

    place = try @places[id]
    proof one_more_place(plant, @order, windows, wanted[..at + 1], place)
    proof neighbors_touch(@places, plant, @order, wanted, at)
    if edit windows.last() is some(last) and last.end() == place.offset {
      last.size += place.size
    } else {
      windows.push(place)
    }
  }

  windows
}

// Returns the window onto this list's copy, and adds one if it has none. Returns none if the size
// would overflow.
fn OrderWithCopies.copy_of(edit self, plant: Plant, list: [CommandId]) -> Window? {
  proved require @is_sound(plant), all_exist(list, plant.commands.size)
  proved require command_bytes(plant, list).size <= Int.max_value()
  claim @is_sound(plant) and (old @ids).is_prefix_of(@ids) and @order == old @order

  spec is_new = not (old @copies).keys().has(list)
  spec size = old @size + if is_new { command_bytes(plant, list).size } else { 0 }
  claim (result is none) == (size > Int.max_value())
  claim if result is some(window) {
    selects(plant, @ids, [window], list)
      and @size == size
      and (not is_new or window.end() == @size)
      and @copies.keys()
        == if is_new { (old @copies).keys() + [list] } else { (old @copies).keys() }
  }

  if @copies.get(list) is some(window) { return window }

  window = Window { offset: @size, size: plant.command_size(list) }
  @size = try @size.checked_add(window.size)
  spec earlier = @ids
  @ids.extend(list)
  prove every other, onto in @copies { selects(plant, @ids, [onto], other) } by {
    still_selects(plant, earlier, @ids, [onto], other)
  }

  proof window_onto_run(plant, @ids, earlier.size, @ids.size, window)
  @copies[list] = window
  window
}
