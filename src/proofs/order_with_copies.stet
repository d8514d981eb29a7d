part of order_with_copies

// Whether each place is a window onto its command. If the order has no command twice, those in its
// first `count` slots also have to have their slots' bytes.
spec fn are_places(places: [Window?], plant: Plant, order: [CommandId], count: Int) -> Bool {
  places.size == plant.commands.size
    and all_exist(order, places.size)
    and count <= order.size
    and (every id: CommandId {
      if places.get(id) is some(some(place)) { selects(plant, order, [place], [id]) } else { true }
    })
    and (not has_no_repeats(order) or every slot in 0..count {
      places[order[slot]] is some(place)
        and place.offset == slot_start(plant, order, slot)
        and place.offset + place.size == slot_start(plant, order, slot + 1)
    })
}

proof fn neighbors_touch(
  places: [Window?],
  plant: Plant,
  order: [CommandId],
  wanted: [CommandId],
  at: Int,
) {
  require are_places(places, plant, order, order.size), all_exist(wanted, places.size)
  claim if has_no_repeats(order) and not starts_window(order, wanted, at) {
    places[wanted[at - 1]] is some(low)
      and places[wanted[at]] is some(high)
      and low.offset + low.size == high.offset
  }
}

// A list's last command can have a window of its own, or join a last window that ends at its place.
proof fn one_more_place(
  plant: Plant,
  order: [CommandId],
  windows: [Window],
  wanted: [CommandId],
  place: Window,
) {
  require wanted.size > 0, selects(plant, order, windows, wanted[..wanted.size - 1])
  require selects(plant, order, [place], [wanted[wanted.size - 1]])
  claim selects(plant, order, windows + [place], wanted)
  claim if windows.last() is some(last) and last.offset + last.size == place.offset {
    every longer: Window {
      if longer.offset == last.offset and longer.size == last.size + place.size {
        selects(plant, order, windows[..windows.size - 1] + [longer], wanted)
      }
    }
  }
}
