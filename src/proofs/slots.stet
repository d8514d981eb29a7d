// Lemmas about commands that are packed one after another, and the windows onto them.
import ../plant { CommandId, Plant }
import ../rules {
  all_exist, command_bytes, covers_whole_slots, delivers, selects, slot_at, slot_start, slots_taken,
  slots_under,
}
import ../window { Window }

// Neighboring commands lie between the first one's offset and the offset that follows the last.
pub proof fn bytes_of_run(plant: Plant, ids: [CommandId], start: Int, end: Int) {
  require 0 <= start <= end <= ids.size

  spec low = command_bytes(plant, ids[..start]).size
  spec high = command_bytes(plant, ids[..end]).size
  claim low <= high <= command_bytes(plant, ids).size
  claim command_bytes(plant, ids)[low..high] == command_bytes(plant, ids[start..end])
}

// No command is empty, so no two slots start at the same offset.
pub proof fn slot_at_its_start(plant: Plant, sent: [CommandId], slot: Int) {
  require all_exist(sent, plant.commands.size), 0 <= slot <= sent.size
  claim slot_at(plant, sent, slot_start(plant, sent, slot)) == slot

  if slot < sent.size { slot_at_its_start(plant, sent[..sent.size - 1], slot) }
}

pub proof fn window_onto_run(
  plant: Plant,
  sent: [CommandId],
  start: Int,
  end: Int,
  window: Window,
) {
  require all_exist(sent, plant.commands.size), 0 <= start <= end <= sent.size
  require window.offset == slot_start(plant, sent, start)
  require window.offset + window.size == slot_start(plant, sent, end)
  claim covers_whole_slots(plant, sent, window)
  claim slots_under(plant, sent, window) == range_list(start, end)

  bytes_of_run(plant, sent, start, end)
  slot_at_its_start(plant, sent, start)
}

proof fn window_stays(plant: Plant, sent: [CommandId], longer: [CommandId], window: Window) {
  require all_exist(longer, plant.commands.size), sent.is_prefix_of(longer)
  require covers_whole_slots(plant, sent, window)
  claim covers_whole_slots(plant, longer, window)
  claim slots_under(plant, longer, window) == slots_under(plant, sent, window)

  spec end = window.offset + window.size
  window_onto_run(
    plant,
    longer,
    slot_at(plant, sent, window.offset),
    slot_at(plant, sent, end),
    window,
  )
}

// Sending more commands doesn't change what earlier windows select.
pub proof fn still_selects(
  plant: Plant,
  sent: [CommandId],
  longer: [CommandId],
  windows: [Window],
  wanted: [CommandId],
) {
  require all_exist(longer, plant.commands.size), sent.is_prefix_of(longer)
  require selects(plant, sent, windows, wanted)
  claim selects(plant, longer, windows, wanted)

  prove every window in windows {
    covers_whole_slots(plant, longer, window)
      and slots_under(plant, longer, window) == slots_under(plant, sent, window)
  } by {
    window_stays(plant, sent, longer, window)
  }

  prove slots_taken(plant, longer, windows) == slots_taken(plant, sent, windows)
}

// Windows that select the right commands deliver the right bytes.
pub proof fn selected_is_delivered(
  plant: Plant,
  sent: [CommandId],
  windows: [Window],
  wanted: [CommandId],
) {
  require selects(plant, sent, windows, wanted)
  decreases windows.size
  claim delivers(command_bytes(plant, sent), windows, command_bytes(plant, wanted))

  if windows.last() is some(window) {
    spec earlier = windows[..windows.size - 1]
    spec done = slots_taken(plant, sent, earlier).size
    spec start = slot_at(plant, sent, window.offset)
    spec end = slot_at(plant, sent, window.offset + window.size)
    prove wanted[done..] == sent[start..end]
    selected_is_delivered(plant, sent, earlier, wanted[..done])
    bytes_of_run(plant, sent, start, end)
  }
}
