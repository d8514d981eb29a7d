part of command_stack

proof fn one_more_window(
  plant: Plant,
  ids: [CommandId],
  longer: [CommandId],
  windows: [Window],
  window: Window,
  wanted: [CommandId],
  start: Int,
) {
  require 0 <= start <= wanted.size,
    ids.is_prefix_of(longer),
    all_exist(longer, plant.commands.size)
  require selects(plant, ids, windows, wanted[..start])
  require covers_whole_slots(plant, longer, window)
  require slots_hold(longer, slots_under(plant, longer, window), wanted[start..])
  claim selects(plant, longer, windows + [window], wanted)
  claim command_bytes(plant, wanted).size
    == command_bytes(plant, wanted[..start]).size + command_bytes(plant, wanted[start..]).size

  still_selects(plant, ids, longer, windows, wanted[..start])
}

proof fn piece_fits(plant: Plant, wanted: [CommandId], start: Int, end: Int) {
  require 0 <= start <= end <= wanted.size
  claim command_bytes(plant, wanted[..start]).size + command_bytes(plant, wanted[start..end]).size
    <= command_bytes(plant, wanted).size
}
