part of command_stack

// Adding a list's first commands, and then a window for the rest, adds the whole list.
proof fn one_more_window(
  first: CommandStack,
  before: CommandStack,
  after: CommandStack,
  plant: Plant,
  wanted: [CommandId],
  start: Int,
  windows: [Window],
  window: Window,
) {
  require 0 <= start <= wanted.size
  require before.has_added(first, plant, wanted[..start], windows)
  require after.has_added(before, plant, wanted[start..], [window])
  claim after.has_added(first, plant, wanted, windows + [window])

  still_selects(plant, before.ids, after.ids, windows, wanted[..start])
}

proof fn piece_fits(plant: Plant, wanted: [CommandId], start: Int, end: Int) {
  require 0 <= start <= end <= wanted.size
  claim command_bytes(plant, wanted[..start]).size + command_bytes(plant, wanted[start..end]).size
    <= command_bytes(plant, wanted).size
}
