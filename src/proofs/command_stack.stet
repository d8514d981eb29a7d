part of command_stack

pub proof fn split_bytes(plant: Plant, ids: [CommandId], at: Int) {
  require 0 <= at <= ids.size
  claim command_bytes(plant, ids)
    == command_bytes(plant, ids[..at]) + command_bytes(plant, ids[at..])
}

// Neighboring commands lie between the first one's offset and the offset that follows the last.
proof fn bytes_of_run(plant: Plant, ids: [CommandId], start: Int, end: Int) {
  require 0 <= start <= end <= ids.size

  spec low = command_bytes(plant, ids[..start]).size
  spec high = command_bytes(plant, ids[..end]).size
  claim low <= high <= command_bytes(plant, ids).size
  claim command_bytes(plant, ids)[low..high] == command_bytes(plant, ids[start..end])
}

// Pushing more commands doesn't change what earlier windows deliver.
pub proof fn still_delivers(
  plant: Plant,
  ids: [CommandId],
  longer: [CommandId],
  windows: [Window],
  memory: [u8],
) {
  require ids.is_prefix_of(longer), delivers(command_bytes(plant, ids), windows, memory)
  claim delivers(command_bytes(plant, longer), windows, memory)

  split_bytes(plant, longer, ids.size)
}

proof fn one_more_window(
  plant: Plant,
  ids: [CommandId],
  longer: [CommandId],
  windows: [Window],
  window: Window,
  wanted: [CommandId],
  start: Int,
) {
  require 0 <= start <= wanted.size, ids.is_prefix_of(longer)
  require delivers(command_bytes(plant, ids), windows, command_bytes(plant, wanted[..start]))
  require fits(window, command_bytes(plant, longer).size)
  require covered(command_bytes(plant, longer), window) == command_bytes(plant, wanted[start..])
  claim delivers(command_bytes(plant, longer), windows + [window], command_bytes(plant, wanted))
  claim command_bytes(plant, wanted).size
    == command_bytes(plant, wanted[..start]).size + command_bytes(plant, wanted[start..]).size

  still_delivers(plant, ids, longer, windows, command_bytes(plant, wanted[..start]))
}
