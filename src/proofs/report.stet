part of report

// Whether the windows' sizes can be added up without overflow.
spec fn has_local_offsets(windows: [Window]) -> Bool {
  (every window in windows { window.size >= 0 }) and mapped_size(windows) <= Int.max_value()
}

proof fn windows_fill_memory(message: [u8], windows: [Window], memory: [u8]) {
  require delivers(message, windows, memory)
  decreases windows.size
  claim mapped_size(windows) == memory.size

  if windows.size > 0 {
    spec earlier = windows[..windows.size - 1]
    windows_fill_memory(message, earlier, earlier.flat_map(window => covered(message, window)))
  }
}

proof fn memory_is_small(plant: Plant, layout: Layout, at: Int) {
  require is_safe(plant, layout), 0 <= at < plant.stations.size
  claim has_local_offsets(layout.tables[at].commands)

  size_without_reuse_is_listed(plant)
  windows_fill_memory(
    command_bytes(plant, layout.commands),
    layout.tables[at].commands,
    command_bytes(plant, plant.stations[at].commands),
  )
}
