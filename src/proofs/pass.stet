part of pass

// Two messages that agree in each of the windows deliver the same through them.
proof fn delivers_the_same(before: [u8], after: [u8], windows: [Window], memory: [u8]) {
  require delivers(before, windows, memory), before.size <= after.size
  require every window in windows { covered(before, window) == covered(after, window) }
  claim delivers(after, windows, memory)
}

// Whether `after` is `before`, apart from the bytes in the window.
spec fn differs_only_in(window: Window, before: [u8], after: [u8]) -> Bool {
  fits(window, before.size)
    and before.size == after.size
    and before[..window.offset] == after[..window.offset]
    and before[window.offset + window.size..] == after[window.offset + window.size..]
}

proof fn commands_survive(
  written: Window,
  before: [u8],
  after: [u8],
  windows: [Window],
  memory: [u8],
) {
  require differs_only_in(written, before, after), delivers(before, windows, memory)
  require every window in windows { are_apart(written, window) }
  claim delivers(after, windows, memory)
}

// One station's write leaves the later stations' commands and the earlier ones' readings alone.
proof fn write_is_harmless(
  plant: Plant,
  layout: Layout,
  at: Int,
  written: Window,
  before: [u8],
  after: [u8],
) {
  require is_safe(plant, layout), 0 <= at < layout.tables.size
  require layout.tables[at].readings == written, differs_only_in(written, before, after)
  require holds_commands(plant, layout, before, at), holds_readings(plant, layout, before, at)
  claim holds_commands(plant, layout, after, at) and holds_readings(plant, layout, after, at)

  prove every i in at..layout.tables.size {
    delivers(after, layout.tables[i].commands, command_bytes(plant, plant.stations[i].commands))
  } by {
    commands_survive(
      written,
      before,
      after,
      layout.tables[i].commands,
      command_bytes(plant, plant.stations[i].commands),
    )
  }
}

// Whether the message has the commands of the station at `first`, and of those after it.
spec fn holds_commands(plant: Plant, layout: Layout, message: [u8], first: Int) -> Bool {
  0 <= first
    and layout.tables.size == plant.stations.size
    and every i in first..layout.tables.size {
      delivers(message, layout.tables[i].commands, command_bytes(plant, plant.stations[i].commands))
    }
}

// Whether the message has the readings of the first `count` stations.
spec fn holds_readings(plant: Plant, layout: Layout, message: [u8], count: Int) -> Bool {
  count <= layout.tables.size
    and layout.tables.size == plant.stations.size
    and every i in 0..count {
      carries(message, layout.tables[i], plant.stations[i].readings)
    }
}

proof fn starts_with_every_command(plant: Plant, layout: Layout, sent: [u8]) {
  require is_safe(plant, layout), command_bytes(plant, layout.commands).is_prefix_of(sent)
  claim holds_commands(plant, layout, sent, 0)
  prove every i, table in layout.tables {
    delivers(sent, table.commands, command_bytes(plant, plant.stations[i].commands))
  } by {
    delivers_the_same(
      command_bytes(plant, layout.commands),
      sent,
      table.commands,
      command_bytes(plant, plant.stations[i].commands),
    )
  }
}
