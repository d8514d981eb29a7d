// Simulates one pass of the message. Like the real ones, a station here knows nothing of fields,
// and only copies bytes through its windows.
part proofs/pass

import ./layout { Layout }
import ./plant { Field, Plant }
import ./rules {
  all_exist, are_apart, carries, command_bytes, covered, delivers, fits, is_safe, reading_bytes,
}
import ./window { Window }

// The message, after it has been through the first `visited` stations.
pub type Pass { pub readonly message: List<u8>, pub readonly visited: Int }

// Whether the message has the commands that are still to be taken, and all the readings so far.
pub spec fn Pass.is_intact(self, plant: Plant, layout: Layout) -> Bool {
  @message.size == layout.size
    and holds_commands(plant, layout, @message, @visited)
    and holds_readings(plant, layout, @message, @visited)
}

pub fn Pass.start(plant: Plant, layout: Layout) -> Pass {
  proved require is_safe(plant, layout), all_exist(layout.commands, plant.commands.size)
  claim never panics
  claim terminates
  claim result.visited == 0 and result.is_intact(plant, layout)

  // The controller sends its commands, and then zeros.
  claim command_bytes(plant, layout.commands).is_prefix_of(result.message)
  claim every i in command_bytes(plant, layout.commands).size..layout.size {
    result.message[i] == 0
  }

  message = outgoing_message(plant, layout)
  proof starts_with_every_command(plant, layout, message)
  Pass { message, visited: 0 }
}

// Takes the message through the next station, and returns that station's command memory. The pass
// doesn't keep it, since every station may have a copy of a large shared command.
pub fn Pass.visit_next(edit self, plant: Plant, layout: Layout) -> List<u8> {
  proved require is_safe(plant, layout), @is_intact(plant, layout), @visited < plant.stations.size
  claim never panics
  claim terminates
  claim @visited == old @visited + 1

  // The station receives exactly its own commands, and harms nothing that others need.
  claim result == command_bytes(plant, plant.stations[old @visited].commands)
  claim @is_intact(plant, layout)

  at = @visited
  table = layout.tables[at]
  received = read_windows(@message, table.commands)
  if table.readings is some(window) {
    spec before = @message
    @message[window.offset..window.end()].copy_from(reading_memory(plant.stations[at].readings))
    proof write_is_harmless(plant, layout, at, window, before, @message)
  }

  @visited += 1
  received
}

fn outgoing_message(plant: Plant, layout: Layout) -> List<u8> {
  proved require all_exist(layout.commands, plant.commands.size)
  claim command_bytes(plant, layout.commands).is_prefix_of(result)
  claim result.size == max(layout.size, command_bytes(plant, layout.commands).size)
  claim every i in command_bytes(plant, layout.commands).size..result.size { result[i] == 0 }

  var message = List<u8>()
  for id in layout.commands { message.extend(plant.commands[id].value) }
  message.grow_to(layout.size, 0)
  message
}

fn read_windows(message: [u8], windows: [Window]) -> List<u8> {
  proved require every window in windows { fits(window, message.size) }
  claim result == windows.flat_map(window => covered(message, window))

  var memory = List<u8>()
  for window in windows { memory.extend(message[window.offset..window.end()]) }
  memory
}

fn reading_memory(readings: [Field]) -> List<u8> {
  claim result == reading_bytes(readings)

  var memory = List<u8>()
  for reading in readings { memory.extend(reading.value) }
  memory
}
