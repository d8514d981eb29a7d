// Simulates one pass of the message. Like the real ones, a station here knows nothing of fields,
// and only copies bytes through its windows.
part proofs/pass

import ./layout { Layout }
import ./plant { Field, Plant }
import ./rules {
  all_exist, are_apart, carries, command_bytes, covered, delivers, fits, is_safe, reading_bytes,
}
import ./window { Window }

pub data Pass {
  sent: List<u8>,
  received: List<List<u8>>,  // Each station's command memory.
  returned: List<u8>,
}

pub fn simulate_pass(plant: Plant, layout: Layout) -> Pass {
  proved require is_safe(plant, layout), all_exist(layout.commands, plant.commands.size)
  claim never panics
  claim terminates

  // The controller sends its commands, and then zeros.
  claim result.sent.size == layout.size
    and command_bytes(plant, layout.commands).is_prefix_of(result.sent)
  claim every i in command_bytes(plant, layout.commands).size..layout.size { result.sent[i] == 0 }

  // Every station receives exactly its own commands, and every reading returns intact.
  claim result.received.size == plant.stations.size and result.returned.size == layout.size
  claim every i, station in plant.stations {
    result.received[i] == command_bytes(plant, station.commands)
  }

  claim every i, station in plant.stations {
    carries(result.returned, layout.tables[i], station.readings)
  }

  sent = outgoing_message(plant, layout)
  proof starts_with_every_command(plant, layout, sent)
  var message = copy sent, received = List<List<u8>>()
  for at, table in layout.tables {
    invariant message.size == layout.size and received.size == at

    // The message still has the commands that are to be taken, and all the readings so far.
    invariant holds_commands(plant, layout, message, at)
      and holds_readings(plant, layout, message, at)

    received.push(read_windows(message, table.commands))
    if table.readings is some(window) {
      spec before = message
      message[window.offset..window.end()].copy_from(reading_memory(plant.stations[at].readings))
      proof write_is_harmless(plant, layout, at, window, before, message)
    }
  }

  Pass { sent, received, returned: message }
}

fn outgoing_message(plant: Plant, layout: Layout) -> List<u8> {
  proved require all_exist(layout.commands, plant.commands.size)
  claim command_bytes(plant, layout.commands).is_prefix_of(result)
  claim result.size == max(layout.size, command_bytes(plant, layout.commands).size)
  claim every i in command_bytes(plant, layout.commands).size..result.size { result[i] == 0 }

  var message = List<u8>()
  for id in layout.commands { message.extend(plant.commands[id].value) }
  message.grow_to(layout.size, 0)
  message
}

fn read_windows(message: [u8], windows: [Window]) -> List<u8> {
  proved require every window in windows { fits(window, message.size) }
  claim result == windows.flat_map(window => covered(message, window))

  var memory = List<u8>()
  for window in windows { memory.extend(message[window.offset..window.end()]) }
  memory
}

fn reading_memory(readings: [Field]) -> List<u8> {
  claim result == reading_bytes(readings)

  var memory = List<u8>()
  for reading in readings { memory.extend(reading.value) }
  memory
}
