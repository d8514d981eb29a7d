// Simulates one pass of the message. Like the real ones, a station here knows nothing of fields,
// and only copies bytes through its windows.
import ./layout { Layout }
import ./plant { Field, Plant }
import ./window { Window }

pub data Pass {
  sent: List<u8>,
  received: List<List<u8>>,  // Each station's command memory.
  returned: List<u8>,
}

pub fn simulate_pass(plant: Plant, layout: Layout) -> Pass {
  sent = outgoing_message(plant, layout)
  var message = copy sent, received = List<List<u8>>()
  for at, table in layout.tables {
    received.push(read_windows(message, table.commands))
    if table.readings is some(window) {
      message[window.offset..window.end()].copy_from(reading_memory(plant.stations[at].readings))
    }
  }

  Pass { sent, received, returned: message }
}

fn outgoing_message(plant: Plant, layout: Layout) -> List<u8> {
  var message = List<u8>()
  for id in layout.commands { message.extend(plant.commands[id].value) }
  message.grow_to(layout.size, 0)
  message
}

fn read_windows(message: [u8], windows: [Window]) -> List<u8> {
  var memory = List<u8>()
  for window in windows { memory.extend(message[window.offset..window.end()]) }
  memory
}

fn reading_memory(readings: [Field]) -> List<u8> {
  var memory = List<u8>()
  for reading in readings { memory.extend(reading.value) }
  memory
}
