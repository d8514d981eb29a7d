// The terms that the claims use. Nothing here is built, and nothing here calls the code it judges.
import ./plant { CommandId, Field, Plant }
import ./window { Window }

spec fn value_of(plant: Plant, id: CommandId) -> [u8] {
  if id < plant.commands.size { plant.commands[id].value } else { [] }
}

// These commands' values, one after another.
pub spec fn command_bytes(plant: Plant, ids: [CommandId]) -> [u8] {
  ids.flat_map(id => value_of(plant, id))
}

pub spec fn reading_bytes(readings: [Field]) -> [u8] { readings.flat_map(reading => reading.value) }

pub spec fn fits(window: Window, message_size: Int) -> Bool {
  0 <= window.offset and 0 <= window.size and window.offset + window.size <= message_size
}

pub spec fn covered(message: [u8], window: Window) -> [u8] {
  if fits(window, message.size) { message[window.offset..window.offset + window.size] } else { [] }
}

// Whether a station that reads the message through these windows ends up with exactly `memory`.
pub spec fn delivers(message: [u8], windows: [Window], memory: [u8]) -> Bool {
  (every window in windows { fits(window, message.size) })
    and windows.flat_map(window => covered(message, window)) == memory
}
