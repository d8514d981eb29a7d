// A plant: its stations in the order that the message visits them, and their fields.
import ./rules { command_bytes, listed_commands, listed_readings, reading_bytes }

// A command or a reading. Its size is that of its value, which is what the simulated pass carries.
pub data Field { name: Text, value: List<u8> }

// A position in a plant's list of commands.
pub type CommandId = Size

// A station keeps its commands in one block of memory and its readings in another, each in the
// order listed and with no gaps.
pub data Station {
  name: Text,
  max_windows: Size,
  commands: List<CommandId> = [],
  readings: List<Field> = [],
}

pub data Plant { commands: List<Field> = [], stations: List<Station> = [] }

pub fn total_size(fields: [Field]) -> Int {
  claim result == reading_bytes(fields).size

  fields.sum(field => field.value.size)
}

pub fn Plant.command_size(self, ids: [CommandId]) -> Int {
  claim result == command_bytes(self, ids).size

  ids.sum(id => @commands[id].value.size)
}

// The message's size if every station had bytes of its own for each field on its list.
pub fn Plant.size_without_reuse(self) -> Int {
  claim result == listed_commands(self, @stations) + listed_readings(@stations)

  @stations.sum(station => @command_size(station.commands) + total_size(station.readings))
}
