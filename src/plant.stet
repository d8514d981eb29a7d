// A plant: its stations in the order that the message visits them, and their fields.
import ./bits { Bits, to_bytes }
import ./rules {
  all_bits, all_exist, command_bytes, holds_bits, is_command_list, is_pack_of, is_set,
  listed_commands, listed_readings, listed_size, members_of, reading_bytes, size_of,
}

pub data BitField { name: Text, bits: Bits }

// Whole bytes that are placed together: a byte field, or a pack of bit fields. Its size is that of
// its value, which is what the simulated pass carries. A bit field starts as a pack of one.
pub type Field {
  pub readonly name: Text,  // A pack of several has none.
  pub readonly value: List<u8>,
  pub readonly bit_fields: List<BitField>,  // Those of a pack, in order. A byte field has none.
}
  claim @value.size >= 1

  // A pack's bytes have its fields' bits one after another, and then zeros.
  claim @bit_fields.size == 0 or holds_bits(@value, all_bits(@bit_fields))

pub fn Field.of_bytes(take name: Text, take value: List<u8>) -> Field {
  proved require value.size >= 1

  Field { name, value, bit_fields: [] }
}

pub fn Field.of_bits(take name: Text, take bit_fields: List<BitField>) -> Field {
  proved require bit_fields.size >= 1
  claim result.name == old name and result.bit_fields == old bit_fields

  Field { name, value: to_bytes(bit_fields.flat_map(field => field.bits)), bit_fields }
}

pub fn Field.is_pack(self) -> Bool { not @bit_fields.is_empty() }

pub fn Field.bit_count(self) -> Int {
  claim result == all_bits(@bit_fields).size and 0 <= result <= 8 * @value.size
  claim (result > 0) == (@bit_fields.size > 0)

  @bit_fields.sum(field => field.bits.size)
}

// A bit field's bits are in its pack's bytes, right after those of the fields before it.
pub proof fn bits_in_pack(pack: Field, at: Int) {
  require 0 <= at < pack.bit_fields.size

  spec start = all_bits(pack.bit_fields[..at]).size
  spec bits = pack.bit_fields[at].bits
  claim start + bits.size <= 8 * pack.value.size
  claim every i, bit in bits { is_set(pack.value, start + i) == bit }
}

// A position in a plant's list of commands.
pub type CommandId = Size

// A station keeps its commands in one block of memory and its readings in another, each in the
// order listed and with no gaps.
pub data Station {
  name: Text,
  max_windows: Size,
  commands: List<CommandId> = [],
  readings: List<Field> = [],
}

// How many windows it has left for its commands, since its readings take one.
pub fn Station.command_windows(self) -> Int { @max_windows - Int(not @readings.is_empty()) }

pub type Plant {
  // The commands as they're declared, and then the packs of several. A station lists such a pack in
  // place of its members, so a bit command may be on no station's list.
  pub readonly commands: List<Field>,
  pub readonly stations: List<Station>,
  pub readonly packs: Map<CommandId, List<CommandId>>,  // The members of each pack of several.

  // The message's size if every station had bytes of its own for each field on its list. Every
  // offset is within it, so none can overflow.
  pub readonly size_without_reuse: Int,
}
  // A station only lists commands that exist, and none of them twice.
  claim every station in @stations { is_command_list(station.commands, @commands.size) }
  claim every id, members in @packs { is_pack_of(@commands, id, members) }
  claim @size_without_reuse == listed_size(@commands, @stations)

// Returns none if the fields add up to more than an Int can hold.
pub fn Plant.of(
  take commands: List<Field>,
  take stations: List<Station>,
  take packs: Map<CommandId, List<CommandId>> = Map(),
) -> Plant? {
  proved require every station in stations { is_command_list(station.commands, commands.size) }
  proved require every id, members in packs { is_pack_of(commands, id, members) }
  claim (result is none) == (listed_size(commands, stations) > Int.max_value())
  claim if result is some(plant) {
    plant.commands == old commands
      and plant.stations == old stations
      and identical(plant.packs, old packs)
  }

  var size = 0
  for station in stations {
    for id in station.commands { size = try size.checked_add(commands[id].value.size) }
    for reading in station.readings { size = try size.checked_add(reading.value.size) }
  }

  Plant { commands, stations, packs, size_without_reuse: size }
}

// The declared commands that are sent when this one is.
pub fn Plant.members(self, id: CommandId) -> List<CommandId> {
  claim result == members_of(@packs, id)

  @packs.get(id) else [id]
}

pub fn total_size(fields: [Field]) -> Int {
  proved require reading_bytes(fields).size <= Int.max_value()
  claim result == reading_bytes(fields).size

  fields.sum(field => field.value.size)
}

pub fn Plant.command_size(self, ids: [CommandId]) -> Int {
  proved require all_exist(ids, @commands.size), command_bytes(self, ids).size <= Int.max_value()
  claim result == command_bytes(self, ids).size

  ids.sum(id => @commands[id].value.size)
}

pub proof fn size_without_reuse_is_listed(plant: Plant) {
  claim plant.size_without_reuse
    == listed_commands(plant, plant.stations) + listed_readings(plant.stations)

  prove every station in plant.stations {
    station.commands.sum(id => size_of(plant.commands, id))
      == command_bytes(plant, station.commands).size
  } by {
    command_sizes_add_up(plant, station.commands)
  }

  prove every station in plant.stations {
    station.readings.sum(reading => reading.value.size) == reading_bytes(station.readings).size
  } by {
    reading_sizes_add_up(station.readings)
  }
}

pub proof fn command_sizes_add_up(plant: Plant, ids: [CommandId]) {
  claim ids.sum(id => size_of(plant.commands, id)) == command_bytes(plant, ids).size
}

proof fn reading_sizes_add_up(readings: [Field]) {
  claim readings.sum(reading => reading.value.size) == reading_bytes(readings).size
}
