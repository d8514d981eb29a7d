// A plant: its stations in the order that the message visits them, and their fields.
import ./bits { Bits, to_bytes }
import ./rules {
  all_bits, all_exist, bit_fields_in, command_bytes, holds_bits, is_command_list, is_pack_of,
  is_set, listed_commands, listed_readings, listed_size, members_of, reading_bytes, size_of,
}

pub data BitField { name: Text, bits: Bits }
pub type BitFields = List<BitField> where it.size >= 1

// A pack has no name but those of its bit fields. A bit field by itself is a pack of one.
pub type FieldKind = byte_field(name: Text) | pack(BitFields)

// Whole bytes that are placed together: a byte field, or a pack of bit fields. Its size is that of
// its value, which is what the simulated pass carries.
pub type Field { pub readonly kind: FieldKind, pub readonly value: List<u8> }
  claim @value.size >= 1

  // A pack's bytes have its fields' bits one after another, and then zeros.
  claim if @kind is :pack(bit_fields) { holds_bits(@value, all_bits(bit_fields)) }

pub fn Field.of_bytes(take name: Text, take value: List<u8>) -> Field {
  proved require value.size >= 1

  Field { kind: :byte_field(name), value }
}

pub fn Field.of_bits(take bit_fields: BitFields) -> Field {
  claim result.kind == :pack(old bit_fields)

  value = to_bytes(bit_fields.flat_map(field => field.bits))
  Field { kind: :pack(bit_fields), value }
}

pub fn Field.is_pack(self) -> Bool { @kind is :pack(_) }

// Those of a pack, in order. A byte field has none.
pub fn Field.bit_fields(self) -> [BitField] {
  claim result == bit_fields_in(self)

  if @kind is :pack(bit_fields) { bit_fields } else { [] }
}

pub fn Field.bit_count(self) -> Int {
  claim result == all_bits(bit_fields_in(self)).size and 0 <= result <= 8 * @value.size
  claim (result > 0) == @is_pack()

  @bit_fields().sum(field => field.bits.size)
}

// A bit field's bits are in its pack's bytes, right after those of the fields before it.
pub proof fn bits_in_pack(pack: Field, at: Int) {
  require 0 <= at < bit_fields_in(pack).size

  spec start = all_bits(bit_fields_in(pack)[..at]).size
  spec bits = bit_fields_in(pack)[at].bits
  claim start + bits.size <= 8 * pack.value.size
  claim every i, bit in bits { is_set(pack.value, start + i) == bit }
}

// A position in a plant's list of commands.
pub type CommandId = Size

// A station keeps its commands in one block of memory and its readings in another, each in the
// order listed and with no gaps.
pub data Station {
  name: Text,
  max_windows: Size,
  commands: List<CommandId> = [],
  readings: List<Field> = [],
}

// How many windows it has left for its commands, since its readings take one.
pub fn Station.command_windows(self) -> Int { @max_windows - Int(not @readings.is_empty()) }

pub type Plant {
  // The commands as they're declared, and then the packs of several. A station lists such a pack in
  // place of its members, so a bit command may be on no station's list.
  pub readonly commands: List<Field>,
  pub readonly stations: List<Station>,
  pub readonly packs_of_several: Map<CommandId, List<CommandId>>,  // The members of each.

  // The message's size if every station had bytes of its own for each field on its list. Every
  // offset is within it, so none can overflow.
  pub readonly size_without_reuse: Int,
}
  // A station only lists commands that exist, and none of them twice.
  claim every station in @stations { is_command_list(station.commands, @commands.size) }
  claim every id, members in @packs_of_several { is_pack_of(@commands, id, members) }
  claim @size_without_reuse == listed_size(@commands, @stations)

// Returns none if the fields add up to more than an Int can hold.
pub fn Plant.of(
  take commands: List<Field>,
  take stations: List<Station>,
  take packs_of_several: Map<CommandId, List<CommandId>> = Map(),
) -> Plant? {
  proved require every station in stations { is_command_list(station.commands, commands.size) }
  proved require every id, members in packs_of_several { is_pack_of(commands, id, members) }
  claim (result is none) == (listed_size(commands, stations) > Int.max_value())
  claim if result is some(plant) {
    plant.commands == old commands
      and plant.stations == old stations
      and identical(plant.packs_of_several, old packs_of_several)
  }

  var size = 0
  for station in stations {
    for id in station.commands { size = try size.checked_add(commands[id].value.size) }
    for reading in station.readings { size = try size.checked_add(reading.value.size) }
  }

  Plant { commands, stations, packs_of_several, size_without_reuse: size }
}

// The declared commands that are sent when this one is.
pub fn Plant.members(self, id: CommandId) -> List<CommandId> {
  claim result == members_of(@packs_of_several, id)

  @packs_of_several.get(id) else [id]
}

pub fn total_size(fields: [Field]) -> Int {
  proved require reading_bytes(fields).size <= Int.max_value()
  claim result == reading_bytes(fields).size

  fields.sum(field => field.value.size)
}

pub fn Plant.command_size(self, ids: [CommandId]) -> Int {
  proved require all_exist(ids, @commands.size), command_bytes(self, ids).size <= Int.max_value()
  claim result == command_bytes(self, ids).size

  ids.sum(id => @commands[id].value.size)
}

pub proof fn size_without_reuse_is_listed(plant: Plant) {
  claim plant.size_without_reuse
    == listed_commands(plant, plant.stations) + listed_readings(plant.stations)

  prove every station in plant.stations {
    station.commands.sum(id => size_of(plant.commands, id))
      == command_bytes(plant, station.commands).size
  } by {
    command_sizes_add_up(plant, station.commands)
  }

  prove every station in plant.stations {
    station.readings.sum(reading => reading.value.size) == reading_bytes(station.readings).size
  } by {
    reading_sizes_add_up(station.readings)
  }
}

pub proof fn command_sizes_add_up(plant: Plant, ids: [CommandId]) {
  claim ids.sum(id => size_of(plant.commands, id)) == command_bytes(plant, ids).size
}

proof fn reading_sizes_add_up(readings: [Field]) {
  claim readings.sum(reading => reading.value.size) == reading_bytes(readings).size
}
