// Joins each station's neighboring bit fields into packs, which the planner places like any field.
import ./plant { BitField, CommandId, Field, Plant, Station }
import ./rules { all_exist, is_command_list }

// The plant's commands, followed by the packs of several that have been made from them.
type Packer {
  commands: List<Field>,
  packs: Map<CommandId, List<CommandId>> = Map(),
  pack_ids: Map<List<CommandId>, CommandId> = Map(),
}

// Takes the fields as they're declared. Returns none if the stations' memories add up to more than
// an Int can hold.
pub fn packed_plant(take commands: List<Field>, take stations: List<Station>) -> Plant? {
  proved require every station in stations { is_command_list(station.commands, commands.size) }

  var packer = Packer { commands }
  for edit station in stations {
    station.commands = packer.pack_commands(station.commands)
    station.readings = pack_readings(replace(edit station.readings, []))
  }

  Plant.of(take packer.commands, stations, take packer.packs)
}

// Says, for each field, whether the next one starts at a whole byte. A byte field has 0 bits here.
fn find_ends(bit_counts: [Size]) -> List<Bool> {
  var ends = List<Bool>(), next_bit = 0
  for at, count in bit_counts {
    is_last_of_bits = at == bit_counts.size - 1 or bit_counts[at + 1] == 0
    next_bit = if is_last_of_bits { 0 } else { (next_bit + count) % 8 }
    ends.push(next_bit == 0)
  }

  ends
}

fn Packer.pack_commands(edit self, listed: [CommandId]) -> List<CommandId> {
  proved require all_exist(listed, @commands.size)

  var packed = List<CommandId>(), start = 0
  for at, is_end in find_ends(listed.map(id => @commands[id].bit_count())) {
    if is_end {
      packed.push(@id_of(listed[start..at + 1]))
      start = at + 1
    }
  }

  packed
}

// Only one station lists a command of its own, so a pack that's found again has just shared ones.
fn Packer.id_of(edit self, members: [CommandId]) -> CommandId {
  proved require members.size >= 1, all_exist(members, @commands.size)

  if members is [only] { return only }
  if @pack_ids.get(members) is some(id) { return id }

  id = @commands.size
  @commands.push(Field.of_bits("", members.flat_map(member => @commands[member].bit_fields)))
  @packs[id] = members
  @pack_ids[members] = id
  id
}

fn pack_readings(take readings: List<Field>) -> List<Field> {
  ends = find_ends(readings.map(reading => reading.bit_count()))
  var packed = List<Field>(), waiting = List<BitField>()
  for at, reading in take readings {
    if ends[at] and waiting.is_empty() {
      packed.push(reading)
      continue
    }

    waiting.extend(reading.bit_fields)
    if ends[at] { packed.push(Field.of_bits("", replace(edit waiting, []))) }
  }

  packed
}
