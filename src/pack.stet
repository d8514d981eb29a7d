// Joins each station's neighboring bit fields into packs, which the planner places like any field.
part proofs/pack

import ./bits { max_list_size }
import ./plant { BitField, CommandId, Field, Plant, Station }
import ./rules {
  all_exist, all_members, as_declared, ends_after, has_no_repeats, is_command_list, is_pack_of,
  members_of, trailing_bits, unpacked,
}

// The plant's commands, followed by the packs of several that have been made from them.
type Packer {
  commands: List<Field>,
  packs_of_several: Map<CommandId, List<CommandId>> = Map(),
  pack_ids: Map<List<CommandId>, CommandId> = Map(),
}
  claim every id, members in @packs_of_several { is_pack_of(@commands, id, members) }
  claim every members, id in @pack_ids { @packs_of_several.get(id) == members }

pub spec fn keeps_fields(
  packs: Map<CommandId, List<CommandId>>,
  declared: Station,
  packed: Station,
) -> Bool {
  packed.name == declared.name
    and packed.max_windows == declared.max_windows
    and all_members(packs, packed.commands) == declared.commands
    and unpacked(packed.readings) == unpacked(declared.readings)
}

// Takes the fields as they're declared. Returns none if the stations' memories add up to more than
// an Int can hold.
pub fn packed_plant(take commands: List<Field>, take stations: List<Station>) -> Plant? {
  proved require every station in stations { is_command_list(station.commands, commands.size) }

  // Each station is left with the fields that it declared, in the same order.
  claim if result is some(plant) {
    (old commands).is_prefix_of(plant.commands)
      and plant.stations.size == (old stations).size
      and every i, station in plant.stations {
        keeps_fields(plant.packs_of_several, (old stations)[i], station)
      }
  }

  var packer = Packer { commands }
  for at, edit station in stations {
    // A later station's packs don't disturb the stations that are done.
    invariant every i in 0..at {
      is_command_list(stations[i].commands, packer.commands.size)
        and keeps_fields(packer.packs_of_several, (old stations)[i], stations[i])
    }

    spec before = packer
    station.commands = packer.pack_commands(station.commands)
    prove every i in 0..at {
      all_members(packer.packs_of_several, stations[i].commands)
        == all_members(before.packs_of_several, stations[i].commands)
    } by {
      members_stay(before, packer, stations[i].commands)
    }

    station.readings = pack_readings(replace(edit station.readings, []))
  }

  Plant.of(take packer.commands, stations, take packer.packs_of_several)
}

// Says, for each field, whether the next one starts at a whole byte. A byte field has 0 bits here.
fn find_ends(bit_counts: [Int]) -> List<Bool> {
  proved require every count in bit_counts { 0 <= count <= 8 * max_list_size }
  claim result.size == bit_counts.size
  claim every at, is_end in result { is_end == ends_after(bit_counts, at) }

  var ends = List<Bool>(), next_bit = 0
  for at, count in bit_counts {
    // The answers so far follow the rule, and `next_bit` is where this field starts in its byte.
    invariant ends.size == at and every i, is_end in ends { is_end == ends_after(bit_counts, i) }
    invariant next_bit
      == if at == bit_counts.size or bit_counts[at] == 0 {
        0
      } else {
        trailing_bits(bit_counts[..at]) % 8
      }

    is_last_of_bits = at == bit_counts.size - 1 or bit_counts[at + 1] == 0
    next_bit = if is_last_of_bits { 0 } else { (next_bit + count) % 8 }
    ends.push(next_bit == 0)
  }

  ends
}

fn Packer.pack_commands(edit self, listed: [CommandId]) -> List<CommandId> {
  proved require @are_declared(listed), has_no_repeats(listed)
  claim @extends(old self)
  claim is_command_list(result, @commands.size) and all_members(@packs_of_several, result) == listed

  if not listed.any(id => @commands[id].is_pack()) { return listed }

  var packed = List<CommandId>(), start = 0
  ends = find_ends(listed.map(id => @commands[id].bit_count()))
  for at, is_end in ends {
    invariant @extends(old self) and 0 <= start <= at and every i in start..at { not ends[i] }
    invariant is_command_list(packed, @commands.size)
      and all_members(@packs_of_several, packed) == listed[..start]

    if is_end {
      spec before = self
      id = @id_of(listed[start..at + 1])
      proof members_stay(before, self, packed)
      prove every i in 0..packed.size { packed[i] != id } by {
        has_its_members(@packs_of_several, packed, i)
      }

      packed.push(id)
      start = at + 1
    }
  }

  packed
}

// Only one station lists a command of its own, so a pack that's found again has just shared ones.
fn Packer.id_of(edit self, members: [CommandId]) -> CommandId {
  proved require members.size >= 1, @are_declared(members), has_no_repeats(members)
  proved require members.size == 1 or every id in members { @commands[id].is_pack() }
  claim @extends(old self)
  claim result < @commands.size and members_of(@packs_of_several, result) == members

  if members is [only] { return only }
  if @pack_ids.get(members) is some(id) { return id }

  id = @commands.size
  spec earlier = @commands
  @commands.push(Field.of_bits(members.flat_map(member => @commands[member].bit_fields())))
  prove every other, held in @packs_of_several { is_pack_of(@commands, other, held) } by {
    pack_stays(earlier, @commands, other, held)
  }

  @packs_of_several[id] = members
  @pack_ids[members] = id
  id
}

fn pack_readings(take readings: List<Field>) -> List<Field> {
  claim unpacked(result) == unpacked(old readings)

  if not readings.any(reading => reading.is_pack()) { return readings }

  ends = find_ends(readings.map(reading => reading.bit_count()))
  var packed = List<Field>(), waiting = List<BitField>()
  for at, reading in take readings {
    invariant unpacked(packed) + as_declared(waiting) == unpacked((old readings)[..at])
    invariant waiting.size == 0 or (at > 0 and not ends[at - 1])

    if ends[at] and waiting.is_empty() {
      packed.push(reading)
      continue
    }

    waiting.extend(reading.bit_fields())
    if ends[at] { packed.push(Field.of_bits(replace(edit waiting, []))) }
  }

  packed
}
