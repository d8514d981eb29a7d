// The terms that the claims use. Nothing here is built, and nothing here calls the code it judges.
//
//   Lists of commands    what a list of ids may hold
//   Bits and packs       where a bit lies, where a pack ends and what it holds
//   Bytes                the fields' values, and which bytes a window delivers
//   Slots                which commands a window covers, whatever their values
//   Safety               that nothing is overwritten while it's needed
//   Counting windows     how many a station uses, needs or finds ample
//   The declared order   what it is, and which stations can reach it
//   Lengths              the bounds on the message's length
import ./layout { Layout, WindowTable }
import ./plant { BitField, CommandId, Field, Plant, Station }
import ./window { Window }

// --- Lists of commands ---

pub spec fn has_no_repeats<T: Exact>(items: [T]) -> Bool {
  every j in 0..items.size {
    every i in 0..j { items[i] != items[j] }
  }
}

pub spec fn all_exist(ids: [CommandId], command_count: Int) -> Bool {
  every id in ids { id < command_count }
}

pub spec fn is_command_list(ids: [CommandId], command_count: Int) -> Bool {
  all_exist(ids, command_count) and has_no_repeats(ids)
}

// --- Bits and packs ---

// Bit 0 is the first byte's lowest.
pub spec fn is_set(bytes: [u8], at: Int) -> Bool {
  0 <= at < 8 * bytes.size and ((bytes[at / 8] >> (at % 8)) & 1) == 1
}

pub spec fn bit_fields_in(field: Field) -> [BitField] {
  if field.kind is :pack(bit_fields) { bit_fields } else { [] }
}

pub spec fn all_bits(fields: [BitField]) -> [Bool] { fields.flat_map(field => field.bits) }

// Whether these are the fewest bytes that can hold the bits, with zeros in any that are spare.
pub spec fn holds_bits(bytes: [u8], bits: [Bool]) -> Bool {
  bytes.size == (bits.size + 7) / 8
    and every at in 0..8 * bytes.size { is_set(bytes, at) == (at < bits.size and bits[at]) }
}

// Whether each bit of each of the pack's fields is at its address, and the spare bits are zeros.
pub spec fn has_pack_at(bytes: [u8], offset: Int, pack: Field) -> Bool {
  fields = bit_fields_in(pack)
  (every i, field in fields {
    every k, bit in field.bits {
      is_set(bytes, 8 * offset + all_bits(fields[..i]).size + k) == bit
    }
  })
    and every spare in all_bits(fields).size..8 * pack.value.size {
      not is_set(bytes, 8 * offset + spare)
    }
}

// The bits since the last byte field, which has a count of 0 here.
pub spec fn trailing_bits(bit_counts: [Int]) -> Int {
  claim result >= 0

  last = bit_counts.last() else return 0
  if last <= 0 { 0 } else { trailing_bits(bit_counts[..bit_counts.size - 1]) + last }
}

// Whether this is a byte field, or the last field of a pack.
pub spec fn ends_after(bit_counts: [Int], at: Int) -> Bool {
  not 0 <= at < bit_counts.size - 1
    or bit_counts[at] == 0
    or bit_counts[at + 1] == 0
    or trailing_bits(bit_counts[..at + 1]) % 8 == 0
}

// The declared commands that an id stands for: a pack's members, or else just that command.
pub spec fn members_of(packs: Map<CommandId, List<CommandId>>, id: CommandId) -> [CommandId] {
  if packs.get(id) is some(members) { members } else { [id] }
}

pub spec fn all_members(packs: Map<CommandId, List<CommandId>>, ids: [CommandId]) -> [CommandId] {
  ids.flat_map(id => members_of(packs, id))
}

pub spec fn bit_fields_of(commands: [Field], id: CommandId) -> [BitField] {
  if id < commands.size { bit_fields_in(commands[id]) } else { [] }
}

// Whether the members are bit commands, and the command with this id has just their bit fields.
pub spec fn is_pack_of(commands: [Field], id: CommandId, members: [CommandId]) -> Bool {
  id < commands.size
    and members.size >= 1
    and is_command_list(members, commands.size)
    and (every member in members { bit_fields_of(commands, member).size > 0 })
    and bit_fields_in(commands[id]) == members.flat_map(member => bit_fields_of(commands, member))
}

// What a line of the plant's file declares.
pub spec type Declared = bytes(Field) | bits(BitField)

pub spec fn as_declared(bit_fields: [BitField]) -> [Declared] {
  bit_fields.map(field => Declared.bits(field))
}

// The name in a declared command's line. Such a command is a byte field or a pack of one.
pub spec fn declared_name(command: Field) -> [u8] {
  match command.kind {
    :byte_field(name) => name
    :pack(bit_fields) => bit_fields[0].name
  }
}

// The fields, with each pack's bit fields in its place.
pub spec fn unpacked(fields: [Field]) -> [Declared] {
  fields.flat_map(field => match field.kind {
    :byte_field(_) => [Declared.bytes(field)]
    :pack(bit_fields) => as_declared(bit_fields)
  })
}

// --- Bytes ---

spec fn value_of(plant: Plant, id: CommandId) -> [u8] {
  if id < plant.commands.size { plant.commands[id].value } else { [] }
}

// These commands' values, one after another.
pub spec fn command_bytes(plant: Plant, ids: [CommandId]) -> [u8] {
  ids.flat_map(id => value_of(plant, id))
}

pub spec fn reading_bytes(readings: [Field]) -> [u8] { readings.flat_map(reading => reading.value) }

pub spec fn fits(window: Window, message_size: Int) -> Bool {
  0 <= window.offset and 0 <= window.size and window.offset + window.size <= message_size
}

pub spec fn covered(message: [u8], window: Window) -> [u8] {
  if fits(window, message.size) { message[window.offset..window.offset + window.size] } else { [] }
}

// Whether a station that reads the message through these windows ends up with exactly `memory`.
pub spec fn delivers(message: [u8], windows: [Window], memory: [u8]) -> Bool {
  (every window in windows { fits(window, message.size) })
    and windows.flat_map(window => covered(message, window)) == memory
}

// Whether the controller finds these readings in the message, where the table says they are.
pub spec fn carries(message: [u8], table: WindowTable, readings: [Field]) -> Bool {
  if table.readings is some(window) {
    fits(window, message.size) and covered(message, window) == reading_bytes(readings)
  } else {
    readings.size == 0
  }
}

// --- Slots ---

// The commands in `sent` are packed from offset 0, and a slot is a position in that list. This is
// the offset at which a slot starts.
pub spec fn slot_start(plant: Plant, sent: [CommandId], slot: Int) -> Int {
  if 0 <= slot <= sent.size { command_bytes(plant, sent[..slot]).size } else { 0 }
}

// The last slot that starts at or before this offset.
pub spec fn slot_at(plant: Plant, sent: [CommandId], offset: Int) -> Int {
  claim 0 <= result <= sent.size

  if sent.size == 0 or command_bytes(plant, sent).size <= offset { return sent.size }
  slot_at(plant, sent[..sent.size - 1], offset)
}

pub spec fn covers_whole_slots(plant: Plant, sent: [CommandId], window: Window) -> Bool {
  end = window.offset + window.size
  fits(window, command_bytes(plant, sent).size)
    and slot_start(plant, sent, slot_at(plant, sent, window.offset)) == window.offset
    and slot_start(plant, sent, slot_at(plant, sent, end)) == end
}

pub spec fn slots_under(plant: Plant, sent: [CommandId], window: Window) -> [Int] {
  range_list(slot_at(plant, sent, window.offset), slot_at(plant, sent, window.offset + window.size))
}

pub spec fn slots_taken(plant: Plant, sent: [CommandId], windows: [Window]) -> [Int] {
  windows.flat_map(window => slots_under(plant, sent, window))
}

pub spec fn slots_hold(sent: [CommandId], slots: [Int], wanted: [CommandId]) -> Bool {
  slots.size == wanted.size
    and every i, slot in slots { 0 <= slot < sent.size and sent[slot] == wanted[i] }
}

// Whether the windows cover the very commands that are wanted, in order. Unlike `delivers`, this
// isn't met by another command that happens to have the same value in the simulated pass.
pub spec fn selects(
  plant: Plant,
  sent: [CommandId],
  windows: [Window],
  wanted: [CommandId],
) -> Bool {
  (every window in windows { covers_whole_slots(plant, sent, window) })
    and slots_hold(sent, slots_taken(plant, sent, windows), wanted)
}

// Whether the controller sends real commands, and each station's windows select its own.
pub spec fn selects_all(plant: Plant, layout: Layout) -> Bool {
  all_exist(layout.commands, plant.commands.size)
    and layout.tables.size == plant.stations.size
    and every i, station in plant.stations {
      selects(plant, layout.commands, layout.tables[i].commands, station.commands)
    }
}

// --- Safety ---

pub spec fn are_apart(a: Window, b: Window) -> Bool {
  a.offset + a.size <= b.offset or b.offset + b.size <= a.offset
}

// Whether the table has a window of the right size for the readings, if there are any.
pub spec fn has_room(table: WindowTable, readings: [Field], message_size: Int) -> Bool {
  if table.readings is some(window) {
    fits(window, message_size) and window.size == reading_bytes(readings).size
  } else {
    readings.size == 0
  }
}

// Whether the writer's readings stay clear of the reader's commands.
pub spec fn spares_commands(writer: WindowTable, reader: WindowTable) -> Bool {
  if writer.readings is some(written) {
    every window in reader.commands { are_apart(written, window) }
  } else {
    true
  }
}

pub spec fn spares_readings(writer: WindowTable, earlier: WindowTable) -> Bool {
  if writer.readings is some(written) and earlier.readings is some(window) {
    are_apart(written, window)
  } else {
    true
  }
}

// Whether every field has its place, and no station writes on bytes that it, a later station or the
// controller needs.
pub spec fn is_safe(plant: Plant, layout: Layout) -> Bool {
  sent = command_bytes(plant, layout.commands)
  tables = layout.tables
  tables.size == plant.stations.size
    and sent.size <= layout.size
    and (every i, station in plant.stations {
      delivers(sent, tables[i].commands, command_bytes(plant, station.commands))
    })
    and (every i, station in plant.stations { has_room(tables[i], station.readings, layout.size) })
    and (every i in 0..tables.size {
      every j in i..tables.size { spares_commands(tables[i], tables[j]) }
    })
    and (every i in 0..tables.size {
      every j in 0..i { spares_readings(tables[i], tables[j]) }
    })
}

// Whether each station's readings lie wholly below those of every station before it.
pub spec fn readings_descend(tables: [WindowTable]) -> Bool {
  every j in 0..tables.size {
    every i in 0..j {
      if tables[i].readings is some(earlier) and tables[j].readings is some(later) {
        later.offset + later.size <= earlier.offset
      }
    }
  }
}

// --- Counting windows ---

pub spec fn windows_used(table: WindowTable) -> Int {
  table.commands.size + if table.readings is none { 0 } else { 1 }
}

// One for each direction that the station uses. No layout could do with fewer.
pub spec fn fewest_windows(station: Station) -> Int {
  min(station.commands.size, 1) + min(station.readings.size, 1)
}

// Whether the station at `first`, or a later one, takes this command.
pub spec fn is_needed(plant: Plant, first: Int, id: Int) -> Bool {
  any at in max(first, 0)..plant.stations.size {
    any listed in plant.stations[at].commands { listed == id }
  }
}

// The most windows that sharing can call for: one for each command that a later station takes too,
// and one for each gap around those, but never more than one for each command.
pub spec fn windows_to_share(command_count: Int, shared_count: Int) -> Int {
  min(command_count, 2 * shared_count + 1)
}

pub spec fn has_ample_windows(plant: Plant) -> Bool {
  every at, station in plant.stations {
    station.max_windows
      >= min(station.readings.size, 1) + windows_to_share(
        station.commands.size,
        station.commands.count(id => is_needed(plant, at + 1, id)),
      )
  }
}

// --- The declared order ---

// Where a command is declared. For a pack, that's where the latest-declared of its fields is.
pub spec fn declared_at(plant: Plant, id: CommandId) -> Int {
  members_of(plant.packs_of_several, id).max() else id
}

// Ties go by id, so a bit field by itself comes first, and then the packs as they're first taken.
pub spec fn is_in_declared_order(plant: Plant, ids: [CommandId]) -> Bool {
  every j in 0..ids.size {
    every i in 0..j {
      declared_at(plant, ids[i]) < declared_at(plant, ids[j])
        or (declared_at(plant, ids[i]) == declared_at(plant, ids[j]) and ids[i] < ids[j])
    }
  }
}

// Whether this has each command that a station takes, once, in the order of their declarations.
pub spec fn is_declared_order(plant: Plant, order: [CommandId]) -> Bool {
  is_in_declared_order(plant, order)
    and every id: CommandId { order.has(id) == is_needed(plant, 0, id) }
}

pub spec fn are_neighbors(order: [CommandId], id: CommandId, next: CommandId) -> Bool {
  any at in 1..order.size { order[at - 1] == id and order[at] == next }
}

// Whether this command on a list isn't right after the one before it in the order.
pub spec fn starts_window(order: [CommandId], ids: [CommandId], at: Int) -> Bool {
  not (0 < at < ids.size and are_neighbors(order, ids[at - 1], ids[at]))
}

// How many windows it takes to reach these commands in an order that has each of them once.
pub spec fn windows_needed(order: [CommandId], ids: [CommandId]) -> Int {
  range_list(0, ids.size).count(at => starts_window(order, ids, at))
}

pub spec fn can_reach(order: [CommandId], station: Station) -> Bool {
  (every id in station.commands { order.has(id) })
    and windows_needed(order, station.commands) + min(station.readings.size, 1)
      <= station.max_windows
}

// Each different list that some station has, and can't reach in this order.
pub spec fn lists_out_of_reach(plant: Plant, order: [CommandId]) -> [[CommandId]] {
  different_lists(plant.stations.filter(station => not can_reach(order, station)))
}

// --- Lengths ---

pub spec fn size_of(commands: [Field], id: Int) -> Int {
  if 0 <= id < commands.size { commands[id].value.size } else { 0 }
}

// The sum of every field on every station's list.
pub spec fn listed_size(commands: [Field], stations: [Station]) -> Int {
  stations.sum(
    station => station.commands.sum(id => size_of(commands, id))
      + station.readings.sum(reading => reading.value.size)
  )
}

// The bytes on these stations' lists of commands. A shared command counts on each list that has it.
pub spec fn listed_commands(plant: Plant, stations: [Station]) -> Int {
  stations.sum(station => command_bytes(plant, station.commands).size)
}

pub spec fn listed_readings(stations: [Station]) -> Int {
  stations.sum(station => reading_bytes(station.readings).size)
}

// The message's length if it sent these commands, and no reading reused their bytes.
pub spec fn size_with_readings_apart(plant: Plant, sent: [CommandId]) -> Int {
  command_bytes(plant, sent).size + listed_readings(plant.stations)
}

// These stations' lists of commands, leaving out any that has the same commands in the same order
// as an earlier one.
pub spec fn different_lists(stations: [Station]) -> [[CommandId]] {
  claim every station in stations { result.has(station.commands) }
  claim every list in result {
    any station in stations { station.commands == list }
  }

  claim has_no_repeats(result)

  last = stations.last() else return []
  earlier = different_lists(stations[..stations.size - 1])
  if earlier.has(last.commands) { earlier } else { earlier + [last.commands] }
}

pub spec fn size_of_lists(plant: Plant, lists: [[CommandId]]) -> Int {
  lists.sum(list => command_bytes(plant, list).size)
}

// The message's length if it sent each different list once, and no reading reused their bytes.
pub spec fn size_by_lists(plant: Plant) -> Int {
  size_of_lists(plant, different_lists(plant.stations)) + listed_readings(plant.stations)
}

// The message's length if it sent the order and then those lists, and no reading reused any bytes.
pub spec fn size_with_copies(plant: Plant, order: [CommandId]) -> Int {
  size_with_readings_apart(plant, order) + size_of_lists(plant, lists_out_of_reach(plant, order))
}

// The most that's in use at one station, from `first` on: its commands and those of later stations,
// and its readings and those of earlier ones.
pub spec fn peak_use(plant: Plant, first: Int) -> Int {
  decreases plant.stations.size - first

  if not 0 <= first < plant.stations.size { return 0 }
  in_use =
    listed_commands(plant, plant.stations[first..]) + listed_readings(plant.stations[..first + 1])
  max(in_use, peak_use(plant, first + 1))
}

// The bytes of the commands that the station at `first` or a later one takes, each counted once.
pub spec fn needed_commands(plant: Plant, first: Int) -> Int {
  range_list(0, plant.commands.size)
    .sum(id => if is_needed(plant, first, id) { size_of(plant.commands, id) } else { 0 })
}

// This is `peak_use` with each command counted once. All of those bytes have to be in the message
// at the same time, so no layout could be shorter.
pub spec fn peak_need(plant: Plant, first: Int) -> Int {
  decreases plant.stations.size - first

  if not 0 <= first < plant.stations.size { return 0 }
  needed = needed_commands(plant, first) + listed_readings(plant.stations[..first + 1])
  max(needed, peak_need(plant, first + 1))
}
