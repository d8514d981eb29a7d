// What the report has to say about a layout, for the claims. Nothing here is built.
import codec
import ./layout { Layout, WindowTable }
import ./plant { BitField, CommandId, Field, Plant, Station }
import ./rules {
  all_bits, declared_name, listed_commands, listed_readings, members_of, reading_bytes, slot_start,
  slots_taken, windows_used,
}
import ./trace { Rows }
import ./window { Window }

spec fn counted(number: Int, noun: [u8]) -> [u8] {
  decimal_with_commas(number) + " " + noun + if number == 1 { "" } else { "s" }
}

pub spec fn size_line(plant: Plant, layout: Layout) -> [u8] {
  listed = listed_commands(plant, plant.stations) + listed_readings(plant.stations)
  "Message: "
    + counted(layout.size, "byte")
    + " ("
    + decimal_with_commas(listed)
    + " with no reuse)\n"
}

// How often a declared command is in the message, by itself or in a pack.
pub spec fn copies_sent(plant: Plant, sent: [CommandId], declared: Int) -> Int {
  sent.count(id => any member in members_of(plant.packs_of_several, id) { member == declared })
}

// A line for each of the first `count` commands that's sent more than once.
pub spec fn repeat_lines(plant: Plant, layout: Layout, count: Int) -> [u8] {
  if not 0 < count <= plant.commands.size { return [] }
  earlier = repeat_lines(plant, layout, count - 1)
  times = copies_sent(plant, layout.commands, count - 1)
  if times <= 1 { return earlier }
  earlier
    + "  "
    + declared_name(plant.commands[count - 1])
    + " is sent "
    + decimal_with_commas(times)
    + if plant.commands[count - 1].kind is :pack(_) {
      " times\n"
    } else {
      " times, to save windows\n"
    }
}

pub spec fn table_heading(station: Station, table: WindowTable) -> [u8] {
  "  "
    + station.name
    + " uses "
    + signed_decimal(windows_used(table))
    + " of "
    + counted(station.max_windows, "window")
    + "\n"
}

pub spec fn mapped_size(windows: [Window]) -> Int { windows.sum(window => window.size) }

pub spec fn shows_window(row: [Text], maps: [u8], window: Window, local: Int) -> Bool {
  row.size == 4
    and row[0] == maps
    and row[1] == signed_decimal(window.offset)
    and row[2] == signed_decimal(window.size)
    and row[3] == signed_decimal(local)
}

// Whether the rows are the columns' titles, and then each of the table's windows in order.
pub spec fn shows_table(rows: [List<Text>], table: WindowTable) -> Bool {
  rows.size == 1 + windows_used(table)
    and rows[0] == ["maps", "offset", "size", "local"]
    and (every i, window in table.commands {
      shows_window(rows[1 + i], "commands", window, mapped_size(table.commands[..i]))
    })
    and if table.readings is some(window) {
      shows_window(rows[rows.size - 1], "readings", window, 0)
    } else {
      true
    }
}

// Whether a row of the trace starts with this action, and the field's name, offset and value.
pub spec fn shows_field(row: [Text], action: [u8], name: [u8], offset: Int, value: [u8]) -> Bool {
  row.size >= 4
    and row[0] == action
    and row[1] == name
    and row[2] == "at " + signed_decimal(offset)
    and row[3]
      == if value.size > 16 { codec.hex_of(value[..16]) + "..." } else { codec.hex_of(value) }
}

// Whether these are a digit for each bit, with the highest first.
pub spec fn shows_bits(digits: [u8], bits: [Bool]) -> Bool {
  digits.size == bits.size and every i, digit in digits {
    digit == if bits[bits.size - 1 - i] { '1' } else { '0' }
  }
}

// The same for a bit field, whose lowest bit is this many bits into the message.
pub spec fn shows_bit_field(row: [Text], action: [u8], field: BitField, address: Int) -> Bool {
  row.size >= 4
    and row[0] == action
    and row[1] == field.name
    and row[2] == "at " + signed_decimal(address / 8) + "." + signed_decimal(address % 8)
    and shows_bits(row[3], field.bits)
}

// Whether these are the one row of a byte field at this offset, or a row for each field of a pack.
pub spec fn shows_rows(rows: [List<Text>], action: [u8], field: Field, offset: Int) -> Bool {
  match field.kind {
    :byte_field(name) => rows.size == 1 and shows_field(rows[0], action, name, offset, field.value)
    :pack(bit_fields) => rows.size == bit_fields.size and every i, bit_field in bit_fields {
      shows_bit_field(rows[i], action, bit_field, 8 * offset + all_bits(bit_fields[..i]).size)
    }
  }
}

// Whether there are rows for each of the station's commands, with the offset at which its windows
// find that command.
pub spec fn shows_commands(rows: [Rows], plant: Plant, layout: Layout, at: Int) -> Bool {
  if not 0 <= at < min(plant.stations.size, layout.tables.size) { return false }
  wanted = plant.stations[at].commands
  slots = slots_taken(plant, layout.commands, layout.tables[at].commands)
  rows.size == wanted.size and slots.size == wanted.size and every i, id in wanted {
    id < plant.commands.size
      and shows_rows(
        rows[i],
        "takes",
        plant.commands[id],
        slot_start(plant, layout.commands, slots[i]),
      )
  }
}

// Where one of a station's readings lies in the message: in its window, after those listed above
// it.
pub spec fn reading_offset(readings: [Field], table: WindowTable, i: Int) -> Int {
  if table.readings is some(window) and 0 <= i <= readings.size {
    window.offset + reading_bytes(readings[..i]).size
  } else {
    0
  }
}

pub spec fn shows_readings(
  rows: [Rows],
  action: [u8],
  readings: [Field],
  table: WindowTable,
) -> Bool {
  rows.size == readings.size and every i, reading in readings {
    shows_rows(rows[i], action, reading, reading_offset(readings, table, i))
  }
}

// A line of the address list, for a field whose lowest bit is this many bits into the message.
pub spec fn address_line(kind: [u8], name: [u8], address: Int, bits: Int) -> [u8] {
  kind
    + ","
    + (if name.has(',') or name.has('"') { "\"" + name.replace("\"", "\"\"") + "\"" } else { name })
    + ","
    + signed_decimal(address / 8)
    + ","
    + signed_decimal(address % 8)
    + ","
    + signed_decimal(bits)
    + "\n"
}

// A line for each of these bit fields, which start a pack at this offset.
pub spec fn pack_lines(kind: [u8], fields: [BitField], offset: Int) -> [u8] {
  last = fields.last() else return []
  earlier = fields[..fields.size - 1]
  pack_lines(kind, earlier, offset)
    + address_line(kind, last.name, 8 * offset + all_bits(earlier).size, last.bits.size)
}

pub spec fn field_lines(kind: [u8], field: Field, offset: Int) -> [u8] {
  match field.kind {
    :byte_field(name) => address_line(kind, name, 8 * offset, 8 * field.value.size)
    :pack(bit_fields) => pack_lines(kind, bit_fields, offset)
  }
}

// The lines for the first `count` slots that the controller sends.
pub spec fn command_lines(plant: Plant, sent: [CommandId], count: Int) -> [u8] {
  if not (0 < count <= sent.size and sent[count - 1] < plant.commands.size) { return [] }
  command_lines(plant, sent, count - 1)
    + field_lines("command", plant.commands[sent[count - 1]], slot_start(plant, sent, count - 1))
}

// The lines for a station's first `count` readings.
pub spec fn reading_lines(readings: [Field], table: WindowTable, count: Int) -> [u8] {
  if not 0 < count <= readings.size { return [] }
  reading_lines(readings, table, count - 1)
    + field_lines("reading", readings[count - 1], reading_offset(readings, table, count - 1))
}

// The lines for the readings of the last station, and so on back to the one at `first`.
pub spec fn station_lines(plant: Plant, layout: Layout, first: Int) -> [u8] {
  decreases plant.stations.size - first

  if not 0 <= first < min(plant.stations.size, layout.tables.size) { return [] }
  readings = plant.stations[first].readings
  station_lines(plant, layout, first + 1)
    + reading_lines(readings, layout.tables[first], readings.size)
}
