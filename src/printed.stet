// What the report has to say about a layout, for the claims. Nothing here is built.
import codec
import ./layout { Layout, WindowTable }
import ./plant { Field, Plant, Station }
import ./rules {
  listed_commands, listed_readings, reading_bytes, slot_start, slots_taken, windows_used,
}
import ./window { Window }

spec fn counted(number: Int, noun: [u8]) -> [u8] {
  decimal_with_commas(number) + " " + noun + if number == 1 { "" } else { "s" }
}

pub spec fn size_line(plant: Plant, layout: Layout) -> [u8] {
  listed = listed_commands(plant, plant.stations) + listed_readings(plant.stations)
  "Message: "
    + counted(layout.size, "byte")
    + " ("
    + decimal_with_commas(listed)
    + " with no reuse)\n"
}

// A line for each of the first `count` commands that's sent more than once.
pub spec fn repeat_lines(plant: Plant, layout: Layout, count: Int) -> [u8] {
  if not 0 < count <= plant.commands.size { return [] }
  earlier = repeat_lines(plant, layout, count - 1)
  times = layout.commands.count(id => id == count - 1)
  if times <= 1 { return earlier }
  earlier
    + "  "
    + plant.commands[count - 1].name
    + " is sent "
    + decimal_with_commas(times)
    + " times, to save windows\n"
}

pub spec fn table_heading(station: Station, table: WindowTable) -> [u8] {
  "  "
    + station.name
    + " uses "
    + signed_decimal(windows_used(table))
    + " of "
    + counted(station.max_windows, "window")
    + "\n"
}

pub spec fn mapped_size(windows: [Window]) -> Int { windows.sum(window => window.size) }

pub spec fn shows_window(row: [Text], maps: [u8], window: Window, local: Int) -> Bool {
  row.size == 4
    and row[0] == maps
    and row[1] == signed_decimal(window.offset)
    and row[2] == signed_decimal(window.size)
    and row[3] == signed_decimal(local)
}

// Whether the rows are the columns' titles, and then each of the table's windows in order.
pub spec fn shows_table(rows: [List<Text>], table: WindowTable) -> Bool {
  rows.size == 1 + windows_used(table)
    and rows[0] == ["maps", "offset", "size", "local"]
    and (every i, window in table.commands {
      shows_window(rows[1 + i], "commands", window, mapped_size(table.commands[..i]))
    })
    and if table.readings is some(window) {
      shows_window(rows[rows.size - 1], "readings", window, 0)
    } else {
      true
    }
}

// Whether a row of the trace starts with this action, and the field's name, offset and value.
pub spec fn shows_field(row: [Text], action: [u8], name: [u8], offset: Int, value: [u8]) -> Bool {
  row.size >= 4
    and row[0] == action
    and row[1] == name
    and row[2] == "at " + signed_decimal(offset)
    and row[3]
      == if value.size > 16 { codec.hex_of(value[..16]) + "..." } else { codec.hex_of(value) }
}

// Whether there's a row for each of the station's commands, with the offset at which its windows
// find that command.
pub spec fn shows_commands(rows: [List<Text>], plant: Plant, layout: Layout, at: Int) -> Bool {
  if not 0 <= at < min(plant.stations.size, layout.tables.size) { return false }
  wanted = plant.stations[at].commands
  slots = slots_taken(plant, layout.commands, layout.tables[at].commands)
  rows.size == wanted.size and slots.size == wanted.size and every i, id in wanted {
    id < plant.commands.size
      and shows_field(
        rows[i],
        "takes",
        plant.commands[id].name,
        slot_start(plant, layout.commands, slots[i]),
        plant.commands[id].value,
      )
  }
}

// Where one of a station's readings lies in the message: in its window, after those listed above
// it.
pub spec fn reading_offset(readings: [Field], table: WindowTable, i: Int) -> Int {
  if table.readings is some(window) and 0 <= i <= readings.size {
    window.offset + reading_bytes(readings[..i]).size
  } else {
    0
  }
}

pub spec fn shows_readings(
  rows: [List<Text>],
  action: [u8],
  readings: [Field],
  table: WindowTable,
) -> Bool {
  rows.size == readings.size and every i, reading in readings {
    shows_field(rows[i], action, reading.name, reading_offset(readings, table, i), reading.value)
  }
}
