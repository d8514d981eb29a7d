// What the report has to say about a layout, for the claims. Nothing here is built.
import ./layout { Layout, WindowTable }
import ./plant { Plant, Station }
import ./rules { listed_commands, listed_readings, windows_used }
import ./window { Window }

spec fn counted(number: Int, noun: [u8]) -> [u8] {
  decimal_with_commas(number) + " " + noun + if number == 1 { "" } else { "s" }
}

pub spec fn size_line(plant: Plant, layout: Layout) -> [u8] {
  listed = listed_commands(plant, plant.stations) + listed_readings(plant.stations)
  "Message: "
    + counted(layout.size, "byte")
    + " ("
    + decimal_with_commas(listed)
    + " with no reuse)\n"
}

// A line for each of the first `count` commands that's sent more than once.
pub spec fn repeat_lines(plant: Plant, layout: Layout, count: Int) -> [u8] {
  if not 0 < count <= plant.commands.size { return [] }
  earlier = repeat_lines(plant, layout, count - 1)
  times = layout.commands.count(id => id == count - 1)
  if times <= 1 { return earlier }
  earlier
    + "  "
    + plant.commands[count - 1].name
    + " is sent "
    + decimal_with_commas(times)
    + " times, to save windows\n"
}

pub spec fn table_heading(station: Station, table: WindowTable) -> [u8] {
  "  "
    + station.name
    + " uses "
    + signed_decimal(windows_used(table))
    + " of "
    + counted(station.max_windows, "window")
    + "\n"
}

pub spec fn mapped_size(windows: [Window]) -> Int { windows.sum(window => window.size) }

pub spec fn shows_window(row: [Text], maps: [u8], window: Window, local: Int) -> Bool {
  row.size == 4
    and row[0] == maps
    and row[1] == signed_decimal(window.offset)
    and row[2] == signed_decimal(window.size)
    and row[3] == signed_decimal(local)
}

// Whether the rows are the columns' titles, and then each of the table's windows in order.
pub spec fn shows_table(rows: [List<Text>], table: WindowTable) -> Bool {
  rows.size == 1 + windows_used(table)
    and rows[0] == ["maps", "offset", "size", "local"]
    and (every i, window in table.commands {
      shows_window(rows[1 + i], "commands", window, mapped_size(table.commands[..i]))
    })
    and if table.readings is some(window) {
      shows_window(rows[rows.size - 1], "readings", window, 0)
    } else {
      true
    }
}
