// Writes a layout out for people to read.
import unicode { Align }
import ./layout { Layout, WindowTable }
import ./plant { Plant, Station }

pub fn summary(plant: Plant, layout: Layout) -> Text {
  without_reuse = plant.size_without_reuse.with_commas()
  var text = "Message: {layout.size.with_noun("byte")} ({without_reuse} with no reuse)\n"

  var times_sent = List.filled(plant.commands.size, 0)
  for id in layout.commands { times_sent[id] += 1 }
  for id, times in times_sent {
    if times > 1 {
      text.add("  {plant.commands[id].name} is sent {times.with_commas()} times, to save windows\n")
    }
  }

  text
}

pub fn window_tables(plant: Plant, layout: Layout) -> Text {
  var text = "\nWindow tables\n"
  for at, station in plant.stations { text.add(window_table(station, layout.tables[at])) }
  text
}

// A window's local offset is its place in the station's command memory, or in its reading memory.
fn window_table(station: Station, table: WindowTable) -> Text {
  supported = station.max_windows.with_noun("window")
  heading = "  {station.name} uses {table.count()} of {supported}\n"
  if table.count() == 0 { return heading }

  var rows: List<List<Text>> = [["maps", "offset", "size", "local"]], local = 0
  for window in table.commands {
    rows.push(["commands", "{window.offset}", "{window.size}", "{local}"])
    local += window.size
  }

  if table.readings is some(window) {
    rows.push(["readings", "{window.offset}", "{window.size}", "0"])
  }

  heading + indented_table(rows, [:left, :right, :right, :right])
}

pub fn indented_table(rows: [List<Text>], alignments: [Align]) -> Text {
  var text = ""
  for line in unicode.format_table(rows, alignments).lines() { text.add("    {line}\n") }
  text
}
