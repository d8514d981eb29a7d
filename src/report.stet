// Writes a layout out for people to read.
part proofs/report

import unicode { Align }
import ./layout { Layout, WindowTable }
import ./plant { Plant, Station, size_without_reuse_is_listed }
import ./printed { copies_sent, mapped_size, repeat_lines, shows_table, size_line, table_heading }
import ./rules { all_exist, command_bytes, covered, delivers, is_safe, windows_used }
import ./window { Window }

const window_alignments: [Align; 4] = [:left, :right, :right, :right]

pub fn summary(plant: Plant, layout: Layout) -> Text {
  proved require all_exist(layout.commands, plant.commands.size)
  claim never panics
  claim result == size_line(plant, layout) + repeat_lines(plant, layout, plant.commands.size)

  proof size_without_reuse_is_listed(plant)
  without_reuse = plant.size_without_reuse.with_commas()
  var text = "Message: {layout.size.with_noun("byte")} ({without_reuse} with no reuse)\n"

  var times_sent = List.filled(plant.commands.size, 0)
  for at, id in layout.commands {
    invariant every i, times in times_sent { times == copies_sent(plant, layout.commands[..at], i) }

    members = plant.members(id)
    for done, member in members {
      invariant times_sent.size == plant.commands.size and every i, times in times_sent {
        times
          == copies_sent(plant, layout.commands[..at], i)
            + Int(any other in members[..done] { other == i })
      }

      times_sent[member] += 1
    }
  }

  for id, times in times_sent {
    invariant text == size_line(plant, layout) + repeat_lines(plant, layout, id)

    if times <= 1 { continue }

    // Only declared commands are counted, so a pack here has one bit field. That's also sent again
    // for being in different packs, so its line gives no reason.
    text.add(match plant.commands[id].kind {
      :byte_field(name) => "  {name} is sent {times.with_commas()} times, to save windows\n"
      :pack(bit_fields) => "  {bit_fields[0].name} is sent {times.with_commas()} times\n"
    })
  }

  text
}

pub fn window_tables(plant: Plant, layout: Layout) -> Text {
  proved require is_safe(plant, layout)
  claim never panics
  claim result
    == "\nWindow tables\n" + range_list(0, plant.stations.size)
      .flat_map(at => window_table(plant.stations[at], layout.tables[at]).bytes)

  var text = "\nWindow tables\n"
  for at, station in plant.stations {
    proof memory_is_small(plant, layout, at)
    text.add(window_table(station, layout.tables[at]))
  }

  text
}

fn window_table(station: Station, table: WindowTable) -> Text {
  proved require has_local_offsets(table.commands)
  claim result
    == table_heading(station, table)
      + if windows_used(table) == 0 {
        ""
      } else {
        indented_table(window_rows(table), window_alignments)
      }

  supported = station.max_windows.with_noun("window")
  heading = "  {station.name} uses {table.count()} of {supported}\n"
  if table.count() == 0 { return heading }

  heading + indented_table(window_rows(table), window_alignments)
}

// A window's local offset is its place in the station's command memory, or in its reading memory.
fn window_rows(table: WindowTable) -> List<List<Text>> {
  proved require has_local_offsets(table.commands)
  claim shows_table(result, table)

  var rows: List<List<Text>> = [["maps", "offset", "size", "local"]], local = 0
  for window in table.commands {
    rows.push(["commands", "{window.offset}", "{window.size}", "{local}"])
    local += window.size
  }

  if table.readings is some(window) {
    rows.push(["readings", "{window.offset}", "{window.size}", "0"])
  }

  rows
}

pub fn indented_table(rows: [List<Text>], alignments: [Align]) -> Text {
  var text = ""
  for line in unicode.format_table(rows, alignments).lines() { text.add("    {line}\n") }
  text
}
