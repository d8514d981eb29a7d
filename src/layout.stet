// Decides where each field goes in the message.
//
// The message holds two stacks that face each other. The commands start at offset 0, with the last
// station's first, so that each station in turn finishes with those on top. The readings start at
// the message's end and grow downward, into the bytes that the commands have given up.
//
//   leaving the controller   | c commands | b commands | a commands |   unused   |
//   after station a          | c commands | b commands |    free    | a readings |
//   after station b          | c commands |    free    | b readings | a readings |
//
// The free bytes are always in one piece, so none is lost to fragmentation, and a station's
// readings never need more than one window.
import ./command_stack { CommandStack }
import ./plant { CommandId, Plant, Station, total_size }
import ./window { Window }

// A station's windows. Its command windows, one after another, fill its command memory.
pub data WindowTable { commands: List<Window>, readings: Window? }

pub fn WindowTable.count(self) -> Int { @commands.size + Int(@readings is not none) }

pub data Layout {
  size: Int,
  commands: List<CommandId>,  // What the controller sends, from offset 0 and with no gaps.
  tables: List<WindowTable>,  // One for each station.
}

pub data TooFewWindows { station: Text, needed: Int, supported: Int }

pub fn plan(plant: Plant) -> Layout {
  for station in plant.stations { check_windows(station) }

  var stack = CommandStack.new(), size = 0
  var tables = List.filled(plant.stations.size, WindowTable { commands: [], readings: none })
  var readings_size = plant.stations.sum(station => total_size(station.readings))
  for at, station in reverse plant.stations {
    max_windows = station.max_windows - Int(not station.readings.is_empty())
    tables[at].commands = stack.add_station(plant, station.commands, max_windows)

    // At this station, the message has to hold its commands and those of the later stations, as
    // well as its readings and those of the earlier ones.
    size = max(size, stack.size() + readings_size)
    readings_size -= total_size(station.readings)
  }

  place_readings(plant.stations, size, edit tables)
  Layout { size, commands: stack.ids, tables }
}

// A window maps in one direction, so a station needs one for each kind of field that it has.
fn check_windows(station: Station) {
  needed = Int(not station.commands.is_empty()) + Int(not station.readings.is_empty())
  if station.max_windows < needed {
    fail TooFewWindows { station: station.name, needed, supported: station.max_windows }
  }
}

fn place_readings(stations: [Station], message_size: Int, edit tables: [WindowTable]) {
  var offset = message_size
  for at, station in stations {
    if station.readings.is_empty() { continue }
    size = total_size(station.readings)
    offset -= size
    tables[at].readings = Window { offset, size }
  }
}
