// Builds small plants from generated values.
import ./parse
import ./plant { Plant }

pub type FieldSize = Int where 1 <= it <= 5
pub type SpareWindows = Int where 0 <= it <= 3

pub data StationShape {
  commands: List<FieldSize>,
  readings: List<FieldSize>,
  spare_windows: SpareWindows,  // How many it has beyond the fewest that it could work with.
}

pub fn plant_text(stations: [StationShape]) -> Text {
  var text = ""
  for at, station in stations {
    fewest = min(station.commands.size, 1) + min(station.readings.size, 1)
    text.add("station s{at} windows {fewest + station.spare_windows}\n")
    for i, size in station.commands { text.add("command c{i} {size}\n") }
    for i, size in station.readings { text.add("reading r{i} {size}\n") }
  }

  text
}

pub fn sample_plant(stations: [StationShape]) -> Plant { parse.parse(plant_text(stations)) }
