// Builds small plants from generated values.
import ./parse
import ./plant { Field, Plant }

pub type FieldSize = Int where 1 <= it <= 5
pub type SpareWindows = Int where 0 <= it <= 3

// With only four shared commands, stations often list the same ones. They have 1 to 4 bytes.
pub type SharedName = Int where 1 <= it <= 4
pub type Command = own(FieldSize) | common(SharedName)

pub data StationShape {
  commands: List<Command>,
  readings: List<FieldSize>,
  spare_windows: SpareWindows,  // How many it has beyond the fewest that it could work with.
}

pub fn plant_text(stations: [StationShape]) -> Text {
  var text = "", in_use = Set<SharedName>()
  for at, station in stations {
    fewest = min(station.commands.size, 1) + min(station.readings.size, 1)
    text.add("station s{at} windows {fewest + station.spare_windows}\n")
    var taken = Set<SharedName>()
    for i, command in station.commands {
      match command {
        :own(size) => text.add("command c{i} {size}\n")
        :common(name) => if taken.add(name) { text.add("command shared{name}\n") }
      }
    }

    in_use.add_all(taken)
    for i, size in station.readings { text.add("reading r{i} {size}\n") }
  }

  in_use.map(name => "shared shared{name} {name}\n").join("") + text
}

pub fn sample_plant(stations: [StationShape]) -> Plant { parse.parse(plant_text(stations)) }

pub fn name_of(byte_field: Field) -> Text {
  :byte_field(name) = byte_field.kind else panic("a pack has no name")
  name
}
