import ./parse { parse }
import ./samples { FieldSize, StationShape, name_of, plant_text, sample_plant }

test "a reading takes the bytes of an earlier station's commands" {
  layout = plan(parse("""
    station crusher windows 2
      command speed 4
      reading load 1
    station belt windows 2
      command run 1
      reading weight 3
    """))
  expect layout == Layout {
    size: 6,
    commands: [1, 0],
    tables: [
      WindowTable {
        commands: [Window { offset: 1, size: 4 }],
        readings: Window { offset: 5, size: 1 },
      },
      WindowTable {
        commands: [Window { offset: 0, size: 1 }],
        readings: Window { offset: 2, size: 3 },
      },
    ],
  }
}

test "a station doesn't write over its own commands" {
  expect plan(parse("station a windows 2\ncommand x 4\nreading y 4")).size == 8
}

test "sensors ahead of the actuators have nothing to reuse, and those behind them do" {
  sensor = "station sensor windows 1\nreading y 4\n"
  actuator = "station actuator windows 1\ncommand x 4\n"
  expect plan(parse(sensor + actuator)).size == 8
  expect plan(parse(actuator + sensor)).size == 4
}

test "a plant with no fields has an empty message" {
  expect plan(parse(each("", "station coupler windows 0"))).size == 0
}

test "a station needs a window for each direction that it uses" {
  expect plan(parse("station a windows 1\ncommand x 1\nreading y 1")) fails TooFewWindows {
    station: "a",
    needed: 2,
    supported: 1,
  }

  expect plan(parse("station a windows 0\n{each("command", "reading")} x 1")) fails TooFewWindows {
    station: "a",
    needed: 1,
    supported: 0,
  }
}

// No layout can be shorter than the most that the message has to hold at one station: the commands
// that it or a later station takes, and the readings that it or an earlier one writes.
fn shortest_possible(plant: Plant) -> Int {
  var shortest = 0
  for at in 0..plant.stations.size {
    var needed = 0
    for id, command in plant.commands {
      if plant.stations[at..].any(later => later.commands.has(id)) { needed += command.value.size }
    }

    for earlier in plant.stations[..at + 1] {
      for reading in earlier.readings { needed += reading.value.size }
    }

    shortest = max(shortest, needed)
  }

  shortest
}

test "with windows to spare, the message is as short as any could be" (
  stations: List<StationShape>,
) {
  sample = sample_plant(stations)
  roomy = sample.stations.map(station => Station {
    ..station,
    max_windows: station.max_windows + station.commands.size,
  })

  plant = Plant.of(sample.commands, roomy) else panic("its fields are the same")
  expect plan(plant).size == shortest_possible(plant)
}

// The claims about sharing only apply to a plant with ample windows, and this has just enough.
fn with_ample_windows(plant: Plant) -> Plant {
  var stations = copy plant.stations
  for at, edit station in stations {
    later = plant.stations[at + 1..].flat_map(next => next.commands)
    shared_count = station.commands.count(id => later.has(id))
    station.max_windows =
      min(station.commands.size, 2 * shared_count + 1) + min(station.readings.size, 1)
  }

  Plant.of(plant.commands, stations) else panic("its fields are the same")
}

test "with just enough windows, each command is sent exactly once" (stations: List<StationShape>) {
  plant = with_ample_windows(sample_plant(stations))
  expect plan(plant).commands.sorted() == List.filled_by(plant.commands.size, id => CommandId(id))
}

test "however few the windows, only commands that are sent again make the stacks longer" (
  stations: List<StationShape>,
) {
  plant = sample_plant(stations)
  stacked = stack_commands(plant)
  sent_again = plant.command_size(stacked.commands) - total_size(plant.commands)
  expect stacked.size - shortest_possible(plant) <= sent_again
  expect shortest_possible(plant) <= plan(plant).size <= stacked.size <= plant.size_without_reuse
}

test "a shared command stays in the message until its last reader" {
  layout = plan(parse("""
    shared stop 2
    station a windows 1
      command stop
    station b windows 1
      reading early 2
    station c windows 1
      command stop
    station d windows 1
      reading late 2
    """))
  expect layout.size == 4 and layout.commands == [0]
  expect layout.tables[1].readings == Window { offset: 2, size: 2 }
  expect layout.tables[3].readings == Window { offset: 0, size: 2 }
}

test "no station gets more windows than it supports" (stations: List<StationShape>) {
  plant = sample_plant(stations)
  for at, table in plan(plant).tables { expect table.count() <= plant.stations[at].max_windows }
}

test "a plant whose commands fit as they're declared doesn't get a longer message" {
  layout = plan(parse("""
    shared feed 100
    shared water 100
    station logger windows 1
      command feed
      command water
    station feeder windows 1
      command feed
    station pump windows 1
      command water
    """))
  expect layout.size == 200
}

test "a shared command isn't sent again just to have a station's own below it" {
  layout = plan(parse("""
    shared recipe 100
    station mill windows 1
      command speed 1
      command recipe
    station cyclone windows 1
      command recipe
    """))
  expect layout.size == 101
}

test "readings still reuse the commands' bytes when those have been put in another order" {
  layout = plan(parse("""
    shared recipe 100
    station mill windows 1
      command speed 1
      command recipe
    station cyclone windows 1
      command recipe
    station sump windows 1
      reading level 60
    """))
  expect layout.size == 101 and layout.tables[2].readings == Window { offset: 41, size: 60 }
}

// The next tests start from a message with no reuse, which has each field once, and build a plant
// that it serves. A slot is a command's position in that message.
type Slot = Int where 0 <= it < 8
data SlotRun { first: Slot, last: Slot }
data KnownStation { runs: List<SlotRun>, reading: FieldSize? }

// The slots that a station takes, each of them once.
fn KnownStation.slots(self) -> List<Int> {
  var slots = List<Int>()
  for run in @runs {
    for slot in min(run.first, run.last)..=max(run.first, run.last) { slots.push_unique(slot) }
  }

  slots
}

fn windows_for(slots: [Int]) -> Int {
  var windows = 0
  for at, slot in slots {
    if at == 0 or slots[at - 1] != slot - 1 { windows += 1 }
  }

  windows
}

// The file declares the slots' commands in the order of `declared`.
fn expect_no_longer_than_known(
  stations: [KnownStation],
  declared: [Int],
  command_windows: fn([Int]) -> Int,
) {
  var text = "", known_size = 0
  for slot in declared {
    if not stations.any(station => station.slots().has(slot)) { continue }
    size = 1 + slot % 3
    text.add("shared c{slot} {size}\n")
    known_size += size
  }

  for at, station in stations {
    windows = command_windows(station.slots()) + Int(station.reading is not none)
    text.add("station s{at} windows {windows}\n")
    for slot in station.slots() { text.add("command c{slot}\n") }
    if station.reading is some(size) {
      text.add("reading r {size}\n")
      known_size += size
    }
  }

  expect plan(parse(text)).size <= known_size
}

test "the message is no longer than each field once, if the file's order suits the windows" (
  stations: List<KnownStation>,
) {
  expect_no_longer_than_known(stations, List.filled_by(8, slot => slot), windows_for)
}

test "with one window for all commands or one for each, that holds if any order suits them" (
  stations: List<KnownStation>,
  ranks: [u8; 8],
) {
  declared = List.filled_by(8, slot => slot).sorted_by(slot => ranks[slot])
  expect_no_longer_than_known(stations, declared, slots => {
    if windows_for(slots) == 1 { 1 } else { slots.size }
  })
}

// Writes each byte field of up to 4 bytes as two bit fields, which make one pack of its size.
fn as_packs(text: Str) -> Text {
  lines = text.lines().map(line => match line.words().list() {
    ["command", name] => "command {name}_low\ncommand {name}_high"
    [kind, name, size] if size.to_int() is some(bytes) and bytes <= 4 => {
      "{kind} {name}_low 3 bits\n{kind} {name}_high {8 * bytes - 3} bits"
    }
    else => "{line}"
  })

  lines.join("\n")
}

test "a pack is placed just as a byte field of its size would be" (stations: List<StationShape>) {
  text = plant_text(stations)
  of_bytes = plan(parse(text))
  of_packs = plan(parse(as_packs(text)))
  expect of_packs.size == of_bytes.size and of_packs.tables == of_bytes.tables
}

test "two kinds of station need two lists, even if they're cabled by turns" {
  var text = "shared stop 1\nshared clock 4\nshared speed 2\nshared rate 2\n"
  for at in 0..100 {
    text.add("station s{at} windows 1\ncommand stop\ncommand clock\n")
    text.add(if at % 2 == 0 { "command speed\n" } else { "command rate\n" })
  }

  expect plan(parse(text)).size == 14
}

test "one odd station doesn't undo the sharing of the others" {
  var text = ""
  for number in 0..119 { text.add("shared g{number} 2\n") }
  for at in 0..100 {
    text.add("station s{at} windows 1\n")
    for number in at..at + 20 { text.add("command g{number}\n") }
  }

  expect plan(parse(text)).size == 238
  expect plan(parse(text + "station odd windows 1\ncommand g1\ncommand g0")).size == 242
}

test "a command that only an odd station takes is just sent in that station's copy" {
  plant = parse("""
    shared a 1
    shared b 1
    shared c 1
    shared d 1
    station odd windows 1
      command c
      command own 9
      command a
    station p windows 1
      command a
      command b
      command c
    station q windows 1
      command b
      command c
      command d
    """)
  expect plan(plant).commands.map(id => name_of(plant.commands[id])).join(" ")
    == "a b c d c odd/own a"
}
