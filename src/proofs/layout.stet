part of layout

// Whether every station has a window for each direction that it uses.
spec fn can_be_served(plant: Plant) -> Bool {
  every station in plant.stations { station.max_windows >= fewest_windows(station) }
}

// Whether the table's command windows all end at or below `limit`.
spec fn reads_below(table: WindowTable, limit: Int) -> Bool {
  every window in table.commands { window.offset + window.size <= limit }
}

// Whether a station has no readings' window yet, but has one left for them, and reads below the
// place where they will start.
spec fn leaves_room(table: WindowTable, stations: [Station], at: Int, message_size: Int) -> Bool {
  0 <= at < stations.size
    and table.readings is none
    and table.commands.size + min(stations[at].readings.size, 1) <= stations[at].max_windows
    and reads_below(table, message_size - listed_readings(stations[..at + 1]))
}

// Whether the layout delivers every command, and has room for the readings, but no more than they
// would take with no reuse.
spec fn awaits_readings(plant: Plant, layout: Layout) -> Bool {
  selects_all(plant, layout)
    and command_bytes(plant, layout.commands).size <= layout.size
    and listed_readings(plant.stations) <= layout.size
    and layout.size <= size_with_readings_apart(plant, layout.commands)
    and every i, table in layout.tables { leaves_room(table, plant.stations, i, layout.size) }
}

// Whether trying a layout left the best one as it was, or replaced it with a shorter one.
spec fn is_same_or_shorter(plant: Plant, before: Layout, after: Layout) -> Bool {
  awaits_readings(plant, after) and (after == before or after.size < before.size)
}

// Whether the stations from `first` on have windows that select their commands from `sent`, and
// the draft has room for what's sent and for their readings, but no more than with no reuse.
spec fn Draft.serves(self, plant: Plant, sent: [CommandId], first: Int) -> Bool {
  stations = plant.stations
  0 <= first <= stations.size
    and @tables.size == stations.size
    and @readings_size == listed_readings(stations[..first])
    and command_bytes(plant, sent).size <= @size <= size_with_readings_apart(plant, sent)
    and (first == stations.size or listed_readings(stations) <= @size)
    and (every table in @tables { table.readings is none })
    and (every i in first..stations.size { leaves_room(@tables[i], stations, i, @size) })
    and every i in first..stations.size {
      selects(plant, sent, @tables[i].commands, stations[i].commands)
    }
}

// What `Draft.add_station` changes, apart from that station's command windows.
spec fn Draft.has_added(self, before: Draft, plant: Plant, at: Int, commands_end: Int) -> Bool {
  0 <= at < plant.stations.size
    and @size == max(before.size, commands_end + before.readings_size)
    and @readings_size == listed_readings(plant.stations[..at])
    and @tables.size == before.tables.size
    and every i, table in @tables {
      table.readings == before.tables[i].readings
        and (i == at or table.commands == before.tables[i].commands)
    }
}

// One step of the backward walk, in which the commands that are sent grow from `earlier` to `sent`.
proof fn serves_one_more(
  plant: Plant,
  at: Int,
  before: Draft,
  after: Draft,
  earlier: [CommandId],
  sent: [CommandId],
  commands_end: Int,
) {
  require before.serves(plant, earlier, at + 1), after.has_added(before, plant, at, commands_end)
  require all_exist(sent, plant.commands.size), earlier.is_prefix_of(sent)
  require 0 <= commands_end <= command_bytes(plant, sent).size <= after.size

  spec table = after.tables[at]

  require selects(plant, sent, table.commands, plant.stations[at].commands)
  require table.commands.size + min(plant.stations[at].readings.size, 1)
    <= plant.stations[at].max_windows
  require reads_below(table, commands_end)

  claim after.serves(plant, sent, at)

  sizes_at_station(plant, at)
  prove every i in at + 1..plant.stations.size {
    selects(plant, sent, after.tables[i].commands, plant.stations[i].commands)
  } by {
    still_selects(plant, earlier, sent, after.tables[i].commands, plant.stations[i].commands)
  }
}

// Whether a station's readings are right below those of the station before it.
spec fn is_stacked(table: WindowTable, stations: [Station], at: Int, message_size: Int) -> Bool {
  if not 0 <= at < stations.size { return false }
  if table.readings is some(window) {
    stations[at].readings.size > 0
      and window.offset == message_size - listed_readings(stations[..at + 1])
      and window.size == reading_bytes(stations[at].readings).size
  } else {
    stations[at].readings.size == 0
  }
}

// How the totals change at one station, and why they can't overflow there.
proof fn sizes_at_station(plant: Plant, at: Int) {
  require 0 <= at < plant.stations.size

  spec stations = plant.stations
  spec commands = listed_commands(plant, stations[at..])
  spec readings = listed_readings(stations[..at + 1])
  claim commands
    == command_bytes(plant, stations[at].commands).size + listed_commands(plant, stations[at + 1..])
  claim readings == listed_readings(stations[..at]) + reading_bytes(stations[at].readings).size
  claim 0 <= commands
    and 0 <= listed_readings(stations[..at])
    and commands + readings <= Int.max_value()

  size_without_reuse_is_listed(plant)
}

proof fn peak_is_within_total(plant: Plant, first: Int) {
  require 0 <= first <= plant.stations.size
  decreases plant.stations.size - first
  claim peak_use(plant, first)
    <= listed_commands(plant, plant.stations[first..]) + listed_readings(plant.stations)

  if first < plant.stations.size { peak_is_within_total(plant, first + 1) }
}

// The two stacks never meet, if at each station its readings start above its commands.
proof fn stacks_are_apart(plant: Plant, tables: [WindowTable], size: Int) {
  spec stations = plant.stations

  require tables.size == stations.size, listed_readings(stations) <= size
  require every i, table in tables { is_stacked(table, stations, i, size) }
  require every i, table in tables {
    reads_below(table, size - listed_readings(stations[..i + 1]))
  }

  claim every i, station in stations { has_room(tables[i], station.readings, size) }
  claim every i in 0..tables.size {
    every j in i..tables.size { spares_commands(tables[i], tables[j]) }
  }

  claim every i in 0..tables.size {
    every j in 0..i { spares_readings(tables[i], tables[j]) }
  }

  claim readings_descend(tables)
}

spec fn size_if_sent(plant: Plant, sent: [CommandId], id: Int) -> Int {
  if any other in sent { other == id } { size_of(plant.commands, id) } else { 0 }
}

// A list with no repeats can be added up by going through the plant's commands.
proof fn each_counts_once(plant: Plant, sent: [CommandId]) {
  require all_exist(sent, plant.commands.size), has_no_repeats(sent)
  decreases sent.size

  spec all = range_list(0, plant.commands.size)
  claim command_bytes(plant, sent).size == all.sum(id => size_if_sent(plant, sent, id))

  if sent.last() is some(last) {
    spec earlier = sent[..sent.size - 1]
    each_counts_once(plant, earlier)
    sum_differs_at(
      all,
      last,
      id => size_if_sent(plant, earlier, id),
      id => size_if_sent(plant, sent, id),
    )
  }
}

proof fn holds_what_is_needed(plant: Plant, sent: [CommandId], first: Int) {
  require all_exist(sent, plant.commands.size), has_no_repeats(sent)
  require every id: CommandId { sent.has(id) == is_needed(plant, first, id) }
  claim command_bytes(plant, sent).size == needed_commands(plant, first)

  each_counts_once(plant, sent)
}
