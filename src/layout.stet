// Decides where each field goes in the message.
//
// The message holds two stacks that face each other. The commands start at offset 0, with the last
// station's first, so that each station in turn finishes with those on top. The readings start at
// the message's end and grow downward, into the bytes that the commands have given up.
//
//   leaving the controller   | c commands | b commands | a commands |   unused   |
//   after station a          | c commands | b commands |    free    | a readings |
//   after station b          | c commands |    free    | b readings | a readings |
//
// The free bytes are always in one piece, so none is lost to fragmentation, and a station's
// readings never need more than one window.
//
// That's the stacked layout, which `stack_commands` makes. In it, a station that's short of windows
// may need a shared command stacked again among its own. The planner then also tries these, and
// keeps the shortest message:
//
// - `try_each_command_once`: the joined order and the declared order, if they suit every station
// - `try_each_list_once`: each different list of commands once
// - `try_order_with_copies`: the declared order, and then once more each list that a station can't
//   reach there
part proofs/layout

import ./command_order { declared_order, joined_order, part_in_reach, suits_all }
import ./command_stack { CommandStack }
import ./order_with_copies { OrderWithCopies }
import ./plant { CommandId, Plant, Station, size_without_reuse_is_listed, total_size }
import ./proofs/bounds { each_once_is_least, empty_order_sends_lists, same_order }
import ./proofs/slots { selected_is_delivered, still_selects }
import ./rules {
  all_exist, command_bytes, delivers, fewest_windows, fits, has_ample_windows, has_no_repeats,
  has_room, is_command_list, is_declared_order, is_needed, is_safe, listed_commands,
  listed_readings, needed_commands, peak_need, peak_use, reading_bytes, readings_descend, selects,
  selects_all, size_by_lists, size_of, size_with_copies, size_with_readings_apart, spares_commands,
  spares_readings, windows_used,
}
import ./window { Window }

// A station's windows. Its command windows, one after another, fill its command memory.
pub data WindowTable { commands: List<Window>, readings: Window? }

pub fn WindowTable.count(self) -> Int { @commands.size + Int(@readings is not none) }

pub data Layout {
  size: Int,
  commands: List<CommandId>,  // What the controller sends, from offset 0 and with no gaps.
  tables: List<WindowTable>,  // One for each station.
}

pub data TooFewWindows { station: Text, needed: Int, supported: Int }

// A layout's size and command windows, as they're worked out from the last station to the first.
type Draft {
  size: Int,
  tables: List<WindowTable>,
  readings_size: Int,  // That of the stations that are still to be added.
}

pub fn plan(plant: Plant) -> Layout {
  claim never panics
  claim terminates

  // A plant is only refused if no layout could serve it.
  claim fails == any station in plant.stations { station.max_windows < fewest_windows(station) }
  claim if succeeds { is_safe(plant, result) and selects_all(plant, result) }

  // The address list relies on this to have its readings by rising address.
  claim if succeeds { readings_descend(result.tables) }

  // No station gets more windows than it supports.
  claim if succeeds {
    every i, station in plant.stations { windows_used(result.tables[i]) <= station.max_windows }
  }

  // The message is never longer than it would be with no reuse, or than its busiest station needs.
  claim if succeeds {
    result.size <= listed_commands(plant, plant.stations) + listed_readings(plant.stations)
  }

  claim if succeeds { result.size <= peak_use(plant, 0) }

  // Nor is it longer than the commands that it sends, with every reading in bytes of its own.
  claim if succeeds {
    result.size <= size_with_readings_apart(plant, result.commands)
  }

  // However the stations are ordered, those with the same list don't need a copy each.
  claim if succeeds { result.size <= size_by_lists(plant) }

  // A station that can't reach the declared order costs one copy of its list, and no more.
  claim if succeeds {
    every order: [CommandId] {
      if is_declared_order(plant, order) { result.size <= size_with_copies(plant, order) }
    }
  }

  // With ample windows, no command is sent twice, and the message has no byte to spare.
  claim if succeeds and has_ample_windows(plant) {
    has_no_repeats(result.commands) and result.size == peak_need(plant, 0)
  }

  for station in plant.stations { check_windows(station) }

  var layout = place_commands(plant)
  place_readings(plant.stations, layout.size, edit layout.tables)
  proof stacks_are_apart(plant, layout.tables, layout.size)
  prove every i, station in plant.stations {
    delivers(
      command_bytes(plant, layout.commands),
      layout.tables[i].commands,
      command_bytes(plant, station.commands),
    )
  } by {
    selected_is_delivered(plant, layout.commands, layout.tables[i].commands, station.commands)
  }

  proof peak_is_within_total(plant, 0)
  layout
}

// A window maps in one direction, so a station needs one for each kind of field that it has.
fn check_windows(station: Station) {
  needed = Int(not station.commands.is_empty()) + Int(not station.readings.is_empty())
  if station.max_windows < needed {
    fail TooFewWindows { station: station.name, needed, supported: station.max_windows }
  }
}

// Returns a layout that has room for the readings, but no windows for them yet.
fn place_commands(plant: Plant) -> Layout {
  proved require can_be_served(plant)
  claim never panics
  claim terminates
  claim awaits_readings(plant, result) and result.size <= peak_use(plant, 0)
  claim result.size <= size_by_lists(plant)
  claim every order: [CommandId] {
    if is_declared_order(plant, order) { result.size <= size_with_copies(plant, order) }
  }

  claim if has_ample_windows(plant) {
    has_no_repeats(result.commands) and result.size == peak_need(plant, 0)
  }

  var best = stack_commands(plant)
  if not sends_any_again(plant, best.commands) {
    proof each_once_is_least(plant, best.commands)
    return best
  }

  // The earlier layout wins a tie. Commissioned plants rely on their offsets, so a new kind of
  // layout has to be tried last.
  declared = declared_order(plant)
  try_each_command_once(plant, joined_order(plant), edit best)
  try_each_command_once(plant, declared, edit best)
  try_each_list_once(plant, edit best)
  try_order_with_copies(plant, declared, edit best)
  prove every order: [CommandId] {
    if is_declared_order(plant, order) { order == declared }
  } by {
    same_order(plant, order, declared)
  }

  best
}

// Places the commands as in the picture above, which works for any plant.
fn stack_commands(plant: Plant) -> Layout {
  proved require can_be_served(plant)
  claim never panics
  claim terminates
  claim awaits_readings(plant, result) and result.size <= peak_use(plant, 0)
  claim if has_ample_windows(plant) {
    has_no_repeats(result.commands) and result.size == peak_need(plant, 0)
  }

  claim every id in result.commands { is_needed(plant, 0, id) }

  var stack = CommandStack.new(), draft = Draft.new(plant, 0)
  for at, station in reverse plant.stations {
    invariant draft.serves(plant, stack.ids, at) and draft.size <= peak_use(plant, at)
    invariant stack.bytes(plant).size <= listed_commands(plant, plant.stations[at..])

    // The stack holds just what the stations that are done take.
    invariant every id: CommandId { stack.ids.has(id) == is_needed(plant, at, id) }
    invariant if has_ample_windows(plant) {
      stack.is_indexed() and draft.size == peak_need(plant, at)
    }

    proof sizes_at_station(plant, at)
    prove station.commands.count(id => stack.ids.has(id))
      == station.commands.count(id => is_needed(plant, at + 1, id))
    spec before = draft
    spec earlier = stack.ids
    windows = stack.add_station(plant, station.commands, station.command_windows())
    draft.add_station(plant, at, windows, stack.size())
    proof serves_one_more(plant, at, before, draft, earlier, stack.ids, stack.size())
    prove if has_ample_windows(plant) { stack.bytes(plant).size == needed_commands(plant, at) } by {
      holds_what_is_needed(plant, stack.ids, at)
    }
  }

  draft.into_layout(stack.ids)
}

fn sends_any_again(plant: Plant, sent: [CommandId]) -> Bool {
  proved require all_exist(sent, plant.commands.size)
  claim result == not has_no_repeats(sent)

  var is_sent = List.filled(plant.commands.size, false)
  for id in sent {
    if is_sent[id] { return true }
    is_sent[id] = true
  }

  false
}

fn try_each_command_once(plant: Plant, order: [CommandId], edit best: Layout) {
  proved require can_be_served(plant), awaits_readings(plant, best)
  proved require all_exist(order, plant.commands.size)
  claim is_same_or_shorter(plant, old best, best)

  if suits_all(plant, order) { try_shared_order(plant, order, edit best) }
}

fn try_each_list_once(plant: Plant, edit best: Layout) {
  proved require can_be_served(plant), awaits_readings(plant, best)
  claim is_same_or_shorter(plant, old best, best) and best.size <= size_by_lists(plant)

  // With no shared order, every list is out of reach, and so gets a copy.
  try_shared_order(plant, shared_order: [], edit best)
  proof empty_order_sends_lists(plant)
}

fn try_order_with_copies(plant: Plant, order: [CommandId], edit best: Layout) {
  proved require can_be_served(plant), awaits_readings(plant, best)
  proved require is_command_list(order, plant.commands.size)
  claim is_same_or_shorter(plant, old best, best) and best.size <= size_with_copies(plant, order)

  try_shared_order(plant, part_in_reach(plant, order), edit best)
}

// Sends the commands in `shared_order`, and then a copy of each list that a station's windows can't
// reach there. That layout replaces `best` if it's shorter.
fn try_shared_order(plant: Plant, shared_order: [CommandId], edit best: Layout) {
  proved require can_be_served(plant), awaits_readings(plant, best)
  proved require all_exist(shared_order, plant.commands.size)
  claim never panics
  claim terminates
  claim is_same_or_shorter(plant, old best, best)
  claim if has_no_repeats(shared_order) { best.size <= size_with_copies(plant, shared_order) }

  // A layout whose size would overflow is longer than `best`, so it's given up.
  var sent = OrderWithCopies.of(plant, shared_order) else return
  var draft = Draft.new(plant, sent.size)
  for at in reverse 0..plant.stations.size {
    invariant draft.serves(plant, sent.ids, at) and sent.is_sound(plant)
    invariant sent.order == shared_order
    invariant if has_no_repeats(shared_order) { sent.is_frugal(plant) }

    // A draft only grows, so this saves finishing one that has lost already.
    if draft.size >= best.size { return }

    proof sizes_at_station(plant, at)
    spec before = draft
    spec earlier = sent.ids
    windows = sent.add_station(plant, at) else return
    commands_end = end_of(windows)
    if commands_end.checked_add(draft.readings_size) is none { return }
    draft.add_station(plant, at, windows, commands_end)
    proof serves_one_more(plant, at, before, draft, earlier, sent.ids, commands_end)
  }

  if draft.size < best.size { best = draft.into_layout(sent.ids) }
}

// Where the highest of these windows ends.
fn end_of(windows: [Window]) -> Int {
  proved require every window in windows { fits(window, Int.max_value()) }
  claim every window in windows { window.end() <= result }
  claim result == 0 or any window in windows { window.end() == result }

  var end = 0
  for window in windows { end = max(end, window.end()) }
  end
}

fn Draft.new(plant: Plant, size: Int) -> Draft {
  claim result.size == size and result.readings_size == listed_readings(plant.stations)
  claim result.tables.size == plant.stations.size
  claim every table in result.tables { table.readings is none }

  proof size_without_reuse_is_listed(plant)
  Draft {
    size,
    tables: List.filled(plant.stations.size, WindowTable { commands: [], readings: none }),
    readings_size: all_readings_size(plant.stations),
  }
}

// Gives a station its command windows, and makes the message long enough that its readings, and
// those of the earlier stations, lie above `commands_end`.
fn Draft.add_station(
  edit self,
  plant: Plant,
  at: Int,
  take windows: List<Window>,
  commands_end: Int,
) {
  proved require 0 <= at < plant.stations.size, @tables.size == plant.stations.size
  proved require @readings_size == listed_readings(plant.stations[..at + 1])
  proved require 0 <= commands_end, commands_end + @readings_size <= Int.max_value()
  claim @has_added(old self, plant, at, commands_end) and @tables[at].commands == old windows

  @tables[at].commands = windows
  @size = max(@size, commands_end + @readings_size)
  @readings_size -= total_size(plant.stations[at].readings)
}

fn Draft.into_layout(take self, take commands: List<CommandId>) -> Layout {
  Layout { size: @size, commands, tables: take @tables }
}

fn all_readings_size(stations: [Station]) -> Int {
  proved require listed_readings(stations) <= Int.max_value()
  claim never panics
  claim result == listed_readings(stations)

  stations.sum(station => total_size(station.readings))
}

fn place_readings(stations: [Station], message_size: Int, edit tables: [WindowTable]) {
  proved require tables.size == stations.size, every table in tables { table.readings is none }
  proved require listed_readings(stations) <= message_size
  claim every i, table in tables {
    table.commands == (old tables)[i].commands and is_stacked(table, stations, i, message_size)
  }

  var offset = message_size
  for at, station in stations {
    invariant offset == message_size - listed_readings(stations[..at])

    if station.readings.is_empty() { continue }
    size = total_size(station.readings)
    offset -= size
    tables[at].readings = Window { offset, size }
  }
}
