// Proposes orders in which each command could be sent just once, and says which stations' windows
// can reach them. They're only proposals, and the planner finds the windows for itself.
import ./plant { CommandId, Plant, Station }
import ./proofs/bounds { part_is_no_worse }
import ./rules {
  all_exist, can_reach, has_no_repeats, is_command_list, is_declared_order, is_needed,
  size_with_copies,
}

// Each command starts as a chain of its own.
type Chains {
  next: List<CommandId?>,
  is_first: List<Bool>,
  other_end: List<CommandId>,  // This is only kept for a chain's first and last commands.
}
  claim @is_first.size == @next.size and @other_end.size == @next.size
  claim all_exist(@other_end, @next.size)
  claim every link in @next {
    if link is some(id) { id < @next.size }
  }

// The commands that stations list, in the file's order. A pack comes where its last member to be
// declared does, so a station's own pack stays with that station's other commands.
pub fn declared_order(plant: Plant) -> List<CommandId> {
  claim never panics
  claim terminates
  claim all_exist(result, plant.commands.size) and is_declared_order(plant, result)

  var is_listed = List.filled(plant.commands.size, false)
  for at, station in plant.stations {
    invariant is_listed.size == plant.commands.size and every id, is_set in is_listed {
      is_set == any earlier in 0..at {
        any listed in plant.stations[earlier].commands { listed == id }
      }
    }

    spec before = is_listed
    for done, id in station.commands {
      invariant is_listed.size == before.size and every other, is_set in is_listed {
        is_set == (before[other] or any listed in station.commands[..done] { listed == other })
      }

      is_listed[id] = true
    }
  }

  var order = List.filled_by(plant.commands.size, id => CommandId(id))
  order.retain(id => is_listed[id])
  prove every id: CommandId { order.has(id) == is_needed(plant, 0, id) }
  prove every j in 0..order.size {
    every i in 0..j { order[i] < order[j] }
  }

  order.sort_by_int(id => plant.members(id).max() else id)
  order
}

// Two commands that are neighbors in a station's list can share a window if they're neighbors in
// the message too, so this joins such pairs into chains.
pub fn joined_order(plant: Plant) -> List<CommandId> {
  claim never panics
  claim terminates
  claim all_exist(result, plant.commands.size)

  // A station with one window needs every join, so those with the fewest windows choose first.
  var chains = Chains.new(plant.commands.size)
  var turns = List.filled_by(plant.stations.size, at => at)
  turns.sort_by_int(at => plant.stations[at].command_windows())
  for at in turns { chains.join_for(plant.stations[at]) }

  // The last station's chains come first, so that readings can reuse the earlier stations' bytes.
  var order = List<CommandId>()
  for station in reverse plant.stations {
    for id in station.commands { chains.move_chain(id, edit order) }
  }

  order
}

pub fn suits_all(plant: Plant, order: [CommandId]) -> Bool {
  proved require all_exist(order, plant.commands.size)

  not stations_in_reach(plant, order).has(false)
}

// Keeps the commands of the stations that can reach theirs in this order. The other stations get
// copies, so a command that only they take would be sent here for nobody.
pub fn part_in_reach(plant: Plant, order: [CommandId]) -> List<CommandId> {
  proved require is_command_list(order, plant.commands.size)
  claim is_command_list(result, plant.commands.size)
  claim size_with_copies(plant, result) <= size_with_copies(plant, order)

  var is_taken = List.filled(plant.commands.size, false)
  for at, is_in_reach in stations_in_reach(plant, order) {
    if not is_in_reach { continue }
    for id in plant.stations[at].commands { is_taken[id] = true }
  }

  proof part_is_no_worse(plant, order, id => id < is_taken.size and is_taken[id])
  order.filter(id => is_taken[id])
}

// Says, for each station, whether its windows can reach its commands in an order that has them all.
fn stations_in_reach(plant: Plant, order: [CommandId]) -> List<Bool> {
  proved require all_exist(order, plant.commands.size)
  claim result.size == plant.stations.size
  claim if has_no_repeats(order) {
    every at, station in plant.stations {
      if can_reach(order, station) { result[at] }
    }
  }

  var next = List<CommandId?>.filled(plant.commands.size, none)
  for at in 1..order.size { next[order[at - 1]] = order[at] }
  plant.stations.map(station => count_runs(next, station.commands) <= station.command_windows())
}

// A run takes a window. It goes on for as long as each command is the `next` of the one before it.
fn count_runs(next: [CommandId?], ids: [CommandId]) -> Int {
  proved require all_exist(ids, next.size)
  claim result == runs_before(next, ids, ids.size)

  var runs = ids.size
  for at in 1..ids.size {
    invariant ids.size == 0 or runs == runs_before(next, ids, at) + ids.size - at

    runs -= Int(next[ids[at - 1]] == ids[at])
  }

  runs
}

spec fn runs_before(next: [CommandId?], ids: [CommandId], end: Int) -> Int {
  range_list(0, end)
    .count(i => not (0 < i < ids.size and ids[i - 1] < next.size and next[ids[i - 1]] == ids[i]))
}

fn Chains.new(count: Size) -> Chains {
  Chains {
    next: List.filled(count, none),
    is_first: List.filled(count, true),
    other_end: List.filled_by(count, id => CommandId(id)),
  }
}

// Stops joining once the station's windows suffice, to leave the others as free as it can.
fn Chains.join_for(edit self, station: Station) {
  proved require all_exist(station.commands, @next.size)
  claim @next.size == old @next.size

  ids = station.commands
  var windows = count_runs(@next, ids)
  for at in 1..ids.size {
    if windows <= station.command_windows() { return }
    windows -= Int(@join(ids[at - 1], ids[at]))
  }
}

// Returns false unless `id` ends one chain and `next` starts another.
fn Chains.join(edit self, id: CommandId, next: CommandId) -> Bool {
  proved require id < @next.size, next < @next.size
  claim @next.size == old @next.size

  if @next[id] is not none or not @is_first[next] or @other_end[id] == next { return false }

  first = @other_end[id]
  last = @other_end[next]
  @next[id] = next
  @is_first[next] = false
  @other_end[first] = last
  @other_end[last] = first
  true
}

// If a chain starts with this command, moves it to the end of `order`.
fn Chains.move_chain(edit self, first: CommandId, edit order: List<CommandId>) {
  proved require first < @next.size, all_exist(order, @next.size)
  claim @next.size == old @next.size and all_exist(order, @next.size)

  if not replace(edit @is_first[first], false) { return }
  var id = first
  loop {
    decreases @next.count(link => link is not none)

    order.push(id)
    id = @next[id].take() else return
  }
}
