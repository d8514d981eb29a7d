// Lemmas that compare one bound on the message's length with another.
import ../plant { CommandId, Plant, Station, command_sizes_add_up }
import ../rules {
  are_neighbors, can_reach, command_bytes, different_lists, has_no_repeats, is_declared_order,
  is_in_declared_order, is_needed, lists_out_of_reach, size_by_lists, size_of, size_of_lists,
  size_with_copies, size_with_readings_apart,
}

proof fn sum_of_some<T: Exact>(chosen: [T], all: [T], f: fn(T) -> Int) {
  require has_no_repeats(chosen), every item in chosen { all.has(item) }
  require every item in all { f(item) >= 0 }
  decreases chosen.size
  claim chosen.sum(f) <= all.sum(f)

  if chosen.last() is some(last) and all.find(last) is some(at) {
    sum_of_some(chosen[..chosen.size - 1], all.without(at), f)
  }
}

pub proof fn some_commands(plant: Plant, chosen: [CommandId], all: [CommandId]) {
  require has_no_repeats(chosen), every id in chosen { all.has(id) }
  claim command_bytes(plant, chosen).size <= command_bytes(plant, all).size

  command_sizes_add_up(plant, chosen)
  sum_of_some(chosen, all, id => size_of(plant.commands, id))
}

pub proof fn some_lists(plant: Plant, chosen: [[CommandId]], all: [[CommandId]]) {
  require has_no_repeats(chosen), every list in chosen { all.has(list) }
  claim size_of_lists(plant, chosen) <= size_of_lists(plant, all)

  sum_of_some(chosen, all, list => command_bytes(plant, list).size)
}

proof fn lists_joined(plant: Plant, lists: [[CommandId]]) {
  claim command_bytes(plant, lists.flat_map(list => list)).size == size_of_lists(plant, lists)
}

// Sending each command once is within both bounds.
pub proof fn each_once_is_least(plant: Plant, sent: [CommandId]) {
  require has_no_repeats(sent), every id in sent { is_needed(plant, 0, id) }
  claim size_with_readings_apart(plant, sent) <= size_by_lists(plant)
  claim every order: [CommandId] {
    if is_declared_order(plant, order) {
      size_with_readings_apart(plant, sent) <= size_with_copies(plant, order)
    }
  } by {
    some_commands(plant, sent, order)
  }

  spec lists = different_lists(plant.stations)
  some_commands(plant, sent, lists.flat_map(list => list))
  lists_joined(plant, lists)
}

pub proof fn empty_order_sends_lists(plant: Plant) {
  claim size_with_copies(plant, []) <= size_by_lists(plant)

  some_lists(plant, lists_out_of_reach(plant, []), different_lists(plant.stations))
}

// The bound has room for the list of a station that's out of reach, beside those copied so far.
pub proof fn one_more_copy(plant: Plant, order: [CommandId], copied: [[CommandId]], at: Int) {
  require 0 <= at < plant.stations.size, has_no_repeats(copied)

  spec all = lists_out_of_reach(plant, order)
  spec list = plant.stations[at].commands
  spec is_due = not can_reach(order, plant.stations[at])
    and every other in copied { all.has(other) }
  claim if is_due { all.has(list) }
  claim if is_due and not copied.has(list) {
    size_of_lists(plant, copied) + command_bytes(plant, list).size <= size_of_lists(plant, all)
  }

  if is_due and not copied.has(list) { some_lists(plant, copied + [list], all) }
}

proof fn still_in_reach(order: [CommandId], keeps: fn(CommandId) -> Bool, station: Station) {
  require can_reach(order, station), every id in station.commands { keeps(id) }
  claim can_reach(order.filter(keeps), station)

  spec ids = station.commands
  prove every i in 1..ids.size {
    if are_neighbors(order, ids[i - 1], ids[i]) {
      are_neighbors(order.filter(keeps), ids[i - 1], ids[i])
    }
  }
}

// Leaving commands out of an order costs nothing, unless a station that could reach them takes one.
pub proof fn part_is_no_worse(plant: Plant, order: [CommandId], keeps: fn(CommandId) -> Bool) {
  require has_no_repeats(order)
  require every station in plant.stations {
    if can_reach(order, station) {
      every id in station.commands { keeps(id) }
    }
  }

  spec part = order.filter(keeps)
  claim has_no_repeats(part) and size_with_copies(plant, part) <= size_with_copies(plant, order)

  prove every station in plant.stations {
    if can_reach(order, station) { can_reach(part, station) }
  } by {
    still_in_reach(order, keeps, station)
  }

  some_commands(plant, part, order)
  some_lists(plant, lists_out_of_reach(plant, part), lists_out_of_reach(plant, order))
}

// No two commands have the same place, so there's just one declared order.
pub proof fn same_order(plant: Plant, a: [CommandId], b: [CommandId]) {
  require is_in_declared_order(plant, a), is_in_declared_order(plant, b)
  require every id: CommandId { a.has(id) == b.has(id) }
  decreases a.size
  claim a == b

  if a.last() is some(last_of_a) and b.last() is some(last_of_b) {
    same_order(plant, a[..a.size - 1], b[..b.size - 1])
  }
}
