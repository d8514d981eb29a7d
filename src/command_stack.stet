// The commands that the controller sends, packed from the start of the message.
//
// Stations are added last first. A shared command is therefore pushed by its last reader, and stays
// in the message until then, so an earlier station can point a window at the same bytes. If that
// station has no window to spare, the command is pushed again, among its own.
part proofs/command_stack, proofs/sharing

import ./plant { CommandId, Plant }
import ./proofs/slots { bytes_of_run, still_selects, window_onto_run }
import ./rules {
  all_exist, command_bytes, covers_whole_slots, has_no_repeats, selects, slots_under,
  windows_to_share,
}
import ./window { Window }

pub type CommandStack {
  pub readonly ids: List<CommandId> = [],
  offsets: List<Int> = [0],  // Where each of `ids` starts, and then where the last one ends.

  // The latest position in `ids` of each command, and of each pair of neighbors. They're only hints
  // of where to look, and `find_copy` compares what's there.
  single_at: Map<CommandId, Size> = Map(),
  pair_at: Map<(CommandId, CommandId), Size> = Map(),
}

// Some neighbors in a list of commands.
data Run { start: Size, count: Size }

// Some neighbors in a station's list that are in the stack already, and how many bytes they have.
data SharedRun { start: Size, count: Size, size: Int } where count > 0 and size >= 0

// The bytes that the stack takes up in the message.
pub spec fn CommandStack.bytes(self, plant: Plant) -> [u8] { command_bytes(plant, @ids) }

pub spec fn CommandStack.has_true_offsets(self, plant: Plant) -> Bool {
  all_exist(@ids, plant.commands.size)
    and @offsets.size == @ids.size + 1
    and every i in 0..=@ids.size { @offsets[i] == command_bytes(plant, @ids[..i]).size }
}

// Whether these commands exist, and pushing them all wouldn't overflow an offset.
pub spec fn CommandStack.can_hold(self, plant: Plant, wanted: [CommandId]) -> Bool {
  all_exist(wanted, plant.commands.size)
    and @bytes(plant).size + command_bytes(plant, wanted).size <= Int.max_value()
}

// Whether the stack has grown by nothing but some of `wanted`, and the windows select all of it.
pub spec fn CommandStack.has_added(
  self,
  earlier: CommandStack,
  plant: Plant,
  wanted: [CommandId],
  windows: [Window],
) -> Bool {
  @has_true_offsets(plant)
    and earlier.ids.is_prefix_of(@ids)
    and @bytes(plant).size <= earlier.bytes(plant).size + command_bytes(plant, wanted).size
    and selects(plant, @ids, windows, wanted)
    and every id: CommandId { @ids.has(id) == (earlier.ids.has(id) or wanted.has(id)) }
}

// Whether the hints are exact, which they can only be if no command has been pushed twice.
pub spec fn CommandStack.is_indexed(self) -> Bool {
  (every at, id in @ids { @single_at.get(id) == at })
    and (every id, at in @single_at { @ids.get(at) == id })
    and every pair, at in @pair_at { @ids.get(at) == pair.0 }
}

pub fn CommandStack.new() -> CommandStack { CommandStack {} }

pub fn CommandStack.size(self) -> Int {
  proved require @offsets.size == @ids.size + 1

  @offsets[@ids.size]
}

// Returns the windows that deliver a station's commands, and pushes those that it can't share.
pub fn CommandStack.add_station(
  edit self,
  plant: Plant,
  wanted: [CommandId],
  max_windows: Int,
) -> List<Window> {
  proved require @has_true_offsets(plant), wanted.is_empty() or max_windows >= 1
  proved require @can_hold(plant, wanted)
  claim @has_added(old self, plant, wanted, result)
  claim result.size <= max(max_windows, 0)

  // With enough windows, no command is pushed a second time.
  spec is_ample = (old self).is_indexed()
    and has_no_repeats(wanted)
    and max_windows >= windows_to_share(wanted.size, wanted.count(id => (old @ids).has(id)))
  claim if is_ample { @is_indexed() }

  if wanted.is_empty() { return [] }

  cuts = choose_cuts(wanted.size, @runs_to_share(plant, wanted), max_windows)

  // With ample windows, commands only share a window if that needs no second copy.
  prove if is_ample {
    every i in 1..wanted.size { cuts[i - 1] or @can_stay_joined(wanted, i) }
  }

  var windows = List<Window>(), start = 0
  for at, is_cut in cuts {
    invariant 0 <= start <= at and windows.size == cuts[..at].count_of(true)
    invariant every i in start..at { not cuts[i] }
    invariant @has_added(old self, plant, wanted[..start], windows)
    invariant if is_ample { is_partway(old self, self, wanted, start) }

    if not is_cut { continue }

    spec before = self
    proof piece_fits(plant, wanted, start, at + 1)
    window = @add_window(plant, wanted[start..at + 1])
    proof one_more_window(old self, before, self, plant, wanted[..at + 1], start, windows, window)
    prove if is_ample { is_partway(old self, self, wanted, at + 1) } by {
      one_more_piece(old self, before, self, wanted, start, at + 1)
    }

    windows.push(window)
    start = at + 1
  }

  windows
}

// Returns the runs of `wanted` that are in the stack already, and would need a window of their own
// to be shared. Those with the most bytes come first.
fn CommandStack.runs_to_share(self, plant: Plant, wanted: [CommandId]) -> List<SharedRun> {
  proved require @can_hold(plant, wanted)
  claim result.size <= wanted.count(id => @ids.has(id))
  claim if @is_indexed() {
    every i in 1..wanted.size { has_edge(result, i) or @can_stay_joined(wanted, i) }
  }

  var runs = List<SharedRun>(), start = 0
  while start < wanted.size {
    invariant 0 <= start <= wanted.size and runs.size <= wanted[..start].count(id => @ids.has(id))
    invariant if @is_indexed() {
      every i in 1..min(start + 1, wanted.size) {
        has_edge(runs, i) or @can_stay_joined(wanted, i) or (i == start and @slot(wanted[i]) >= 0)
      }
    }

    found = @find_copy(wanted[start..])

    // A first run that's on top of the stack is shared for free, as the rest is pushed next to it.
    is_free = start == 0 and @is_on_top(found)
    if found.count > 0 and not is_free {
      proof bytes_of_run(plant, wanted, start, start + found.count)
      size = plant.command_size(wanted[start..start + found.count])
      runs.push(SharedRun { start, count: found.count, size })
    }

    start += max(found.count, 1)
  }

  runs.sort_by_int(run => -run.size)
  runs
}

// Splits a station's commands so that each run has a window to itself, as far as `max_windows`
// allows. The result says, for each command, whether a window ends after it.
fn choose_cuts(command_count: Int, runs: [SharedRun], max_windows: Int) -> List<Bool> {
  proved require command_count > 0, max_windows > 0
  claim result.size == command_count and result[command_count - 1]
  claim result.count_of(true) <= max_windows

  spec is_ample = max_windows >= windows_to_share(command_count, runs.size)
  claim if is_ample {
    every i in 1..command_count { result[i - 1] or not has_edge(runs, i) }
  }

  var cuts = List.filled(command_count, false), spare = max_windows - 1
  cuts[command_count - 1] = true
  for at, run in runs {
    invariant cuts.count_of(true) + spare == max_windows
    invariant if is_ample {
      every i in 1..command_count { cuts[i - 1] or not has_edge(runs[..at], i) }
    }

    before = run.start - 1
    after = before + run.count
    cuts_before = cuts.get(before) == false
    cuts_after = cuts.get(after) == false
    needed = Int(cuts_before) + Int(cuts_after)
    if needed > spare { continue }

    if cuts_before { cuts[before] = true }
    if cuts_after { cuts[after] = true }
    spare -= needed
  }

  cuts
}

// Returns one window that holds all of `wanted`, and pushes whatever that takes.
fn CommandStack.add_window(edit self, plant: Plant, wanted: [CommandId]) -> Window {
  proved require @has_true_offsets(plant), @can_hold(plant, wanted), wanted.size > 0
  claim @has_added(old self, plant, wanted, [result])
  claim adds_piece(old self, self, wanted)

  found = @find_copy(wanted)
  is_usable = found.count == wanted.size or @is_on_top(found)
  reused = if is_usable { found } else { Run { start: @ids.size, count: 0 } }
  missing = wanted[reused.count..]
  spec is_simple = @is_indexed() and @is_one_piece(wanted)
  prove if is_simple {
    reused.count == found.count and every id in missing { @slot(id) < 0 }
  }

  for at, id in missing {
    invariant @has_true_offsets(plant) and @ids == old @ids + missing[..at]

    invariant if is_simple { @is_indexed() }

    @push(plant, id)
  }

  @window_onto(plant, Run { start: reused.start, count: wanted.size })
}

fn CommandStack.window_onto(self, plant: Plant, run: Run) -> Window {
  proved require @has_true_offsets(plant), run.start + run.count <= @ids.size
  claim covers_whole_slots(plant, @ids, result)
  claim slots_under(plant, @ids, result) == range_list(run.start, run.start + run.count)

  offset = @offsets[run.start]
  window = Window { offset, size: @offsets[run.start + run.count] - offset }
  proof window_onto_run(plant, @ids, run.start, run.start + run.count, window)
  window
}

// Returns a run of the stack that `wanted` starts with. It's empty if the first command is new.
fn CommandStack.find_copy(self, wanted: [CommandId]) -> Run {
  proved require wanted.size > 0
  claim result.count <= wanted.size
  claim if result.count > 0 {
    result.start + result.count <= @ids.size
      and @ids[result.start..result.start + result.count] == wanted[..result.count]
  }

  claim if @is_indexed() {
    (result.count > 0) == (@slot(wanted[0]) >= 0)
      and (every i in 0..result.count { @slot(wanted[i]) == result.start + i })
      and (result.count == wanted.size
        or @slot(wanted[result.count]) != result.start + result.count)
  }

  pair = if wanted is [first, second, ..] { @pair_at.get((first, second)) } else { none }
  start = pair else @single_at.get(wanted[0]) else @ids.size

  var count = 0
  while count < wanted.size and @ids.get(start + count) == wanted[count] { count += 1 }
  Run { start, count }
}

fn CommandStack.is_on_top(self, run: Run) -> Bool { run.start + run.count == @ids.size }

fn CommandStack.push(edit self, plant: Plant, id: CommandId) {
  proved require @has_true_offsets(plant), @can_hold(plant, [id])
  claim @has_true_offsets(plant) and @ids == old @ids + [id]
  claim every other: CommandId { other == id or @slot(other) == (old self).slot(other) }
  claim if (old self).is_indexed() and (old self).slot(id) < 0 { @is_indexed() }

  if @ids.last() is some(below) { @pair_at[(below, id)] = @ids.size - 1 }
  @single_at[id] = @ids.size
  @offsets.push(@size() + plant.commands[id].value.size)
  @ids.push(id)
}
