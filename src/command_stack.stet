// The commands that the controller sends, packed from the start of the message.
//
// Stations are added last first. A shared command is therefore pushed by its last reader, and stays
// in the message until then, so an earlier station can point a window at the same bytes. If that
// station has no window to spare, the command is pushed again, among its own.
import ./plant { CommandId, Plant }
import ./window { Window }

pub type CommandStack {
  pub readonly ids: List<CommandId> = [],
  offsets: List<Int> = [0],  // Where each of `ids` starts, and then where the last one ends.

  // The latest position in `ids` of each command, and of each pair of neighbors. They're only hints
  // of where to look, and `find_copy` compares what's there.
  single_at: Map<CommandId, Size> = Map(),
  pair_at: Map<(CommandId, CommandId), Size> = Map(),
}

// Some neighbors in a list of commands.
data Run { start: Size, count: Size }

pub fn CommandStack.new() -> CommandStack { CommandStack {} }

pub fn CommandStack.size(self) -> Int { @offsets[@ids.size] }

// Returns the windows that deliver a station's commands, and pushes those that it can't share.
pub fn CommandStack.add_station(
  edit self,
  plant: Plant,
  wanted: [CommandId],
  max_windows: Int,
) -> List<Window> {
  if wanted.is_empty() { return [] }

  cuts = choose_cuts(wanted.size, @runs_to_share(plant, wanted), max_windows - 1)
  var windows = List<Window>(), start = 0
  for at, is_cut in cuts {
    if is_cut {
      windows.push(@add_window(plant, wanted[start..at + 1]))
      start = at + 1
    }
  }

  windows.push(@add_window(plant, wanted[start..]))
  windows
}

// Returns the runs of `wanted` that are in the stack already, and would need a window of their own
// to be shared. Those with the most bytes come first.
fn CommandStack.runs_to_share(self, plant: Plant, wanted: [CommandId]) -> List<Run> {
  var runs = List<Run>(), start = 0
  while start < wanted.size {
    found = @find_copy(wanted[start..])

    // A first run that's on top of the stack is shared for free, as the rest is pushed next to it.
    is_free = start == 0 and @is_on_top(found)
    if found.count > 0 and not is_free { runs.push(Run { start, count: found.count }) }
    start += max(found.count, 1)
  }

  runs.sort_by_int(run => -plant.command_size(wanted[run.start..][..run.count]))
  runs
}

// Splits a station's commands so that each run has a window to itself, as far as `max_cuts` allows.
// The result says, for each command but the last, whether a window ends after it.
fn choose_cuts(command_count: Int, runs: [Run], max_cuts: Int) -> List<Bool> {
  var cuts = List.filled(command_count - 1, false), spare = max_cuts
  for run in runs {
    before = run.start - 1
    after = before + run.count
    cuts_before = cuts.get(before) == false
    cuts_after = cuts.get(after) == false
    needed = Int(cuts_before) + Int(cuts_after)
    if needed > spare { continue }

    if cuts_before { cuts[before] = true }
    if cuts_after { cuts[after] = true }
    spare -= needed
  }

  cuts
}

// Returns one window that holds all of `wanted`, and pushes whatever that takes.
fn CommandStack.add_window(edit self, plant: Plant, wanted: [CommandId]) -> Window {
  found = @find_copy(wanted)
  is_usable = found.count == wanted.size or @is_on_top(found)
  reused = if is_usable { found } else { Run { start: @ids.size, count: 0 } }
  for id in wanted[reused.count..] { @push(plant, id) }

  offset = @offsets[reused.start]
  Window { offset, size: @offsets[reused.start + wanted.size] - offset }
}

// Returns a run of the stack that `wanted` starts with. It's empty if the first command is new.
fn CommandStack.find_copy(self, wanted: [CommandId]) -> Run {
  pair = if wanted is [first, second, ..] { @pair_at.get((first, second)) } else { none }
  start = pair else @single_at.get(wanted[0]) else @ids.size

  var count = 0
  while count < wanted.size and @ids.get(start + count) == wanted[count] { count += 1 }
  Run { start, count }
}

fn CommandStack.is_on_top(self, run: Run) -> Bool { run.start + run.count == @ids.size }

fn CommandStack.push(edit self, plant: Plant, id: CommandId) {
  if @ids.last() is some(below) { @pair_at[(below, id)] = @ids.size - 1 }
  @single_at[id] = @ids.size
  @offsets.push(@size() + plant.commands[id].value.size)
  @ids.push(id)
}
