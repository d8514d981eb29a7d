// Why no command is pushed twice if there are enough windows. A station's list is cut at each edge
// of each run that the stack has. So each piece is in the stack already, or is new, or is the top
// of the stack followed by new commands.
part of command_stack

// Where the command is in the stack, or -1 if it's new.
spec fn CommandStack.slot(self, id: CommandId) -> Int {
  if @single_at.get(id) is some(at) { at } else { -1 }
}

// Whether `next` is right above `id`, or would be if it were pushed.
spec fn CommandStack.joins(self, id: CommandId, next: CommandId) -> Bool {
  if @slot(id) < 0 or @slot(id) == @ids.size - 1 {
    @slot(next) < 0
  } else {
    @slot(next) == @slot(id) + 1
  }
}

// Whether one window can hold these commands, with none of them pushed again.
spec fn CommandStack.is_one_piece(self, wanted: [CommandId]) -> Bool {
  has_no_repeats(wanted) and every i in 1..wanted.size { @joins(wanted[i - 1], wanted[i]) }
}

spec fn CommandStack.has_all(self, wanted: [CommandId]) -> Bool {
  every id in wanted { @slot(id) >= 0 }
}

// Whether the list needs no cut before `at`. A new command can only join the top of the stack if
// the station has pushed nothing by then.
spec fn CommandStack.can_stay_joined(self, wanted: [CommandId], at: Int) -> Bool {
  0 < at < wanted.size
    and @joins(wanted[at - 1], wanted[at])
    and (@slot(wanted[at - 1]) < 0 or @slot(wanted[at]) >= 0 or @has_all(wanted[..at]))
}

spec fn has_edge(runs: [SharedRun], at: Int) -> Bool {
  any run in runs { run.start == at or run.start + run.count == at }
}

// What `add_window` does to the hints.
spec fn adds_piece(before: CommandStack, after: CommandStack, piece: [CommandId]) -> Bool {
  if not (before.is_indexed() and before.is_one_piece(piece)) { return true }
  after.is_indexed()
    and (every id: CommandId { piece.has(id) or after.slot(id) == before.slot(id) })
    and (after.ids.size == before.ids.size or not before.has_all(piece))
}

// The state of `add_station` once it has windows for the first `done` commands.
spec fn is_partway(first: CommandStack, now: CommandStack, wanted: [CommandId], done: Int) -> Bool {
  0 <= done <= wanted.size
    and now.is_indexed()
    and (every i in done..wanted.size { now.slot(wanted[i]) == first.slot(wanted[i]) })
    and (now.ids.size == first.ids.size or not first.has_all(wanted[..done]))
}

proof fn one_more_piece(
  first: CommandStack,
  before: CommandStack,
  after: CommandStack,
  wanted: [CommandId],
  start: Int,
  end: Int,
) {
  require 0 <= start < end <= wanted.size, has_no_repeats(wanted)
  require is_partway(first, before, wanted, start), adds_piece(before, after, wanted[start..end])
  require every i in start + 1..end { first.can_stay_joined(wanted, i) }
  claim is_partway(first, after, wanted, end)
}
