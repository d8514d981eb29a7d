part of trace

spec fn are_slots(commands: [Placed], sent: [Placed], slots: [Int]) -> Bool {
  commands.size == slots.size
    and every i, slot in slots { 0 <= slot < sent.size and commands[i] == sent[slot] }
}

proof fn only_these_overlap(sent: [Placed], bytes: Window, first: Int, end: Int) {
  require 0 <= first <= end <= sent.size
  require every i, command in sent { are_apart(command.bytes, bytes) == (i < first or i >= end) }
  claim sent.filter(command => not are_apart(command.bytes, bytes)) == sent[first..end]
}

proof fn slots_overlap(sent: [Placed], plant: Plant, ids: [CommandId], window: Window) {
  require is_sent(sent, plant, ids), covers_whole_slots(plant, ids, window)
  claim are_slots(
    sent.filter(command => not are_apart(command.bytes, window)),
    sent,
    slots_under(plant, ids, window),
  )

  spec first = slot_at(plant, ids, window.offset)
  spec end = slot_at(plant, ids, window.offset + window.size)
  prove every i, command in sent {
    are_apart(command.bytes, window) == (i < first or i >= end)
  } by {
    slot_is_on_one_side(plant, ids, i, first)
  }

  only_these_overlap(sent, window, first, end)
}

proof fn slot_is_on_one_side(plant: Plant, ids: [CommandId], slot: Int, edge: Int) {
  require 0 <= slot < ids.size, 0 <= edge <= ids.size, ids[slot] < plant.commands.size
  claim if slot < edge {
    slot_start(plant, ids, slot) + plant.commands[ids[slot]].value.size
      <= slot_start(plant, ids, edge)
  } else {
    slot_start(plant, ids, edge) <= slot_start(plant, ids, slot)
  }
}
