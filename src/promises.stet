// Promises in README.md that aren't a claim on any one function. Nothing calls these, but they
// aren't spare lemmas: each is proved for its own sake, and README.md relies on it.
part proofs/promises

import ./layout { Layout }
import ./pass { Pass }
import ./plant { CommandId, Field, Plant, bits_in_pack }
import ./printed { command_lines, field_lines, reading_offset }
import ./rules {
  all_bits, all_exist, bit_fields_in, command_bytes, has_pack_at, is_set, selects_all, slot_start,
  slots_taken,
}

// Bit by bit, the memory that `Pass.visit_next` returns has each of the station's packs as it was
// sent.
pub proof fn command_bits_arrive(plant: Plant, ids: [CommandId], at: Int) {
  require all_exist(ids, plant.commands.size), 0 <= at < ids.size, plant.commands[ids[at]].is_pack()
  claim has_pack_at(
    command_bytes(plant, ids),
    command_bytes(plant, ids[..at]).size,
    plant.commands[ids[at]],
  )

  bytes_have_pack(
    command_bytes(plant, ids),
    command_bytes(plant, ids[..at]).size,
    plant.commands[ids[at]],
  )
}

// Once a station has been visited, its readings' bits are at the addresses that the trace prints,
// and nothing of a command is left in their spare bits.
pub proof fn reading_bits_return(pass: Pass, plant: Plant, layout: Layout, visited: Int, at: Int) {
  require pass.is_intact(plant, layout), 0 <= visited < pass.visited

  spec readings = plant.stations[visited].readings

  require 0 <= at < readings.size, readings[at].is_pack()

  spec offset = reading_offset(readings, layout.tables[visited], at)
  claim has_pack_at(pass.message, offset, readings[at])

  bytes_have_pack(pass.message, offset, readings[at])
}

// No station reads a copy of a command that the controller isn't told to fill. The list has each
// command that a station takes, at the offset where that station's own windows find it.
pub proof fn taken_command_is_listed(plant: Plant, layout: Layout, at: Int, i: Int) {
  require selects_all(plant, layout), 0 <= at < plant.stations.size
  require 0 <= i < plant.stations[at].commands.size

  spec sent = layout.commands
  spec command = plant.commands[plant.stations[at].commands[i]]
  spec slot = slots_taken(plant, sent, layout.tables[at].commands)[i]
  spec lines = field_lines("command", command, slot_start(plant, sent, slot))
  claim (command_lines(plant, sent, slot) + lines).is_prefix_of(
    command_lines(plant, sent, sent.size)
  )

  lines_stay(plant, sent, slot + 1, sent.size)
}
