// Finds where a layout puts each byte field and each pack in the message.
import ./layout { Layout, WindowTable }
import ./plant { CommandId, Field, Plant }
import ./printed { reading_offset }
import ./rules { all_exist, command_bytes, fits, has_room, slot_start }
import ./window { Window }

// A field, and where it lies in the message.
pub data Placed { field: read Field, bytes: Window }

// Whether these are the commands in `ids`, each with the bytes of its slot.
pub spec fn is_sent(sent: [Placed], plant: Plant, ids: [CommandId]) -> Bool {
  sent.size == ids.size and every slot, id in ids {
    id < plant.commands.size
      and sent[slot].field == plant.commands[id]
      and sent[slot].bytes.offset == slot_start(plant, ids, slot)
      and sent[slot].bytes.size == plant.commands[id].value.size
  }
}

// This is what a binary search of the fields needs.
pub spec fn is_in_order(fields: [Placed]) -> Bool {
  (every field in fields { field.bytes.size > 0 and fits(field.bytes, Int.max_value()) })
    and every j in 0..fields.size {
      every i in 0..j {
        fields[i].bytes.offset + fields[i].bytes.size <= fields[j].bytes.offset
      }
    }
}

// The commands that leave the controller, in order of their offsets.
pub fn sent_commands(plant: Plant, layout: Layout) -> List<Placed> {
  proved require all_exist(layout.commands, plant.commands.size),
    command_bytes(plant, layout.commands).size <= layout.size
  claim is_sent(result, plant, layout.commands) and is_in_order(result)

  var sent = List<Placed>(), offset = 0
  for at, id in layout.commands {
    invariant offset == slot_start(plant, layout.commands, at)

    // The commands so far have their slots' bytes, one after another.
    invariant is_sent(sent, plant, layout.commands[..at]) and is_in_order(sent)
    invariant every command in sent { command.bytes.offset + command.bytes.size <= offset }

    command = plant.commands[id]
    sent.push(Placed { field: command, bytes: Window { offset, size: command.value.size } })
    offset += command.value.size
  }

  sent
}

pub fn readings_in(readings: [Field], table: WindowTable) -> List<Placed> {
  proved require has_room(table, readings, Int.max_value())
  claim result.size == readings.size and every i, reading in result {
    reading.field == readings[i]
      and reading.bytes.offset == reading_offset(readings, table, i)
      and reading.bytes.size == readings[i].value.size
      and fits(reading.bytes, Int.max_value())
  }

  var offset = (table.readings else return []).offset, placed = List<Placed>()
  for at, reading in readings {
    invariant offset == reading_offset(readings, table, at)

    placed.push(Placed { field: reading, bytes: Window { offset, size: reading.value.size } })
    offset += reading.value.size
  }

  placed
}
