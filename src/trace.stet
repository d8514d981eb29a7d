// Writes a simulated pass out for people to read, with each field's offset in the message.
part proofs/trace

import codec
import ./bits { bit_at, max_list_size }
import ./layout { Layout, WindowTable }
import ./pass { Pass }
import ./placed { Placed, is_in_order, is_sent, readings_in, sent_commands }
import ./plant { CommandId, Field, Plant, bits_in_pack }
import ./printed { shows_bit_field, shows_commands, shows_field, shows_readings, shows_rows }
import ./proofs/slots { bytes_of_run }
import ./report { indented_table }
import ./rules {
  all_bits, are_apart, bit_fields_in, carries, command_bytes, covers_whole_slots, fits, has_room,
  is_safe, is_set, selects_all, slot_at, slot_start, slots_taken, slots_under,
}
import ./span { Span, spans_of }
import ./window { Window }

const dump_row_size = 20   // A round number, since the offsets are decimal.
const max_shown_size = 16  // A longer value is cut short in a table, but is whole in the dumps.

// A byte field's one row of cells, or a row for each field of a pack.
pub type Rows = List<List<Text>>

// Runs the pass. Its trace is many times the message's size, so it's passed to `add` in pieces.
pub fn write_trace<E>(plant: Plant, layout: Layout, add: fn([u8]) fails E) {
  proved require is_safe(plant, layout), selects_all(plant, layout)

  var pass = Pass.start(plant, layout)
  add("\nOne pass\n  The controller sends\n")
  write_dump(pass.message, add)

  sent = sent_commands(plant, layout)
  sent_spans = sent.flat_map(command => spans_of(command.field, 8 * command.bytes.offset))
  for at, station in plant.stations {
    // No station so far has harmed a command that's still to be taken, or another's readings.
    invariant pass.visited == at and pass.is_intact(plant, layout)

    received = pass.visit_next(plant, layout)
    var rows = List<List<Text>>()
    append_rows(edit rows, taken_rows(plant, layout, received, sent, at))
    append_rows(edit rows, written_rows(station.readings, layout.tables[at], sent_spans))
    add("  At {station.name}\n{field_table(rows)}")
  }

  add("  The controller gets back\n")
  write_dump(pass.message, add)

  var returned = List<List<Text>>()
  for at, station in plant.stations {
    append_rows(edit returned, returned_rows(station.readings, layout.tables[at], pass.message))
  }

  add(field_table(returned))
}

fn append_rows(edit table: List<List<Text>>, take more: List<Rows>) {
  for rows in take more { table.append(rows) }
}

fn taken_rows(plant: Plant, layout: Layout, received: [u8], sent: [Placed], at: Int) -> List<Rows> {
  proved require is_safe(plant, layout), selects_all(plant, layout), 0 <= at < plant.stations.size
  proved require received == command_bytes(plant, plant.stations[at].commands)
  proved require is_sent(sent, plant, layout.commands),
    is_in_order(sent),
    layout.size <= max_list_size
  claim shows_commands(result, plant, layout, at)

  spec wanted = plant.stations[at].commands
  spec slots = slots_taken(plant, layout.commands, layout.tables[at].commands)
  var rows = List<Rows>(), local = 0
  for i, command in commands_in(plant, layout, sent, layout.tables[at].commands) {
    invariant local == command_bytes(plant, wanted[..i]).size and rows.size == i
    invariant every j in 0..i {
      shows_rows(
        rows[j],
        "takes",
        plant.commands[wanted[j]],
        slot_start(plant, layout.commands, slots[j]),
      )
    }

    proof bytes_of_run(plant, wanted, i, i + 1)
    rows.push(value_rows("takes", command, received[local..][..command.bytes.size]))
    local += command.bytes.size
  }

  rows
}

fn written_rows(readings: [Field], table: WindowTable, sent: [Span]) -> List<Rows> {
  proved require has_room(table, readings, max_list_size)
  claim shows_readings(result, "writes", readings, table)

  var rows = List<Rows>()
  for i, reading in readings_in(readings, table) {
    invariant shows_readings(rows, "writes", readings[..i], table)

    var written = value_rows("writes", reading, readings[i].value)
    for row, span in spans_of(reading.field, 8 * reading.bytes.offset) {
      written[row].append(reuse_note(sent, span))
    }

    rows.push(written)
  }

  rows
}

fn returned_rows(readings: [Field], table: WindowTable, message: [u8]) -> List<Rows> {
  proved require carries(message, table, readings)
  claim shows_readings(result, "reads", readings, table)

  var rows = List<Rows>()
  for reading in readings_in(readings, table) {
    rows.push(value_rows("reads", reading, message[reading.bytes.offset..reading.bytes.end()]))
  }

  rows
}

fn commands_in(plant: Plant, layout: Layout, sent: [Placed], windows: [Window]) -> List<Placed> {
  proved require is_sent(sent, plant, layout.commands),
    is_in_order(sent),
    command_bytes(plant, layout.commands).size <= layout.size
  proved require every window in windows { covers_whole_slots(plant, layout.commands, window) }
  claim are_slots(result, sent, slots_taken(plant, layout.commands, windows))

  var commands = List<Placed>()
  for window in windows {
    proof slots_overlap(sent, plant, layout.commands, window)
    commands.extend(overlapping(sent, window))
  }

  commands
}

fn overlapping(sent: [Placed], bytes: Window) -> [Placed] {
  proved require is_in_order(sent), fits(bytes, Int.max_value())
  claim result == sent.filter(command => not are_apart(command.bytes, bytes))

  first = sent.partition_point(command => command.bytes.end() <= bytes.offset)
  end = sent.partition_point(command => command.bytes.offset < bytes.end())
  proof only_these_overlap(sent, bytes, first, end)
  sent[first..end]
}

// The last cell of a reading's row, if it reuses any commands' bits. `sent` is in order.
fn reuse_note(sent: [Span], reading: Span) -> List<Text> {
  rest = sent[sent.partition_point(command => command.end <= reading.start)..]
  overwritten = rest[..rest.find_where(command => command.start >= reading.end) else rest.size]
  if overwritten.is_empty() { return [] }
  ["over {overwritten.map(command => command.name).join(", ")}"]
}

// The rows show `value`, which is what the pass found in the field's bytes.
fn value_rows(action: Str, placed: Placed, value: [u8]) -> Rows {
  proved require value == placed.field.value,
    fits(placed.bytes, max_list_size),
    placed.bytes.size == value.size
  claim shows_rows(result, action, placed.field, placed.bytes.offset)

  Placed { field, bytes } = placed
  if field.kind is :byte_field(name) { return [byte_row(action, name, bytes.offset, value)] }

  base = 8 * bytes.offset
  var rows = List<List<Text>>()
  for at, span in spans_of(field, base) {
    invariant rows.size == at and every i, row in rows {
      shows_bit_field(
        row,
        action,
        bit_fields_in(field)[i],
        base + all_bits(bit_fields_in(field)[..i]).size,
      )
    }

    proof bits_in_pack(field, at)
    digits = binary(value, span.start - base, span.end - base)
    rows.push([action, span.name, "at {span.start / 8}.{span.start % 8}", digits])
  }

  rows
}

fn binary(bytes: [u8], start: Int, end: Int) -> Text {
  proved require 0 <= start <= end <= 8 * bytes.size
  claim result.size == end - start
  claim every i, digit in result.bytes {
    digit == if is_set(bytes, end - 1 - i) { '1' } else { '0' }
  }

  var digits = ""
  for at in reverse start..end {
    digits.push(if bit_at(bytes, at) { '1' } else { '0' })
  }

  digits
}

fn byte_row(action: Str, name: Str, offset: Int, value: [u8]) -> List<Text> {
  claim shows_field(result, action, name, offset, value)

  rest = if value.size > max_shown_size { "..." } else { "" }
  shown = codec.hex(value.first_items(max_shown_size)) + rest
  [action, name, "at {offset}", shown]
}

fn field_table(rows: [List<Text>]) -> Text { indented_table(rows, []) }

fn write_dump<E>(message: [u8], add: fn([u8]) fails E) {
  offset_width = "{message.size}".size
  for offset in 0..message.size by dump_row_size {
    var line = "    {"{offset}".pad_start(offset_width)}:"
    for byte in message[offset..].first_items(dump_row_size) { line.add(" {byte.hex(2)}") }
    line.push('\n')
    add(line)
  }
}
