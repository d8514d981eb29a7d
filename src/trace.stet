// Writes a simulated pass out for people to read, with each field's offset in the message.
import codec
import ./layout { Layout }
import ./pass { Pass }
import ./plant { Field, Plant }
import ./report { indented_table }
import ./window { Window }

const dump_row_size = 20   // A round number, since the offsets are decimal.
const max_shown_size = 16  // A longer value is cut short in a table, but is whole in the dumps.

// A field, and where it lies in the message.
data Placed { name: Str, bytes: Window }

// The trace is many times the message's size, so it's passed to `add` in pieces.
pub fn write_trace<E>(plant: Plant, layout: Layout, pass: Pass, add: fn([u8]) fails E) {
  add("\nOne pass\n  The controller sends\n")
  write_dump(pass.sent, add)

  sent = sent_commands(plant, layout)
  var returned_rows = List<List<Text>>()
  for at, station in plant.stations {
    table = layout.tables[at]
    var rows = List<List<Text>>(), local = 0
    for command in commands_in(sent, table.commands) {
      rows.push(field_row("takes", command, pass.received[at][local..][..command.bytes.size]))
      local += command.bytes.size
    }

    for i, reading in readings_in(station.readings, table.readings) {
      written = field_row("writes", reading, station.readings[i].value)
      rows.push(written + reuse_note(overlapping(sent, reading.bytes)))
      value = pass.returned[reading.bytes.offset..reading.bytes.end()]
      returned_rows.push(field_row("reads", reading, value))
    }

    add("  At {station.name}\n{field_table(rows)}")
  }

  add("  The controller gets back\n")
  write_dump(pass.returned, add)
  add(field_table(returned_rows))
}

// The commands that leave the controller, in order of their offsets.
fn sent_commands(plant: Plant, layout: Layout) -> List<Placed> {
  var sent = List<Placed>(), offset = 0
  for id in layout.commands {
    command = plant.commands[id]
    sent.push(Placed { name: command.name, bytes: Window { offset, size: command.value.size } })
    offset += command.value.size
  }

  sent
}

fn commands_in(sent: [Placed], windows: [Window]) -> List<Placed> {
  var commands = List<Placed>()
  for window in windows { commands.extend(overlapping(sent, window)) }
  commands
}

fn readings_in(readings: [Field], window: Window?) -> List<Placed> {
  var offset = (window else return []).offset, placed = List<Placed>()
  for reading in readings {
    placed.push(Placed { name: reading.name, bytes: Window { offset, size: reading.value.size } })
    offset += reading.value.size
  }

  placed
}

fn overlapping(sent: [Placed], bytes: Window) -> [Placed] {
  first = sent.partition_point(command => command.bytes.end() <= bytes.offset)
  end = sent.partition_point(command => command.bytes.offset < bytes.end())
  sent[first..end]
}

// The last cell of a reading's row, if it reuses any commands' bytes.
fn reuse_note(overwritten: [Placed]) -> List<Text> {
  if overwritten.is_empty() { return [] }
  ["over {overwritten.map(command => command.name).join(", ")}"]
}

fn field_row(action: Str, field: Placed, value: [u8]) -> List<Text> {
  rest = if value.size > max_shown_size { "..." } else { "" }
  shown = codec.hex(value.first_items(max_shown_size)) + rest
  [action, field.name, "at {field.bytes.offset}", shown]
}

fn field_table(rows: [List<Text>]) -> Text { indented_table(rows, []) }

fn write_dump<E>(message: [u8], add: fn([u8]) fails E) {
  offset_width = "{message.size}".size
  for offset in 0..message.size by dump_row_size {
    var line = "    {"{offset}".pad_start(offset_width)}:"
    for byte in message[offset..].first_items(dump_row_size) { line.add(" {byte.hex(2)}") }
    line.push('\n')
    add(line)
  }
}
