// Writes the list by which the controller puts its commands into the message and finds its
// readings.
import ./layout { Layout, WindowTable }
import ./placed { Placed, readings_in, sent_commands }
import ./plant { Field, Plant }
import ./printed {
  address_line, command_lines, field_lines, pack_lines, reading_lines, station_lines,
}
import ./rules { fits, has_room, is_safe, selects_all }
import ./span { spans_of }

const heading = "kind,name,byte,bit,bits\n"

// A command that's sent more than once has a row for each copy, since stations read them all.
pub fn address_list(plant: Plant, layout: Layout) -> Text {
  proved require is_safe(plant, layout), selects_all(plant, layout)
  claim never panics
  claim result
    == "kind,name,byte,bit,bits\n"
      + command_lines(plant, layout.commands, layout.commands.size)
      + station_lines(plant, layout, 0)

  var text: Text = heading
  for slot, command in sent_commands(plant, layout) {
    invariant text == heading + command_lines(plant, layout.commands, slot)

    add_rows(edit text, "command", command)
  }

  spec commands = text

  // The readings grow down from the message's end, so the last station's have the lowest addresses.
  for at, station in reverse plant.stations {
    invariant text == commands + station_lines(plant, layout, at)

    add_readings(edit text, station.readings, layout.tables[at])
  }

  text
}

fn add_readings(edit text: Text, readings: [Field], table: WindowTable) {
  proved require has_room(table, readings, Int.max_value())
  claim text == old text + reading_lines(readings, table, readings.size)

  for reading in readings_in(readings, table) { add_rows(edit text, "reading", reading) }
}

// Adds a byte field's one row, or a row for each field of a pack.
fn add_rows(edit text: Text, kind: Str, placed: Placed) {
  proved require fits(placed.bytes, Int.max_value()), placed.bytes.size == placed.field.value.size
  claim text == old text + field_lines(kind, placed.field, placed.bytes.offset)

  Placed { field, bytes } = placed
  for at, span in spans_of(field, 0) {
    invariant text
      == old text + match field.kind {
        :byte_field(_) => if at == 0 { "" } else { field_lines(kind, field, bytes.offset) }
        :pack(bit_fields) => pack_lines(kind, bit_fields[..at], bytes.offset)
      }

    byte = bytes.offset + span.start / 8
    add_row(edit text, kind, span.name, byte, span.start % 8, span.end - span.start)
  }
}

fn add_row(edit text: Text, kind: Str, name: Str, byte: Int, bit: Int, bits: Int) {
  proved require 0 <= byte, 0 <= bit < 8
  claim text == old text + address_line(kind, name, 8 * byte + bit, bits)

  text.add("{kind},{name_cell(name)},{byte},{bit},{bits}\n")
}

// A name can't hold a line break, so only a comma or a double quote calls for quotes.
fn name_cell(name: Str) -> Text {
  if name.has(',') or name.has('"') { "\"" + name.replace("\"", "\"\"") + "\"" } else { name }
}
