// Writes the list by which the controller puts its commands into the message and finds its
// readings.
import ./layout { Layout }
import ./placed { Placed, readings_in, sent_commands }
import ./plant { Plant }
import ./rules { fits, is_safe, selects_all }

// A command that's sent more than once has a row for each copy, since stations read them all.
pub fn address_list(plant: Plant, layout: Layout) -> Text {
  proved require is_safe(plant, layout), selects_all(plant, layout)

  var text = "kind,name,byte,bit,bits\n"
  for command in sent_commands(plant, layout) { text.add(field_rows("command", command)) }

  // The readings grow down from the message's end, so the last station's have the lowest addresses.
  for at, station in reverse plant.stations {
    for reading in readings_in(station.readings, layout.tables[at]) {
      text.add(field_rows("reading", reading))
    }
  }

  text
}

// A byte field's one row, or a row for each field of a pack.
fn field_rows(kind: Str, placed: Placed) -> Text {
  proved require fits(placed.bytes, Int.max_value()), placed.bytes.size == placed.field.value.size

  Placed { field, bytes } = placed
  if not field.is_pack() {
    return row(kind, field.name, bytes.offset, 0, 8 * bytes.size)
  }

  var text = "", start = 0
  for bit_field in field.bit_fields {
    text.add(row(kind, bit_field.name, bytes.offset + start / 8, start % 8, bit_field.bits.size))
    start += bit_field.bits.size
  }

  text
}

fn row(kind: Str, name: Str, byte: Int, bit: Int, bits: Int) -> Text {
  "{kind},{name_cell(name)},{byte},{bit},{bits}\n"
}

// The csv library won't do here, because it also quotes a name that starts with a byte-order mark.
fn name_cell(name: Str) -> Text {
  if name.has(',') or name.has('"') { "\"" + name.replace("\"", "\"\"") + "\"" } else { name }
}
