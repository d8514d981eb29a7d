import ./parse { parse }

// Shows a byte field as its name, and a pack as its fields' names in brackets.
fn outline(fields: [Field]) -> Text {
  names = fields.map(field => match field.kind {
    :byte_field(name) => name
    :pack(bit_fields) => "[{bit_fields.map(bit => bit.name).join(" ")}]"
  })

  names.join(" ").replace("a/", "")
}

fn commands_of(plant: Plant, at: Int) -> List<Field> {
  plant.stations[at].commands.map(id => plant.commands[id])
}

fn expect_packs(fields: [Str], expected: Str) {
  kind = each("command", "reading")
  plant = parse("station a windows 1\n" + fields.map(field => "{kind} {field}\n").join(""))
  expect outline(commands_of(plant, 0) + plant.stations[0].readings) == expected
}

test "a pack ends at the first field that brings it to whole bytes" {
  expect_packs(["p 3 bits", "q 5 bits", "r 8 bits", "s 1 bit"], "[p q] [r] [s]")
  expect_packs(["p 1 bit", "q 8 bits", "r 32 bits", "s 7 bits", "t 1 bit"], "[p q r s] [t]")
}

test "failing that, it ends before a byte field or at the list's end" {
  expect_packs(["p 3 bits", "q 1", "r 5 bits", "s 1 bit"], "[p] q [r s]")
  expect_packs(["p 1", "q 1", "r 1 bit", "s 1 bit", "t 2"], "p q [r s] t")
}

test "commands and readings are packed separately, and so is each station" {
  plant = parse("""
    station a windows 2
      command p 1 bit
      reading q 1 bit
      command r 1 bit
      reading s 1
      command t 1 bit
    station b windows 1
      command u 1 bit
    """)
  expect outline(commands_of(plant, 0)) == "[p r t]" and outline(commands_of(plant, 1)) == "[b/u]"
  expect outline(plant.stations[0].readings) == "[q] s"
  expect plant.size_without_reuse == 4
}

test "a pack is shared only if it has the same shared commands in order, and nothing else" {
  plant = parse("""
    shared p 1 bit
    shared q 1 bit
    station a windows 1
      command p
      command q
    station same windows 1
      command p
      command q
      command byte 1
    station reversed windows 1
      command q
      command p
    station fewer windows 1
      command p
    station more windows 1
      command p
      command q
      command own 1 bit
    station more_too windows 1
      command p
      command q
      command own 1 bit
    """)
  first_packs = plant.stations.map(station => station.commands[0])
  expect first_packs[0] == first_packs[1] and Set.of(first_packs).size == 5
}

type Width = Int where 1 <= it <= 32
type Shape = bytes(first: u8, rest: u8?) | bits(count: Width, value: u32)

test "a station's memory has each field at the next free bit or the next whole byte" (
  shapes: List<Shape>,
) {
  kind = each("command", "reading")
  var text = "station a windows 1\n", expected = List<u8>(), next_bit = 0
  for at, shape in shapes {
    match shape {
      :bytes(first, rest) => {
        bytes: List<u8> = if rest is some(second) { [first, second] } else { [first] }
        text.add("{kind} f{at} {bytes.size} = {bytes.map(byte => byte.hex(2)).join("")}\n")
        expected.extend(bytes)
        next_bit = 8 * expected.size
      }
      :bits(count, value) => {
        var left = Int(value) % (1 << count)
        text.add("{kind} f{at} {count} bits = {left.to_radix(2, count)}\n")
        for _ in 0..count {
          if next_bit % 8 == 0 { expected.push(0) }
          expected[next_bit / 8] += u8((left % 2) << (next_bit % 8))
          left /= 2
          next_bit += 1
        }
      }
    }
  }

  plant = parse(text)
  fields = commands_of(plant, 0) + plant.stations[0].readings
  expect fields.flat_map(field => field.value) == expected
  expect plant.size_without_reuse == expected.size
}
