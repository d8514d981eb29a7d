import ./samples { name_of }

test "stations keep their order, and so do their fields" {
  input = """
    # The crusher comes first.
    station crusher windows 2
      command speed 2 = 01F4  # rpm
      reading load 1 = 7f
      command gap 1 = 20

    station belt windows 1
      reading load 1 = 00
    """
  expect parse(input)
    == Plant.of(
      commands: [
        Field.of_bytes("crusher/speed", [0x01, 0xf4]),
        Field.of_bytes("crusher/gap", [0x20]),
      ],
      stations: [
        Station {
          name: "crusher",
          max_windows: 2,
          commands: [0, 1],
          readings: [Field.of_bytes("crusher/load", [0x7f])],
        },
        Station { name: "belt", max_windows: 1, readings: [Field.of_bytes("belt/load", [0])] },
      ],
    )
}

test "stations that take a shared command list the same one" {
  plant = parse("""
    shared stop 1 = 01
    station a windows 2
      command speed 1
      command stop
    station b windows 2
      command stop
      command speed 1
    """)
  expect plant.commands.map(name_of) == ["stop", "a/speed", "b/speed"]
  expect plant.stations[0].commands == [1, 0] and plant.stations[1].commands == [0, 2]
}

test "a missing value is made up by counting, and never has a zero" {
  plant = parse("station a windows 2\ncommand x 254\nreading y 3")
  expect plant.commands[0].value[..2] == [1, 2]
  expect plant.stations[0].readings[0].value == [255, 1, 2]
}

test "a file from Windows reads the same" {
  expect parse("\u{feff}station a windows 1\r\n\treading x 1\r\n")
    == parse("station a windows 1\nreading x 1")
}

// Expects a mistake on the last of these lines, which follow a station called a.
fn expect_problem(lines: [u8], problem: Problem) {
  line = lines.count(byte => byte == '\n') + 2
  found = parse(concat(["station a windows 2\n", lines])) catch mistake {
    expect mistake == Mistake { line, problem }
    return
  }

  panic("accepted {found}")
}

test "each mistake is reported with its line" {
  expect_problem([0xff], :not_utf8)
  expect_problem("\n\nsensor x 1", :unknown_line)
  expect_problem(each("station b", "station b windows -1", "station b windows 1 2"), :bad_station)
  expect_problem(each("reading x", "command", "command x 1 00", "command x 1 ="), :bad_field)
  expect_problem(each("reading a/b 1", "station \u{1b}[0m windows 1"), :bad_name)
  expect_problem("reading x {each("0", "-1", "1.5", "4294967296", "9".repeat(30))}", :bad_size)
  expect_problem("reading x 2 = {each("00", "000", "000000", "00zz")}", :bad_value)
  expect_problem("station a windows 1", :station_repeats)
  expect_problem("command x 1\n{each("command", "reading")} x 1", :field_repeats)
  expect parse("reading x 1") fails Mistake { line: 1, problem: :no_station }
}

test "each mistake with a shared command is reported with its line" {
  start = "shared stop 1\nstation a windows 2\ncommand stop\n"
  expect parse("shared stop 2\n{start}") fails Mistake { line: 2, problem: :shared_repeats }
  expect parse("\nshared go 1\n{start}") fails Mistake { line: 2, problem: :shared_unused }
  expect parse("{start}shared go 1") fails Mistake { line: 4, problem: :shared_late }
  expect parse("{start}command go") fails Mistake { line: 4, problem: :shared_unknown }
  expect parse("{start}command stop") fails Mistake { line: 4, problem: :field_repeats }
  expect parse("{start}station b windows 1\ncommand stop 1") fails Mistake {
    line: 5,
    problem: :shared_name_reused,
  }

  expect parse("shared stop 1\ncommand stop") fails Mistake { line: 2, problem: :no_station }
}

test "a damaged file is read or refused, and never causes a panic" (position: u16, new_byte: u8?) {
  var input =
    copy "shared s 1 = 00\nstation a windows 2 # b\ncommand s\ncommand c 2\nreading r 1".bytes
  at = Int(position) % input.size
  if new_byte is some(byte) { input[at] = byte } else { input.truncate(at) }

  _ = parse(input) catch mistake {
    expect 1 <= mistake.line <= input.count(byte => byte == '\n') + 1
    return
  }
}

test "a name with a # isn't taken for the shared command that it starts with" {
  input = """
    shared valve 1
    station a windows 1
      command valve
    station b windows 1
      command valve#2 4
    """
  expect parse(input) fails Mistake { line: 5, problem: :bad_name }
}

test "a comment needs no space before it, except after a name" {
  expect parse("shared s 1#a\nstation a windows 2#b\ncommand s #c\nreading r 1 = 07#d")
    == parse("shared s 1\nstation a windows 2\ncommand s\nreading r 1 = 07")
  expect_problem(each("station b#2 windows 1", "reading x#2 1", "command x#2"), :bad_name)
}

test "a comment that ends with a lone CR doesn't hide the rest of the plant" {
  expect parse("# The mill\rstation a windows 1\rreading x 1\r") fails Mistake {
    line: 1,
    problem: :bad_line_end,
  }
}

test "whatever is in its names and ends its lines, a file is refused or has all its fields" {
  name = "v{Char(u8(each(0..128)))}2"
  kind = each("command", "reading")
  line_end = each("\n", "\r\n", "\r", "\r\r\n", "\n\r")
  comment = each("", " # v")
  lines = [
    "shared v 1",
    "station a windows 1",
    "command v",
    "station b windows 1",
    "{kind} {name} 4",
  ]

  plant = parse(lines.map(line => "{line}{comment}{line_end}").join("")) catch _ {
    expect line_end == "\r"
      or not name.bytes.all(byte => '!' <= byte <= '~')
      or name is "v#2" | "v/2"
    return
  }

  expect plant.stations.size == 2
  fields = plant.stations[1].commands.map(id => plant.commands[id]) + plant.stations[1].readings
  expect fields.map(field => (name_of(field), field.value.size)) == [("b/{name}", 4)]
}

test "a bit field's digits have the highest first, and can run on into more bytes" {
  unit = each("bit", "bits")
  plant = parse("""
    shared mode 3 {unit} = 110
    station a windows 2
      command mode
      reading count 12 {unit} = 101010111100
    """)
  expect plant.commands[0].bit_fields() == [BitField { name: "mode", bits: [false, true, true] }]
  expect plant.commands[0].value == [0b110]
  expect plant.stations[0].readings[0].bit_fields().map(field => field.name) == ["a/count"]
  expect plant.stations[0].readings[0].value == [0xbc, 0x0a]
}

test "a bit field with no value is all ones, and doesn't change the bytes that are made up" {
  plant = parse("station a windows 1\ncommand x 9 bits\ncommand y 1\ncommand z 32 bits")
  expect plant.commands.map(command => command.value) == [[0xff, 1], [1], [0xff, 0xff, 0xff, 0xff]]
}

test "each mistake in a bit field is reported with its line" {
  start = "{each("command", "reading")} x"
  expect_problem("{start} {each("0", "33", "-1", "+1", "x", "9".repeat(30))} bits", :bad_bit_count)
  expect_problem("{start} 3 bits = {each("01", "0001", "012", "+01", "1_1", "é1")}", :bad_bit_value)
  expect_problem("{start} 3 bits {each("=", "101", "= 101 1", "is 101")}", :bad_bit_field)
  expect parse("\nshared x 33 bits") fails Mistake { line: 2, problem: :bad_bit_count }
  expect parse("shared x 1 bit\nstation a windows 1") fails Mistake {
    line: 1,
    problem: :shared_unused,
  }
}

test "a comment doesn't swallow a field after a line separator" {
  input = "station a windows 2\ncommand x 1 # speed\u{2028}command y 1\nreading r 1\n"
  expect parse(input) fails Mistake { line: 2, problem: :broken_comment }
  expect parse("# plant\u{85}station a windows 1\u{85}command x 1\u{85}") fails Mistake {
    line: 1,
    problem: :broken_comment,
  }
}

test "a form feed outside a comment is still a space, and doesn't count as a line" {
  expect parse("\u{c}# page 2\nstation\u{c}a windows 1") == parse("station a windows 1")
  expect parse("\u{c}\n# page 2\u{c}") fails Mistake { line: 2, problem: :broken_comment }
}

// Besides LF, these are the characters at which Unicode says that a line has to break.
const other_line_ends = "\r\u{b}\u{c}\u{85}\u{2028}\u{2029}"

// Expects the comment to be a mistake if an editor could show it as several lines, and otherwise to
// make no difference.
fn expect_comment_is_one_line(comment: [u8]) {
  start = "station a windows 1\ncommand x 1 "
  is_broken = comment.utf8_lossy().chars.any(c => other_line_ends.chars.has(c))
  plant = parse(concat([start, "#", comment, "command y 1\n"])) catch mistake {
    expect is_broken and mistake.line == 2
    return
  }

  expect not is_broken and plant == parse(start)
}

test "a comment may hold any character that doesn't end a line" {
  set_time_limit(120s)
  for code in 0..=0x10ffff {
    if Char.of(u32(code)) is some(c) and c != '\n' { expect_comment_is_one_line("{c}") }
  }
}

test "a comment that isn't UTF-8 is only refused for a line end" {
  // Four of these bytes can make a line end, a part of one or a near miss, beside a stray byte.
  bytes: List<u8> = [0x0b, 0x0c, 0xc2, 0x85, 0xe2, 0x80, 0xa8, 0xa9, 0xff, '#']
  for number in 0..10_000 {
    expect_comment_is_one_line(number.zero_pad(4).bytes.map(digit => bytes[digit - '0']))
  }
}

test "a name with a character that can't be seen isn't taken for another" {
  expect parse("station a windows 1\ncommand x 1\ncommand x\u{a0} 1\n") fails Mistake {
    line: 3,
    problem: :invisible_in_name('\u{a0}'),
  }

  expect parse("shared stop 1\nstation a\u{200b} windows 1\ncommand stop\n") fails Mistake {
    line: 2,
    problem: :invisible_in_name('\u{200b}'),
  }
}

// Unicode's white space, apart from the ASCII characters that end a word, and then the four others.
fn is_hidden_in_a_name(code: Int) -> Bool {
  code is 0xb | 0x85 | 0xa0 | 0x1680 | 0x2000..=0x200a | 0x2028 | 0x2029 | 0x202f | 0x205f | 0x3000
    or code is 0xad | 0x200b | 0x2060 | 0xfeff
}

test "a name may hold any character that can be seen and is safe to print" {
  set_time_limit(120s)
  for code in 0x80..=0x10ffff {
    c = Char.of(u32(code)) else continue
    plant = parse("station a{c} windows 0") catch _ {
      expect is_hidden_in_a_name(code) or c.is_unsafe_to_print()
      continue
    }

    expect not is_hidden_in_a_name(code) and plant.stations[0].name == "a{c}"
  }
}

test "wherever a name has a hidden character, the error says which it is" {
  code = each(List.filled_by(0x10000, code => code).filter(is_hidden_in_a_name))
  c = Char.of(u32(code)) else panic("it isn't a surrogate")
  name = each("{c}ö", "ö{c}", "ö{c}ö")
  line = each(
    "shared {name} 1",
    "station {name} windows 1",
    "command {name}",
    "command {name} 1",
    "reading {name} 1 bit",

    // These look right if the character is taken for a space.
    "station {name}windows 1",
    "reading {name}1",
    "command {name}# a comment",
  )

  start = if line.starts_with("shared") { "\n" } else { "station a windows 2\n" }
  _ = parse(start + line) catch mistake {
    expect mistake.line == 2
    expect mistake.problem.message().contains("U+{code.hex(4).upper_ascii()}")
    return
  }

  panic("accepted {line}")
}

// Each of these lines has two mistakes. They go from the first that's looked for to the last.
test "a line with two mistakes gets the error for the one that's looked for first" {
  expect_problem(concat(["reading x\r", [0xff]]), :bad_line_end)
  expect_problem(concat(["reading x\u{a0} ", [0xff]]), :not_utf8)
  expect_problem(each("command x\u{a0}#", "reading a/x\u{a0} 1"), :invisible_in_name('\u{a0}'))
  expect_problem(each("command x#\u{2028}", "sensor x#", "sensor x\u{a0}#"), :bad_name)
  expect_problem(each("sensor x #\u{2028}", "reading a/x 1 #\u{2028}"), :broken_comment)
  expect_problem("sensor x\u{a0} 1", :unknown_line)

  // A / or a control character is only looked for once the line is known to declare the name.
  name = each("a/x", "\u{1b}")
  expect_problem("shared {name} 1", :shared_late)
  expect_problem("command {name}", :shared_unknown)
  expect_problem("station {name} 1", :bad_station)
  expect_problem("reading {name}", :bad_field)
  expect_problem("reading {name} 0", :bad_size)
  expect_problem("reading {name} 1 bit = 2", :bad_bit_value)
  expect_problem("station {name} windows -1", :bad_name)
  expect parse("reading {name} 1") fails Mistake { line: 1, problem: :bad_name }
}
