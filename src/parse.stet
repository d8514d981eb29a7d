// Reads a plant's file, which has these lines. A # starts a comment.
//
//   station NAME windows COUNT
//   command NAME SIZE [= HEX]
//   reading NAME SIZE [= HEX]
import codec
import ./plant { Field, Plant, Station }

pub table Problem | message: Str {
  not_utf8        | "the line isn't UTF-8"
  unknown_line    | "expected `station`, `command` or `reading`"
  bad_station     | "expected `station NAME windows COUNT`"
  bad_field       | "expected a name and a size, and then `= HEX` or nothing"
  bad_name        | "a name can't contain / or a control character"
  bad_size        | "a size is a number of bytes from 1 to 4294967295"
  bad_value       | "a value needs two hex digits for each byte of the field"
  no_station      | "a field needs a `station` line above it"
  station_repeats | "there's already a station with this name"
  field_repeats   | "this station already has a field with this name"
}

pub data Mistake { line: Int, problem: Problem }

type FieldSize = u32 where it >= 1

type Parser {
  plant: Plant = Plant {},
  station_names: Set<Text> = Set(),
  field_names: Set<Text> = Set(),  // Those of the current station.
  last_sample: u8 = 0,
}

pub fn parse(input: [u8]) -> Plant {
  var parser = Parser {}, line = 0
  for bytes in (input.strip_prefix("\u{feff}") else input).split('\n') {
    line += 1
    parser.add_line(bytes) catch problem { fail Mistake { line, problem } }
  }

  take parser.plant
}

fn Parser.add_line(edit self, bytes: [u8]) {
  text = bytes.cut('#').0.utf8() else fail Problem.not_utf8
  words = text.words().list()
  match words {
    [] => {}
    ["station", name, "windows", count] => @add_station(name, count)
    ["station", ..] => fail Problem.bad_station
    ["command", ..] => @add_command(words[1..])
    ["reading", ..] => @add_reading(words[1..])
    else => fail Problem.unknown_line
  }
}

fn Parser.add_station(edit self, name: Str, count: Str) {
  check_name(name)
  number = count.parse_digits(10) else fail Problem.bad_station
  max_windows = Size.of(number) else fail Problem.bad_station
  if not @station_names.add(name) { fail Problem.station_repeats }

  @plant.stations.push(Station { name, max_windows })
  @field_names = Set()
}

fn Parser.add_command(edit self, words: [Str]) {
  command = @station_field(words)
  id = @plant.commands.size
  @plant.commands.push(command)
  @current_station().commands.push(id)
}

fn Parser.add_reading(edit self, words: [Str]) {
  reading = @station_field(words)
  @current_station().readings.push(reading)
}

fn Parser.current_station(self) -> edit Station fails Problem {
  @plant.stations.last() else fail Problem.no_station
}

// Reads a field that belongs to the current station, and names it STATION/FIELD.
fn Parser.station_field(edit self, words: [Str]) -> Field {
  Field { name, value } = @field(words)
  if not @field_names.add(name) { fail Problem.field_repeats }
  Field { name: "{@current_station().name}/{name}", value }
}

fn Parser.field(edit self, words: [Str]) -> Field {
  field = match words {
    [name, size] => Field { name, value: @sample(parse_size(size)) }
    [name, size, "=", hex] => Field { name, value: parse_value(hex, parse_size(size)) }
    else => fail Problem.bad_field
  }

  check_name(field.name)
  field
}

// Makes up a value. Its bytes count on from the last one, so that neighboring fields differ, and
// skip zero, so that they stand out from unused bytes.
fn Parser.sample(edit self, size: FieldSize) -> List<u8> {
  List.filled_by(size, _ => {
    @last_sample = @last_sample % 255 + 1
    @last_sample
  })
}

fn check_name(name: Str) {
  if name.chars.any(c => c == '/' or c.is_unsafe_to_print()) { fail Problem.bad_name }
}

fn parse_size(digits: Str) -> FieldSize {
  number = digits.parse_digits(10) else fail Problem.bad_size
  FieldSize.of(number) else fail Problem.bad_size
}

fn parse_value(hex: Str, size: FieldSize) -> List<u8> {
  value = codec.from_hex(hex) else fail Problem.bad_value
  if value.size != size { fail Problem.bad_value }
  value
}
