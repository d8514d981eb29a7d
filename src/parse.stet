// Reads a plant's file, which has these lines. A # starts a comment.
//
//   shared NAME SIZE [= HEX]     a command that any of the stations may take
//   station NAME windows COUNT
//   command NAME                 the station takes this shared command
//   command NAME SIZE [= HEX]
//   reading NAME SIZE [= HEX]
//
// `COUNT bits [= BINARY]`, or `bit`, can take the place of `SIZE [= HEX]`.
import codec
import ./bits { Bits }
import ./line { check_comment, check_line_end, split_line }
import ./mistake { Mistake, Problem }
import ./name { check_declared_name, check_name_is_as_it_looks }
import ./pack { packed_plant }
import ./plant { BitField, CommandId, Field, Plant, Station }
import ./rules { declared_name, is_command_list }

type FieldSize = u32 where it >= 1
type BitCount = Int where 1 <= it <= 32

type Bytes = List<u8> where it.size >= 1
type Value = bytes(Bytes) | bits(Bits)

data SharedCommand { id: CommandId, line: Int, is_taken: Bool = false }

type Parser {
  commands: List<Field> = [],
  stations: List<Station> = [],
  line: Int = 0,
  shared_commands: Map<Text, SharedCommand> = Map(),
  station_names: Set<Text> = Set(),
  field_names: Set<Text> = Set(),  // Those of the current station.
  last_sample: u8 = 0,
}
  claim every station in @stations { is_command_list(station.commands, @commands.size) }
  claim every name, command in @shared_commands {
    command.id < @commands.size and declared_name(@commands[command.id]) == name
  }

  // This is how a station is kept from taking a shared command twice.
  claim if @stations.last() is some(station) {
    every name, command in @shared_commands {
      if station.commands.has(command.id) { @field_names.has(name) }
    }
  }

pub fn parse(input: [u8]) -> Plant {
  claim never panics
  claim terminates

  var parser = Parser {}
  for bytes in (input.strip_prefix("\u{feff}") else input).split('\n') {
    parser.line += 1
    parser.add_line(bytes) catch problem { fail Mistake { line: parser.line, problem } }
  }

  for _, command in parser.shared_commands {
    if not command.is_taken { fail Mistake { line: command.line, problem: :shared_unused } }
  }

  Parser { commands, stations, line, .. } = take parser
  packed_plant(commands, stations) else fail Mistake { line, problem: :too_large }
}

// The order of the checks decides which error a line with several mistakes gets.
fn Parser.add_line(edit self, bytes: [u8]) {
  check_line_end(bytes)
  line = split_line(bytes) else fail Problem.not_utf8
  check_name_is_as_it_looks(line)
  check_comment(line.comment)

  words = line.words
  match words {
    [] => {}
    ["shared", ..] => @add_shared(words[1..])
    ["station", name, "windows", count] => @add_station(name, count)
    ["station", ..] => fail Problem.bad_station
    ["command", name] => @take_shared(name)
    ["command", ..] => @add_command(words[1..])
    ["reading", ..] => @add_reading(words[1..])
    else => fail Problem.unknown_line
  }
}

fn Parser.add_shared(edit self, words: [Str]) {
  if not @stations.is_empty() { fail Problem.shared_late }
  (name, value) = @name_and_value(words)
  if @shared_commands.has(name) { fail Problem.shared_repeats }

  @shared_commands[name] = SharedCommand { id: @commands.size, line: @line }
  @commands.push(named_field(name, value))
}

fn Parser.add_station(edit self, name: Str, count: Str) {
  check_declared_name(name)
  number = count.parse_digits(10) else fail Problem.bad_station
  max_windows = Size.of(number) else fail Problem.bad_station
  if not @station_names.add(name) { fail Problem.station_repeats }

  @stations.push(Station { name, max_windows })
  @field_names = Set()
}

fn Parser.take_shared(edit self, name: Str) {
  edit command = @shared_commands.get(name) else fail Problem.shared_unknown
  command.is_taken = true
  id = command.id
  if not @field_names.add(name) { fail Problem.field_repeats }
  @current_station().commands.push(id)
}

fn Parser.add_command(edit self, words: [Str]) {
  command = @station_field(words)
  if @shared_commands.has(words[0]) { fail Problem.shared_name_reused }

  id = @commands.size
  @commands.push(command)
  @current_station().commands.push(id)
}

fn Parser.add_reading(edit self, words: [Str]) {
  reading = @station_field(words)
  @current_station().readings.push(reading)
}

fn Parser.current_station(self) -> edit Station fails Problem {
  @stations.last() else fail Problem.no_station
}

// Reads a field that belongs to the current station, and names it STATION/FIELD.
fn Parser.station_field(edit self, words: [Str]) -> Field {
  (name, value) = @name_and_value(words)
  if not @field_names.add(name) { fail Problem.field_repeats }
  named_field("{@current_station().name}/{name}", value)
}

fn Parser.name_and_value(edit self, words: [Str]) -> (Text, Value) {
  value: Value = match words {
    [_, size] => :bytes(@sample(parse_size(size)))
    [_, size, "=", hex] => :bytes(parse_value(hex, parse_size(size)))
    [_, count, "bit" | "bits"] => :bits(List.filled(parse_bit_count(count), true))
    [_, count, "bit" | "bits", "=", binary] => :bits(parse_bits(binary, parse_bit_count(count)))
    [_, _, "bit" | "bits", ..] => fail Problem.bad_bit_field
    else => fail Problem.bad_field
  }

  check_declared_name(words[0])
  (words[0], value)
}

fn named_field(take name: Text, take value: Value) -> Field {
  match take value {
    :bytes(bytes) => Field.of_bytes(name, bytes)
    :bits(bits) => Field.of_bits([BitField { name, bits }])
  }
}

// Makes up a value. Its bytes count on from the last one, so that neighboring fields differ, and
// skip zero, so that they stand out from unused bytes.
fn Parser.sample(edit self, size: FieldSize) -> List<u8> {
  List.filled_by(size, _ => {
    @last_sample = @last_sample % 255 + 1
    @last_sample
  })
}

fn parse_size(digits: Str) -> FieldSize {
  number = digits.parse_digits(10) else fail Problem.bad_size
  FieldSize.of(number) else fail Problem.bad_size
}

fn parse_value(hex: Str, size: FieldSize) -> List<u8> {
  value = codec.from_hex(hex) else fail Problem.bad_value
  if value.size != size { fail Problem.bad_value }
  value
}

fn parse_bit_count(digits: Str) -> BitCount {
  number = digits.parse_digits(10) else fail Problem.bad_bit_count
  BitCount.of(number) else fail Problem.bad_bit_count
}

// The digits have the highest bit first.
fn parse_bits(binary: Str, count: BitCount) -> Bits {
  if binary.size != count or binary.bytes.any(digit => digit is not '0' | '1') {
    fail Problem.bad_bit_value
  }

  binary.bytes.reversed().map(digit => digit == '1')
}
