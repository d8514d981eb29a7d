// What can be wrong with a plant's file, and how each error is worded.

pub data Mistake { line: Int, problem: Problem }

pub type Problem =
  | not_utf8
  | bad_line_end
  | broken_comment
  | unknown_line
  | bad_station
  | bad_field
  | bad_name
  | invisible_in_name(Char)
  | bad_size
  | bad_value
  | bad_bit_field
  | bad_bit_count
  | bad_bit_value
  | no_station
  | station_repeats
  | field_repeats
  | shared_repeats
  | shared_late
  | shared_unknown
  | shared_name_reused
  | shared_unused
  | too_large

pub table Problem.message(self) -> Text {
  :not_utf8             => "the line isn't UTF-8"
  :bad_line_end         => "a line has to end with LF or CR LF, and not just CR"
  :broken_comment       => "a comment can't contain U+2028, U+2029, U+0085, a form feed or a vertical tab, which may look like a line break, so end the line with LF"
  :unknown_line         => "expected `shared`, `station`, `command` or `reading`"
  :bad_station          => "expected `station NAME windows COUNT`"
  :bad_field            => "expected a name and a size, and then `= HEX` or nothing"
  :bad_name             => "a name can't contain /, # or a control character"
  :invisible_in_name(c) => "a name can't contain white space or an invisible character, but this one has U+{Int(c).hex(4).upper_ascii()}, so retype it"
  :bad_size             => "a size is a number of bytes from 1 to 4294967295"
  :bad_value            => "a value needs two hex digits for each byte of the field"
  :bad_bit_field        => "expected a name and `N bits`, and then `= BINARY` or nothing"
  :bad_bit_count        => "a bit field has from 1 to 32 bits"
  :bad_bit_value        => "a value needs one binary digit for each bit of the field"
  :no_station           => "a field needs a `station` line above it"
  :station_repeats      => "there's already a station with this name"
  :field_repeats        => "this station already has a field with this name"
  :shared_repeats       => "there's already a shared command with this name"
  :shared_late          => "shared commands go above the first station"
  :shared_unknown       => "no shared command has this name, and a station's own needs a size"
  :shared_name_reused   => "a shared command has this name, so leave out the size or choose another name"
  :shared_unused        => "no station takes this shared command"
  :too_large            => "the fields add up to 2^63 bytes or more"
}
