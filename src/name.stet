// What a name may hold: anything but white space, an invisible character, #, / or a control
// character.
//
// The first three can make a line's words differ from what they look like, so they're refused
// before the line's shape is checked. The other two are refused where the name is declared.
import ./line { Line }
import ./mistake { Problem }

pub fn check_name_is_as_it_looks(line: Line) {
  if line.words is ["shared" | "station" | "command" | "reading", name, ..] {
    for c in name.chars {
      if is_invisible(c) { fail Problem.invisible_in_name(c) }
    }
  }

  // `command valve#2 4` would otherwise take the shared command `valve`.
  if line.words is [_, _name] and line.comment_touches_word { fail Problem.bad_name }
}

pub fn check_declared_name(name: Str) {
  if name.chars.any(c => c == '/' or c.is_unsafe_to_print()) { fail Problem.bad_name }
}

fn is_invisible(c: Char) -> Bool {
  c.is_space() or c is '\u{ad}' | '\u{200b}' | '\u{2060}' | '\u{feff}'
}
