// One line of a plant's file, split into its words and its comment.
import ./mistake { Problem }

pub data Line {
  words: List<Str>,
  comment: [u8],               // What follows the #, which needn't be UTF-8.
  comment_touches_word: Bool,  // Whether there's a # with no space between it and the last word.
}

// An editor may show any of these as a line break, though only LF ends a line here.
const other_line_breaks: List<Text> = ["\u{2028}", "\u{2029}", "\u{85}", "\u{c}", "\u{b}"]

// Returns none if the words aren't UTF-8.
pub fn split_line(bytes: [u8]) -> Line? {
  (before, comment) = bytes.cut('#')
  text = try before.utf8()
  words = text.words().list()
  comment_touches_word = comment is not none and words.last() is some(last) and text.ends_with(last)
  Line { words, comment: comment else "", comment_touches_word }
}

// Lines that end with just CR would be read as one.
pub fn check_line_end(bytes: [u8]) {
  if bytes.trim().has('\r') { fail Problem.bad_line_end }
}

// What follows a line break in a comment was probably meant as part of the plant.
pub fn check_comment(comment: [u8]) {
  if comment.is_empty() { return }
  if other_line_breaks.any(line_break => comment.contains(line_break)) {
    fail Problem.broken_comment
  }
}
