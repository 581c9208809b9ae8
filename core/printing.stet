// Keeps a caller's text from breaking a line that's printed about it.

// Writes each line break, control character and direction mark as its code, such as \u{a}.
pub fn safe_line(line: Str) -> Text {
  line.char_list()
    .map(c => if c.is_unsafe_to_print() { "\\u\{{Int(c).hex(1)}}" } else { "{c}" })
    .join("")
}
