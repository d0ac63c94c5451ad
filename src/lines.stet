// How a board's or a plan's file is cut into lines, and how their comments are written.

// A mistake on the line with this number, counting from 1.
pub data BadLine { number: Int, message: Text }

pub fn lines_of(text: Str) -> List<Str> { text.trim_prefix("\u{feff}").lines() }

// Returns a line without its comment, or the space around it.
pub fn content_of(number: Int, line: Str) -> Str {
  check_unbroken(number, line.trim())
  line.cut('#').0.trim()
}

// Only some editors start a new line at these, so there's no telling where a comment that has one
// was meant to end.
fn check_unbroken(number: Int, line: Str) {
  for char in line.chars {
    if char is '\r' | '\u{b}' | '\u{c}' | '\u{85}' | '\u{2028}' | '\u{2029}' {
      code = "U+{Int(char).hex(4).upper_ascii()}"
      fail BadLine {
        number,
        message: "a line has to end with LF or CR LF, but this one is broken by {code}",
      }
    }
  }
}
