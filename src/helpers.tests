// Turns what tests write, and what the models find, into the program's own values.
import ./board { Board, position_of }
import ./board_file
import ./model { Access }
import ./route { Fate }

// A test may write a short board on one line, with "; " in place of each line break.
pub fn with_line_breaks(description: Str) -> Text { description.replace("; ", "\n") }

pub fn board_of(description: Str) -> Board { board_file.parse(with_line_breaks(description)) }

pub fn fate_of(access: Access) -> Fate {
  (part, address) = access.stop else return :loops
  at = position_of(part, address)
  if access.byte() is none { :hole(at) } else { :byte(at) }
}
