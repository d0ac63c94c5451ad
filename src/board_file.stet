// Reads a board's description:
//
//     core main 4G                           # a part, and how many addresses it has
//       0x2000_0000+256K -> axi:0x8000       # a window of the part above
//     bridge axi                             # with no size, it has all 2^64
//       0x8000..0x4_7fff -> sram:0 wrap 64K  # the same 64K, four times over
//     device sram 64K
import ./board { Board, Kind, Part, position_of }
import ./lines { BadLine, content_of, lines_of }
import ./notation { Mistake, address_count, check_name, parse_address, parse_range, parse_size }
import ./phrases { addresses }
import ./wiring { Window, Wiring }

// A window's line is kept until every part is declared, since it may name a later one.
data WindowLine { number: Int, owner: Int, range: Str, target: Str }

pub fn parse(text: Str) -> Board fails BadLine {
  var parts = List<Part>(), part_named = Map<Text, Int>()
  var window_lines = List<WindowLine>()
  for index, line in lines_of(text) {
    number = index + 1
    content = content_of(number, line)
    if content.is_empty() { continue }

    if content.cut_text("->") is (range, some(target)) {
      owner = parts.size - 1
      window_lines.push(WindowLine { number, owner, range: range.trim(), target: target.trim() })
    } else {
      declare(edit parts, edit part_named, content) catch e {
        fail BadLine { number, message: e.message }
      }
    }
  }

  var board = Board { parts, part_named, wiring: Wiring.new([]) }
  board.wiring = wire(board, window_lines)
  board
}

fn declare(edit parts: List<Part>, edit part_named: Map<Text, Int>, line: Str) {
  words = line.words().list()
  kind = Kind.from_name(words[0])
    else fail Mistake { message: "expected core, bridge, device or RANGE -> NAME:ADDRESS" }

  (name, size) = match words[1..] {
    [name, size] => (name, parse_size(size))
    [name] if kind != :device => (name, address_count)
    else => fail Mistake { message: "expected {kind.name} NAME SIZE" }
  }

  check_name(name)
  if part_named.has(name) { fail Mistake { message: "{name} is already declared" } }
  part_named[name] = parts.size
  parts.push(Part { name, kind, size })
}

fn wire(board: Board, lines: [WindowLine]) -> Wiring {
  var numbered = List<(Window, Int)>()
  for line in lines {
    window = parse_window(board, line) catch e {
      fail BadLine { number: line.number, message: e.message }
    }

    numbered.push((window, line.number))
  }

  numbered.sort_by(((window, _)) => window.start)
  for i in 1..numbered.size {
    (lower, a) = numbered[i - 1]
    (upper, b) = numbered[i]
    if lower.end > upper.start {
      fail BadLine {
        number: max(a, b),
        message: "this window overlaps the one on line {min(a, b)}",
      }
    }
  }

  Wiring.new(numbered.map(((window, _)) => window))
}

// A window may run past the end of its target. That's a hole in the board, and not a mistake in its
// description.
fn parse_window(board: Board, line: WindowLine) -> Window {
  if line.owner < 0 or board.parts[line.owner].kind == :device {
    fail Mistake { message: "a window has to be under a core or a bridge" }
  }

  range = board.positions_of(line.owner, parse_range(line.range))
  (pointer, wrap) = cut_wrap(line.target)
  (name, some(address_text)) = pointer.cut(':')
    else fail Mistake { message: "expected NAME:ADDRESS, but found '{pointer}'" }

  target = board.find(name)
  if board.parts[target].kind == :core {
    fail Mistake { message: "{name} is a core, and a window has to lead to a bridge or a device" }
  }

  address = parse_address(address_text)
  shift = position_of(target, address) - range.start
  window = Window { start: range.start, end: range.end(), shift, wrap }
  if window.repeat_size() > range.size {
    fail Mistake { message: "a wrap can't be larger than its window" }
  }

  if address + window.repeat_size() > address_count {
    fail Mistake { message: "this window shifts addresses beyond 64 bits" }
  }

  window
}

// Splits what follows a window's arrow into its NAME:ADDRESS, and the size after any `wrap`.
fn cut_wrap(target: Str) -> (Str, i128?) {
  match target.words().list()[..] {
    [pointer, "wrap", size] => (pointer, parse_size(size))
    [_, "wrap", ..] => fail Mistake {
      message: "expected NAME:ADDRESS wrap SIZE, but found '{target}'",
    }
    else => (target, none)
  }
}
