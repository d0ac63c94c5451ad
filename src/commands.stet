// Each command's answer, in words.
import unicode
import ./board { Board, address_of }
import ./notation { Range, hex }
import ./route { Route, follow }

// `is_good` is false if the answer is a no, or shows a fault.
pub data Answer { text: Text, is_good: Bool }

fn pointer_text(board: Board, position: i128) -> Text {
  "{board.part_at(position).name}:{hex(address_of(position))}"
}

fn addresses(positions: Range) -> Range {
  Range { ..positions, start: address_of(positions.start) }
}

fn names(board: Board, parts: [Int]) -> Text {
  parts.map(part => board.parts[part].name).join(", ")
}

// Says where the route that begins at `start` ends, and by which bridges.
fn route_sentence(board: Board, start: i128, route: Route) -> Text {
  ending = match route.fate {
    :byte(at) => "reaches {pointer_text(board, at)}"
    :hole(at) => "falls into a hole at {pointer_text(board, at)}"
    :loops => "loops forever"
  }

  bridges = route.bridges(board)
  through = if bridges.is_empty() { "" } else { " through {names(board, bridges)}" }
  "{pointer_text(board, start)} {ending}{through}"
}

pub fn trace_pointer(board: Board, pointer: Str) -> Answer {
  start = board.parse_pointer(pointer)
  route = follow(board, Range { start, size: 1 })
  var rows = List<List<Text>>()
  for i, hop in route.hops {
    window = Range { start: hop.window.start, size: hop.window.end - hop.window.start }
    out = hop.at + hop.window.shift
    rows.push([
      pointer_text(board, hop.at),
      "-> {pointer_text(board, out)}",
      "by the window {addresses(window)}",
    ])

    next = route.hops.get(i + 1)?.at else route.fate.stop()
    if next is some(at) and at != out {
      rows.push(["...", "-> {pointer_text(board, at)}", "by windows above, again"])
    }
  }

  text = unicode.format_table(rows, []) + route_sentence(board, start, route) + "\n"
  Answer { text, is_good: route.fate is :byte(_) }
}
