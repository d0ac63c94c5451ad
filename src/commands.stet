// Each command's answer, in words.
import unicode
import ./board { Board, address_of }
import ./notation { Range, hex }
import ./route { Route, follow }
import ./view { View }

// `is_good` is false if the answer is a no, or shows a fault.
pub data Answer { text: Text, is_good: Bool }

fn pointer_text(board: Board, position: i128) -> Text {
  "{board.part_at(position).name}:{hex(address_of(position))}"
}

fn addresses(positions: Range) -> Range {
  Range { ..positions, start: address_of(positions.start) }
}

fn names(board: Board, parts: [Int]) -> Text {
  parts.map(part => board.parts[part].name).join(", ")
}

// Says where the route that begins at `start` ends, and by which bridges.
fn route_sentence(board: Board, start: i128, route: Route) -> Text {
  ending = match route.fate {
    :byte(at) => "reaches {pointer_text(board, at)}"
    :hole(at) => "falls into a hole at {pointer_text(board, at)}"
    :loops => "loops forever"
  }

  bridges = route.bridges(board)
  through = if bridges.is_empty() { "" } else { " through {names(board, bridges)}" }
  "{pointer_text(board, start)} {ending}{through}"
}

pub fn trace_pointer(board: Board, pointer: Str) -> Answer {
  start = board.parse_pointer(pointer)
  route = follow(board, Range { start, size: 1 })
  var rows = List<List<Text>>()
  for i, hop in route.hops {
    window = Range { start: hop.window.start, size: hop.window.end - hop.window.start }
    out = hop.at + hop.window.shift
    rows.push([
      pointer_text(board, hop.at),
      "-> {pointer_text(board, out)}",
      "by the window {addresses(window)}",
    ])

    next = route.hops.get(i + 1)?.at else route.fate.stop()
    if next is some(at) and at != out {
      rows.push(["...", "-> {pointer_text(board, at)}", "by windows above, again"])
    }
  }

  text = unicode.format_table(rows, []) + route_sentence(board, start, route) + "\n"
  Answer { text, is_good: route.fate is :byte(_) }
}

// A byte can have up to 2^64 addresses, so only the lowest few are listed.
const aliases_listed = 8

// The first line is the translated pointer alone, for scripts to read.
pub fn translate(board: Board, pointer: Str, party: Str) -> Answer {
  start = board.parse_pointer(pointer)
  view = View.new(board, board.find(party))
  found = view.translate(board, start, aliases_listed + 1)
  if found.is_empty() {
    route = follow(board, Range { start, size: 1 })
    reason = if route.fate is :byte(_) { ", but {party} doesn't see that byte" } else { "" }
    return Answer { text: "{route_sentence(board, start, route)}{reason}\n", is_good: false }
  }

  var text = "{pointer_text(board, found[0])}\n"
  for alias in found.first_items(aliases_listed)[1..] {
    text.add("also {pointer_text(board, alias)}\n")
  }

  if found.size > aliases_listed { text.add("and at higher addresses too\n") }
  Answer { text, is_good: true }
}
