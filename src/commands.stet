// Each command's answer, in words.
import unicode
import ./address_map { Row }
import ./board { Board, address_of }
import ./buffer { Buffer, Flaw, Sighting, is_shareable, sees_whole }
import ./notation { Mistake, Range, hex, size_text }
import ./route { Route, follow }
import ./view { View }

// `is_good` is false if the answer is a no, or shows a fault.
pub data Answer { text: Text, is_good: Bool }

fn pointer_text(board: Board, position: i128) -> Text {
  "{board.part_at(position).name}:{hex(address_of(position))}"
}

fn addresses(positions: Range) -> Range {
  Range { ..positions, start: address_of(positions.start) }
}

fn range_text(board: Board, positions: Range) -> Text {
  "{board.part_at(positions.start).name}:{addresses(positions)}"
}

fn names(board: Board, parts: [Int]) -> Text {
  parts.map(part => board.parts[part].name).join(", ")
}

fn through(board: Board, bridges: [Int]) -> Text {
  if bridges.is_empty() { "" } else { " through {names(board, bridges)}" }
}

// Says where the route that begins at `start` ends, and by which bridges.
fn route_sentence(board: Board, start: i128, route: Route) -> Text {
  ending = match route.fate {
    :byte(at) => "reaches {pointer_text(board, at)}"
    :hole(at) => "falls into a hole at {pointer_text(board, at)}"
    :loops => "loops forever"
  }

  "{pointer_text(board, start)} {ending}{through(board, route.bridges(board))}"
}

pub fn trace_pointer(board: Board, pointer: Str) -> Answer {
  start = board.parse_pointer(pointer)
  route = follow(board, Range { start, size: 1 })
  var rows = List<List<Text>>()
  for i, hop in route.hops {
    window = Range { start: hop.window.start, size: hop.window.end - hop.window.start }
    out = hop.at + hop.window.shift
    rows.push([
      pointer_text(board, hop.at),
      "-> {pointer_text(board, out)}",
      "by the window {addresses(window)}",
    ])

    next = route.hops.get(i + 1)?.at else route.fate.stop()
    if next is some(at) and at != out {
      rows.push(["...", "-> {pointer_text(board, at)}", "by windows above, again"])
    }
  }

  text = unicode.format_table(rows, []) + route_sentence(board, start, route) + "\n"
  Answer { text, is_good: route.fate is :byte(_) }
}

// A byte can have up to 2^64 addresses, so only the lowest few are listed.
const aliases_listed = 8

// The first line is the translated pointer alone, for scripts to read.
pub fn translate(board: Board, pointer: Str, party: Str) -> Answer {
  start = board.parse_pointer(pointer)
  view = View.new(board, board.find(party))
  found = view.translate(board, start, aliases_listed + 1)
  if found.is_empty() {
    route = follow(board, Range { start, size: 1 })
    reason = if route.fate is :byte(_) { ", but {party} doesn't see that byte" } else { "" }
    return Answer { text: "{route_sentence(board, start, route)}{reason}\n", is_good: false }
  }

  var text = "{pointer_text(board, found[0])}\n"
  for alias in found.first_items(aliases_listed)[1..] {
    text.add("also {pointer_text(board, alias)}\n")
  }

  if found.size > aliases_listed { text.add("and at higher addresses too\n") }
  Answer { text, is_good: true }
}

// Holes and aliases are normal, so only a loop makes the answer a bad one.
pub fn map(board: Board, parties: [Text], unfold: Size) -> Answer {
  parts = if parties.is_empty() { board.cores() } else { parties.map(party => board.find(party)) }
  if parts.is_empty() {
    fail Mistake { message: "the board has no cores, so name a part to map" }
  }

  var text = "", is_good = true
  for i, part in parts {
    rows = address_map.rows_of(board, View.new(board, part), unfold)
    if rows.any(row => row.has_loops()) { is_good = false }
    if i > 0 { text.add("\n") }
    text.add("{board.parts[part].kind.name} {board.parts[part].name}\n")
    text.add(unicode.format_table(rows.map(row => row_cells(board, row)), [:left, :right]))
  }

  Answer { text, is_good }
}

fn row_cells(board: Board, row: Row) -> List<Text> {
  size = row.range.size
  (kind, details) = match row.content {
    :path(path) => path_cells(board, path, size)
    :mirror(mirror) => ("mirror", mirror_details(board, mirror, row.range))
  }

  ["  {addresses(row.range)}", size_text(size), kind, details]
}

fn mirror_details(board: Board, mirror: address_map.Mirror, range: Range) -> Text {
  source = Range { start: range.start - mirror.drop, size: min(range.size, mirror.drop) }
  repeats = if range.size > mirror.drop { ", over and over" } else { "" }
  loops = if mirror.loop_bridges is some(bridges) {
    ", with loops{through(board, bridges)}"
  } else {
    ""
  }

  "of {addresses(source)}{repeats}{loops}"
}

fn path_cells(board: Board, path: address_map.Path, size: i128) -> (Text, Text) {
  bridges = through(board, path.bridges)
  match path.fate {
    :loops => ("loop", "forever{bridges}")
    :hole(start) => ("hole", "at {range_text(board, Range { start, size })}{bridges}")
    :byte(start) => {
      bytes = "{range_text(board, Range { start, size })}{bridges}"
      lower = path.alias_of else return ("device", bytes)
      ("alias", "{bytes}, also at {hex(address_of(lower))}")
    }
  }
}

pub fn locate(board: Board, buffer_text: Str) -> Answer {
  range = board.parse_buffer(buffer_text)
  buffer = Buffer.new(board, range) catch flaw {
    return Answer { text: "{flaw_sentence(board, flaw)}\n", is_good: false }
  }

  parts = board.every_part()
  Answer {
    text: sightings_text(board, buffer, parts, buffer.sightings(board, parts)),
    is_good: true,
  }
}

pub fn share(board: Board, buffer_text: Str, parties: [Text]) -> Answer {
  // A buffer is called shareable only if every named party sees all of it contiguously.
  claim if succeeds and result.is_good {
    every party in parties {
      any start: i128 {
        sees_whole(board, board.find(party), start, board.parse_buffer(buffer_text))
      }
    }
  }

  range = board.parse_buffer(buffer_text)
  parts = parties.map(party => board.find(party))
  buffer = Buffer.new(board, range) catch flaw {
    return Answer { text: "not shareable: {flaw_sentence(board, flaw)}\n", is_good: false }
  }

  sightings = buffer.sightings(board, parts)
  is_good = is_shareable(sightings)
  verdict = if is_good { "shareable" } else { "not shareable" }
  Answer { text: "{sightings_text(board, buffer, parts, sightings)}{verdict}\n", is_good }
}

fn flaw_sentence(board: Board, flaw: Flaw) -> Text {
  match flaw {
    :no_byte(start) => route_sentence(board, start, follow(board, Range { start, size: 1 }))
    :same_byte(a, b) => "{pointer_text(board, a)} and {pointer_text(board, b)} are the same byte"
  }
}

fn sightings_text(board: Board, buffer: Buffer, parts: [Int], sightings: [Sighting]) -> Text {
  var rows = List<List<Text>>()
  for i, sighting in sightings {
    seen = match sighting {
      :whole(start) => "{addresses(Range { start, size: buffer.range.size })}"
      :scattered => "sees every byte, but not contiguously"
      :misses(at) => "doesn't see the byte at {pointer_text(board, at)}"
    }

    rows.push(["  {board.parts[parts[i]].name}", seen])
  }

  bytes = buffer.runs.map(run => range_text(board, run.bytes)).join(", then ")
  "{range_text(board, buffer.range)} is {bytes}\n{unicode.format_table(rows, [])}"
}
