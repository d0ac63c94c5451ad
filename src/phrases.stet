// The phrases and tables that several answers share. Each is proved to match wording.stet.
import unicode
import ./board { Board, address_of }
import ./buffer { Buffer, Flaw }
import ./notation { Range, hex }
import ./route { Route, follow, passes_along, windows_give_bridges, windows_of }
import ./scan { Shared }
import ./sighting { Sighting }
import ./wording

pub fn pointer_text(board: Board, position: i128) -> Text {
  claim result == wording.pointer(board, position)

  "{board.part_at(position).name}:{hex(address_of(position))}"
}

pub fn addresses(positions: Range) -> Text {
  claim result == wording.addresses(positions.start, positions.size)

  Range { ..positions, start: address_of(positions.start) }.text()
}

pub fn range_text(board: Board, positions: Range) -> Text {
  claim result == wording.range(board, positions.start, positions.size)

  "{board.part_at(positions.start).name}:{addresses(positions)}"
}

pub fn through(board: Board, bridges: [Int]) -> Text {
  claim result == wording.through(board, bridges)

  var text = ""
  for i, bridge in bridges {
    text.add(if i == 0 { " through " } else { ", " })
    text.add(board.parts[bridge].name)
  }

  text
}

// Says where the route that begins at `start` ends, and by which bridges.
pub fn route_sentence(board: Board, start: i128, route: Route) -> Text {
  proved require route.fate.is_true(board, start, 0),
    passes_along(board.wiring, start, route.hops, 1)
  claim wording.is_fate(board, start, result)

  bridges = route.bridges(board)
  proof windows_give_bridges(board, start + 0, windows_of(route.hops), bridges)
  ending = match route.fate {
    :byte(at) => "reaches {pointer_text(board, at)}"
    :hole(at) => "falls into a hole at {pointer_text(board, at)}"
    :loops => "loops forever"
  }

  "{pointer_text(board, start)} {ending}{through(board, bridges)}"
}

pub fn flaw_sentence(board: Board, flaw: Flaw, range: ProofOnly<Range>) -> Text {
  proved require flaw.is_true(board, range)
  claim wording.is_flaw(board, range, result)

  match flaw {
    :no_byte(start) => route_sentence(board, start, follow(board, Range { start, size: 1 }))
    :same_byte(a, b) => "{pointer_text(board, a)} and {pointer_text(board, b)} are the same byte"
  }
}

pub fn sightings_text(board: Board, buffer: Buffer, parts: [Int], sightings: [Sighting]) -> Text {
  proved require identical(buffer.board, board), sightings.size == parts.size
  proved require every i, sighting in sightings { sighting.is_true(board, parts[i], buffer.range) }
  claim wording.is_report(board, buffer.range, parts, result)

  var bytes = ""
  for i, run in buffer.runs {
    invariant bytes == wording.bytes(board, buffer.runs[..i])

    if i > 0 { bytes.add(", then ") }
    bytes.add(range_text(board, run.bytes))
  }

  "{range_text(board, buffer.range)} is {bytes}\n{sighting_rows(board, buffer.range, parts, sightings)}"
}

fn sighting_rows(board: Board, range: Range, parts: [Int], sightings: [Sighting]) -> Text {
  proved require sightings.size == parts.size
  proved require every i, sighting in sightings { sighting.is_true(board, parts[i], range) }
  claim wording.are_sightings(board, range, parts, result)

  var rows = List<List<Text>>()
  for i, sighting in sightings {
    invariant rows.size == i
      and every j in 0..i { wording.is_sighting(board, parts[j], range, rows[j]) }

    seen = match sighting {
      :whole(start) => addresses(Range { start, size: range.size })
      :scattered => "sees every byte, but not contiguously"
      :misses(at) => "doesn't see the byte at {pointer_text(board, at)}"
    }

    rows.push(["  {board.parts[parts[i]].name}", seen])
  }

  unicode.format_table(rows, [])
}

pub fn party_rows(board: Board, parts: [Int], found: Shared) -> Text {
  proved require found.is_true(board, parts)
  claim wording.are_sightings(board, found.bytes, parts, result)

  sighting_rows(board, found.bytes, parts, found.starts.map(start => Sighting.whole(start)))
}
