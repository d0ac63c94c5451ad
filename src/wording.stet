// What each answer has to say, in terms of where accesses go. The commands are proved to print
// this. It's written apart from their code on purpose, so that one slip can't change both.
import unicode
import ./address_map { Row, is_map }
import ./board { Board, spacing }
import ./buffer { Flaw, Run, are_runs_of }
import ./notation { Range, in_hex, size_text }
import ./place_rules { Outcome }
import ./plan { Request }
import ./route { passes_bridges }
import ./scan { Shared }
import ./sighting { Sighting }

pub spec fn name_of(board: Board, part: Int) -> [u8] {
  if board.parts.get(part) is some(found) { found.name } else { [] }
}

pub spec fn pointer(board: Board, position: Int) -> [u8] {
  name_of(board, position / spacing) + ":" + in_hex(position % spacing)
}

pub spec fn addresses(start: Int, size: Int) -> [u8] {
  in_hex(start % spacing) + ".." + in_hex(start % spacing + size - 1)
}

pub spec fn range(board: Board, start: Int, size: Int) -> [u8] {
  name_of(board, start / spacing) + ":" + addresses(start, size)
}

pub spec fn through(board: Board, bridges: [Int]) -> [u8] {
  last = bridges.last() else return []
  if bridges.size == 1 { return " through " + name_of(board, last) }
  through(board, bridges[..bridges.size - 1]) + ", " + name_of(board, last)
}

spec fn ending(board: Board, start: Int) -> [u8] {
  stop = board.wiring.destination(start) else return "loops forever"
  if board.is_byte(stop) {
    "reaches " + pointer(board, stop)
  } else {
    "falls into a hole at " + pointer(board, stop)
  }
}

// Whether `text` says where an access to `start` ends, and by just which bridges.
pub spec fn is_fate(board: Board, start: Int, text: [u8]) -> Bool {
  opaque
  any bridges: List<Int> {
    passes_bridges(board, start, bridges)
      and text == pointer(board, start) + " " + ending(board, start) + through(board, bridges)
  }
}

// A line for each of these addresses.
pub spec fn alias_lines(board: Board, aliases: [i128]) -> [u8] {
  last = aliases.last() else return []
  if aliases.size == 1 { return pointer(board, last) + "\n" }
  alias_lines(board, aliases[..aliases.size - 1]) + "also " + pointer(board, last) + "\n"
}

pub spec fn translation(board: Board, aliases: [i128]) -> [u8] {
  if aliases.size <= 8 { return alias_lines(board, aliases) }
  alias_lines(board, aliases[..8]) + "and at higher addresses too\n"
}

// What follows a pointer's fate, when `party` has no address for it.
pub spec fn refusal(board: Board, start: Int, party: [u8]) -> [u8] {
  if board.is_same_byte(start, start) {
    ", but " + party + " doesn't see that byte\n"
  } else {
    "\n"
  }
}

// Whether `text` gives a true reason why `buffer` isn't one.
pub spec fn is_flaw(board: Board, buffer: Range, text: [u8]) -> Bool {
  opaque
  any flaw: Flaw {
    flaw.is_true(board, buffer) and is_flaw_sentence(board, flaw, text)
  }
}

pub spec fn is_flaw_sentence(board: Board, flaw: Flaw, text: [u8]) -> Bool {
  match flaw {
    :no_byte(at) => is_fate(board, at, text)
    :same_byte(a, b) =>
      text == pointer(board, a) + " and " + pointer(board, b) + " are the same byte"
  }
}

pub spec fn bytes(board: Board, runs: [Run]) -> [u8] {
  last = runs.last() else return []
  if runs.size == 1 { return range(board, last.bytes.start, last.bytes.size) }
  bytes(board, runs[..runs.size - 1]) + ", then " + range(board, last.bytes.start, last.bytes.size)
}

pub spec fn sighting(board: Board, seen: Sighting, size: Int) -> [u8] {
  match seen {
    :whole(start) => addresses(start, size)
    :scattered => "sees every byte, but not contiguously"
    :misses(at) => "doesn't see the byte at " + pointer(board, at)
  }
}

// Whether the cells are a party's name, and how it really sees the buffer.
pub spec fn is_sighting(board: Board, part: Int, buffer: Range, cells: [Text]) -> Bool {
  opaque
  cells.size == 2 and cells[0] == "  " + name_of(board, part) and any seen: Sighting {
    seen.is_true(board, part, buffer) and cells[1] == sighting(board, seen, buffer.size)
  }
}

// Whether `text` has a row for how each of `parts` sees the buffer.
pub spec fn are_sightings(board: Board, buffer: Range, parts: [Int], text: [u8]) -> Bool {
  opaque
  any cells: List<List<Text>> {
    cells.size == parts.size
      and (every i, part in parts { is_sighting(board, part, buffer, cells[i]) })
      and text == unicode.format_table(cells, [])
  }
}

// Whether `text` says which bytes the buffer has, and then how each of `parts` sees it.
pub spec fn is_report(board: Board, buffer: Range, parts: [Int], text: [u8]) -> Bool {
  opaque
  any runs: List<Run> {
    are_runs_of(board, runs, buffer.start, buffer.start + buffer.size) and any rows: Text {
      are_sightings(board, buffer, parts, rows)
        and text
          == range(board, buffer.start, buffer.size) + " is " + bytes(board, runs) + "\n" + rows
    }
  }
}

// Whether `text` is a part's heading, and a true map of it.
pub spec fn is_map_text(board: Board, part: Int, text: [u8]) -> Bool {
  opaque
  board.parts.get(part) is some(mapped) and any rows: List<Row> {
    is_map(board, board.space(part), rows) and any cells: List<List<Text>> {
      cells.size == rows.size
        and (every i, row in rows { is_row(board, row, cells[i]) })
        and text
          == mapped.kind.name
            + " "
            + mapped.name
            + "\n"
            + unicode.format_table(cells, [:left, :right])
    }
  }
}

// Whether the cells are a row's addresses, size, kind and details. The size isn't covered.
pub spec fn is_row(board: Board, row: Row, cells: [Text]) -> Bool {
  opaque
  cells.size == 4
    and cells[0] == "  " + addresses(row.range.start, row.range.size)
    and cells[2] == kind(row)
    and cells[3] == details(board, row)
}

pub spec fn kind(row: Row) -> [u8] {
  :path(path) = row.content else return "mirror"
  match path.fate {
    :loops => "loop"
    :hole(_) => "hole"
    :byte(_) => if path.alias_of is none { "device" } else { "alias" }
  }
}

pub spec fn details(board: Board, row: Row) -> [u8] {
  size = row.range.size
  match row.content {
    :path(path) => match path.fate {
      :loops => "forever" + through(board, path.bridges)
      :hole(start) => "at " + range(board, start, size) + through(board, path.bridges)
      :byte(start) => range(board, start, size)
        + through(board, path.bridges)
        + if path.alias_of is some(lower) { ", also at " + in_hex(lower % spacing) } else { [] }
    }
    :mirror(mirror) => "of "
      + addresses(row.range.start - mirror.drop, min(size, mirror.drop))
      + (if size > mirror.drop { ", over and over" } else { [] })
      + if mirror.loop_bridges is some(bridges) {
        ", with loops" + through(board, bridges)
      } else {
        []
      }
  }
}

// Whether `text` gives a range and its size, and how each of `parts` sees it.
pub spec fn is_common_range(board: Board, parts: [Int], found: Range, text: [u8]) -> Bool {
  opaque
  any rows: Text {
    are_sightings(board, found, parts, rows)
      and text
        == range(board, found.start, found.size) + " is " + size_text(found.size) + "\n" + rows
  }
}

pub spec fn is_common_text(board: Board, parts: [Int], ranges: [Shared], text: [u8]) -> Bool {
  opaque
  if ranges.size == 0 { return text == "nothing in common\n" }
  any texts: List<Text> {
    texts.size == ranges.size
      and text == texts.join("")
      and every i, found in ranges { is_common_range(board, parts, found.bytes, texts[i]) }
  }
}

pub spec fn is_outcome(board: Board, request: Request, outcome: Outcome, text: [u8]) -> Bool {
  opaque
  match outcome {
    :placed(found) => any rows: Text {
      are_sightings(board, found.bytes, request.kind.parties, rows)
        and text
          == request.name + " is " + range(board, found.bytes.start, found.bytes.size) + "\n" + rows
    }
    :no_place(longest) => text
      == request.name
        + " doesn't fit: "
        + if longest == 0 {
          "no free range\n"
        } else {
          "the longest free range is " + size_text(longest) + "\n"
        }
  }
}

pub spec fn is_plan_text(
  board: Board,
  requests: [Request],
  outcomes: [Outcome],
  text: [u8],
) -> Bool {
  opaque
  outcomes.size == requests.size and any texts: List<Text> {
    texts.size == requests.size
      and text == texts.join("")
      and every i, request in requests { is_outcome(board, request, outcomes[i], texts[i]) }
  }
}
