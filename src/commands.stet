// Each command's answer, in words. A command fails only if its question can't be read.
// Each is followed by the helpers that only it uses, and those that they share are in phrases.stet.
import unicode
import ./address_map { Mirror, Path, Row, loops_are_shown, rows_of }
import ./board { Board, address_of, spacing }
import ./buffer { Buffer, Flaw, is_one_to_one }
import ./common { are_common_ranges, common_ranges }
import ./loop_index { all_stop }
import ./notation { Mistake, Range, hex, size_text }
import ./phrases {
  addresses, flaw_sentence, party_rows, pointer_text, range_text, route_sentence, sightings_text,
  through,
}
import ./place_rules { Outcome, are_outcomes, are_safe }
import ./placement { place_buffers }
import ./plan { Plan, Request }
import ./route { follow }
import ./scan { Shared, is_common }
import ./sighting { is_shareable, not_whole_below, sees_whole, sightings_of }
import ./view { View, is_translation }
import ./wiring { Window }
import ./wording

// `is_good` is false if the answer is a no, or shows a fault.
pub data Answer { text: Text, is_good: Bool }

pub fn trace_pointer(board: Board, pointer: Str) -> Answer {
  // The last line says where the pointer ends, and which bridges it passes through.
  claim if succeeds and board.parse_pointer(pointer) returns start {
    result.is_good == board.is_same_byte(start, start) and any line: Text {
      wording.is_fate(board, start, line) and result.text.ends_with(line + "\n")
    }
  }

  claim succeeds == (board.parse_pointer(pointer) returns _)

  start = board.parse_pointer(pointer)
  route = follow(board, Range { start, size: 1 })
  var rows = List<List<Text>>()
  for i, hop in route.hops {
    out = hop.window.send(Range { start: hop.at, size: 1 }).start
    rows.push([
      pointer_text(board, hop.at),
      "-> {pointer_text(board, out)}",
      "by the window {window_text(hop.window)}",
    ])

    next = route.hops.get(i + 1)?.at else route.fate.stop()
    if next is some(at) and at != out {
      rows.push(["...", "-> {pointer_text(board, at)}", "by windows above, again"])
    }
  }

  text = unicode.format_table(rows, []) + route_sentence(board, start, route) + "\n"
  Answer { text, is_good: route.fate is :byte(_) }
}

fn window_text(window: Window) -> Text {
  range = addresses(Range { start: window.start, size: window.end - window.start })
  if window.wrap is some(wrap) { "{range} wrap {size_text(wrap)}" } else { range }
}

// A byte can have up to 2^64 addresses, so only the lowest few are listed.
const aliases_listed = 8

// The first line is the translated pointer alone, for scripts to read.
pub fn translate(board: Board, pointer: Str, party: Str) -> Answer {
  // It prints just the party's lowest addresses for the pointer's byte, or else where the pointer
  // ends.
  claim if succeeds
      and board.parse_pointer(pointer) returns start
      and board.find(party) returns part {
    any found: List<i128> {
      is_translation(board, start, board.space(part), 9, found)
        and result.is_good == (found.size > 0)
        and if result.is_good {
          result.text == wording.translation(board, found)
        } else {
          any line: Text {
            wording.is_fate(board, start, line)
              and result.text == line + wording.refusal(board, start, party)
          }
        }
    }
  }

  claim succeeds == (board.parse_pointer(pointer) returns _ and board.find(party) returns _)

  start = board.parse_pointer(pointer)
  view = View.new(board, board.find(party))
  found = view.translate(board, start, aliases_listed + 1)
  if found.is_empty() {
    route = follow(board, Range { start, size: 1 })
    reason = if route.fate is :byte(_) { ", but {party} doesn't see that byte" } else { "" }
    return Answer { text: "{route_sentence(board, start, route)}{reason}\n", is_good: false }
  }

  var text = "{pointer_text(board, found[0])}\n"
  for i in 1..min(found.size, aliases_listed) {
    invariant text == wording.alias_lines(board, found[..i])

    text.add("also {pointer_text(board, found[i])}\n")
  }

  if found.size > aliases_listed { text.add("and at higher addresses too\n") }
  Answer { text, is_good: true }
}

// Holes and aliases are normal, so only a loop makes the answer a bad one.
pub fn map(board: Board, parties: [Text], unfold: Size) -> Answer {
  // It prints a true map of each part, and the answer is bad just if one of their addresses loops.
  claim if succeeds and parts_to_map(board, parties) returns parts {
    result.is_good == (every part in parts { never_loops(board, part) }) and any maps: List<Text> {
      maps.size == parts.size
        and result.text == maps.join("\n")
        and every i, part in parts { wording.is_map_text(board, part, maps[i]) }
    }
  }

  claim succeeds == (parts_to_map(board, parties) returns _)

  maps = parts_to_map(board, parties).map(part => map_of(board, part, unfold))
  Answer { text: maps.map(one => one.text).join("\n"), is_good: maps.all(one => one.is_good) }
}

fn parts_to_map(board: Board, parties: [Text]) -> List<Int> {
  parts = if parties.is_empty() { board.cores() } else { parties.map(party => board.find(party)) }
  if parts.is_empty() {
    fail Mistake { message: "the board has no cores, so name a part to map" }
  }

  parts
}

spec fn never_loops(board: Board, part: Int) -> Bool {
  board.parts.get(part) is some(mapped)
    and all_stop(board.wiring, spacing * part, spacing * part + mapped.size)
}

fn map_of(board: Board, part: Int, unfold: Size) -> Answer {
  claim wording.is_map_text(board, part, result.text) and result.is_good == never_loops(board, part)

  view = View.new(board, part)
  rows = rows_of(board, view, unfold)
  proof loops_are_shown(
    board,
    view.space,
    rows,
    view.space.start,
    view.space.start + view.space.size,
  )

  // This comes first, so that the rows are freed before the table is built.
  is_good = not rows.any(row => row.has_loops())
  table = unicode.format_table(rows.map(row => row_cells(board, row)), [:left, :right])
  Answer { text: "{board.parts[part].kind.name} {board.parts[part].name}\n{table}", is_good }
}

fn row_cells(board: Board, row: Row) -> List<Text> {
  claim wording.is_row(board, row, result)

  size = row.range.size
  (kind, details) = match row.content {
    :path(path) => path_cells(board, path, size)
    :mirror(mirror) => ("mirror", mirror_details(board, mirror, row.range))
  }

  ["  {addresses(row.range)}", size_text(size), kind, details]
}

fn mirror_details(board: Board, mirror: Mirror, range: Range) -> Text {
  source = Range { start: range.start - mirror.drop, size: min(range.size, mirror.drop) }
  repeats = if range.size > mirror.drop { ", over and over" } else { "" }
  loops = if mirror.loop_bridges is some(bridges) {
    ", with loops{through(board, bridges)}"
  } else {
    ""
  }

  "of {addresses(source)}{repeats}{loops}"
}

fn path_cells(board: Board, path: Path, size: i128) -> (Text, Text) {
  bridges = through(board, path.bridges)
  match path.fate {
    :loops => ("loop", "forever{bridges}")
    :hole(start) => ("hole", "at {range_text(board, Range { start, size })}{bridges}")
    :byte(start) => {
      bytes = "{range_text(board, Range { start, size })}{bridges}"
      lower = path.alias_of else return ("device", bytes)
      ("alias", "{bytes}, also at {hex(address_of(lower))}")
    }
  }
}

pub fn locate(board: Board, buffer_text: Str) -> Answer {
  // It prints how every part really sees the buffer, or else a real flaw in it.
  claim if succeeds and board.parse_buffer(buffer_text) returns range {
    if result.is_good {
      is_one_to_one(board.wiring, range.start, range.start + range.size)
        and wording.is_report(board, range, board.every_part(), result.text)
    } else {
      any line: Text {
        wording.is_flaw(board, range, line) and result.text == line + "\n"
      }
    }
  }

  claim succeeds == (board.parse_buffer(buffer_text) returns _)

  range = board.parse_buffer(buffer_text)
  buffer = Buffer.new(board, range) catch flaw {
    reason = flaw_sentence(board, flaw, proof_only(range))
    return Answer { text: "{reason}\n", is_good: false }
  }

  parts = board.every_part()
  Answer {
    text: sightings_text(board, buffer, parts, sightings_of(buffer, board, parts)),
    is_good: true,
  }
}

pub fn share(board: Board, buffer_text: Str, parties: [Text]) -> Answer {
  // A buffer is called shareable only if every named party sees all of it contiguously.
  claim if succeeds and result.is_good {
    every party in parties {
      any start: i128 {
        sees_whole(board, board.find(party), start, board.parse_buffer(buffer_text))
      }
    }
  }

  claim if succeeds {
    result
      == verdict(board, board.parse_buffer(buffer_text), parties.map(party => board.find(party)))
  }

  claim if board.parse_buffer(buffer_text) returns _
      and every party in parties { board.part_named.has(party) } {
    succeeds
  }

  range = board.parse_buffer(buffer_text)
  verdict(board, range, parties.map(party => board.find(party)))
}

fn verdict(board: Board, range: Range, parts: [Int]) -> Answer {
  claim if result.is_good {
    is_one_to_one(board.wiring, range.start, range.start + range.size) and every part in parts {
      any start: i128 { sees_whole(board, part, start, range) }
    }
  }

  // It's refused only if it isn't a buffer, or some party can't see it whole from any address.
  claim if not result.is_good {
    (any flaw: Flaw { flaw.is_true(board, range) })
      or any part in parts { not_whole_below(board, part, spacing * (part + 1), range) }
  }

  // It prints how each party really sees the buffer and then that verdict, or else a real flaw.
  claim any text: Text {
    (wording.is_report(board, range, parts, text)
        and result.text == text + if result.is_good { "shareable\n" } else { "not shareable\n" })
      or (not result.is_good
        and wording.is_flaw(board, range, text)
        and result.text == "not shareable: " + text + "\n")
  }

  buffer = Buffer.new(board, range) catch flaw {
    reason = flaw_sentence(board, flaw, proof_only(range))
    return Answer { text: "not shareable: {reason}\n", is_good: false }
  }

  sightings = sightings_of(buffer, board, parts)
  is_good = is_shareable(sightings)
  report = sightings_text(board, buffer, parts, sightings)
  Answer { text: report + if is_good { "shareable\n" } else { "not shareable\n" }, is_good }
}

pub fn common(board: Board, parties: [Text]) -> Answer {
  require parties.size > 0
  claim if succeeds {
    result == common_to(board, parties.map(party => board.find(party)))
  }

  claim if every party in parties { board.part_named.has(party) } { succeeds }

  common_to(board, parties.map(party => board.find(party)))
}

fn common_to(board: Board, parts: [Int]) -> Answer {
  // It prints just the shareable ranges that can't grow, and where each party really sees them.
  claim any ranges: List<Shared> {
    are_common_ranges(board, parts, ranges)
      and wording.is_common_text(board, parts, ranges, result.text)
  }

  claim result.is_good == any range: Range { is_common(board, parts, range) }

  ranges = common_ranges(board, parts)
  if ranges.is_empty() {
    return Answer { text: "nothing in common\n", is_good: false }
  }

  Answer { text: ranges.map(one => common_text(board, parts, one)).join(""), is_good: true }
}

fn common_text(board: Board, parts: [Int], found: Shared) -> Text {
  proved require found.is_true(board, parts)
  claim wording.is_common_range(board, parts, found.bytes, result)

  rows = party_rows(board, parts, found)
  "{range_text(board, found.bytes)} is {size_text(found.bytes.size)}\n{rows}"
}

pub fn place(board: Board, plan: Plan) -> Answer {
  proved require identical(plan.board, board)

  // It prints the outcomes that the rules give, and those are safe to use.
  claim any outcomes: List<Outcome> {
    are_outcomes(board, plan, outcomes)
      and are_safe(board, plan, outcomes)
      and wording.is_plan_text(board, plan.requests, outcomes, result.text)
      and result.is_good == every outcome in outcomes { outcome is :placed(_) }
  }

  outcomes = place_buffers(board, plan)
  var texts = List<Text>()
  for i, outcome in outcomes { texts.push(outcome_text(board, plan.requests[i], outcome)) }
  Answer { text: texts.join(""), is_good: outcomes.all(outcome => outcome is :placed(_)) }
}

fn outcome_text(board: Board, request: Request, outcome: Outcome) -> Text {
  proved require if outcome is :placed(found) { found.is_true(board, request.kind.parties) }
  claim wording.is_outcome(board, request, outcome, result)

  name = request.name
  match outcome {
    :placed(found) =>
      "{name} is {range_text(board, found.bytes)}\n{party_rows(board, request.kind.parties, found)}"
    :no_place(0) => "{name} doesn't fit: no free range\n"
    :no_place(longest) => "{name} doesn't fit: the longest free range is {size_text(longest)}\n"
  }
}
