// Compares what each command prints with a model, on boards that use all 64 bits. Nothing that's
// expected here is written by the program's own code, though that reads some of the numbers back.
import random
import ./board_file
import ./notation { parse_address, parse_range, parse_size }
import ./plan_file
import ./random_boards { Model, ragged_model, stretched_model, up_to }
import ./wide_model { Piece, Place, Span, Survey, offset_in, survey_of, surveyed_model }

fn written(address: i128) -> Text {
  var groups = List<Text>(), left = address
  while left > 0 or groups.size < 2 {
    groups.insert(0, Int(left % 0x1_0000).hex(4))
    left /= 0x1_0000
  }

  "0x" + groups.join("_")
}

fn written_range(start: i128, size: i128) -> Text {
  "{written(start)}..{written(start + size - 1)}"
}

fn written_size(size: i128) -> Text {
  var number = size, unit = 0
  while number % 1024 == 0 { (number, unit) = (number / 1024, unit + 1) }
  "{number}{["", "K", "M", "G", "T", "P", "E"][unit]}"
}

fn written_place(place: Place) -> Text { "p{place.part}:{written(place.address)}" }

fn written_bridges(bridges: [Int]) -> Text {
  if bridges.is_empty() { "" } else { " through " + bridges.map(part => "p{part}").join(", ") }
}

fn sentence(part: Int, piece: Piece) -> Text {
  ending = match piece.stop {
    none => "loops forever"
    some(stop) if piece.is_byte => "reaches {written_place(stop)}"
    some(stop) => "falls into a hole at {written_place(stop)}"
  }

  "p{part}:{written(piece.start)} {ending}{written_bridges(piece.bridges)}"
}

// An answer's lines, without the padding that lines up their columns.
fn lines_of(answer: Answer) -> List<Text> {
  answer.text.lines().map(line => line.words().list().join(" "))
}

fn expected_translation(survey: Survey, owner: Int, piece: Piece, party: Int) -> Answer {
  if not piece.is_byte {
    return Answer { text: "{sentence(owner, piece)}\n", is_good: false }
  }

  found = survey.addresses_of(party, piece.stop else panic("a byte is a stop"))
  if found.is_empty() {
    text = "{sentence(owner, piece)}, but p{party} doesn't see that byte\n"
    return Answer { text, is_good: false }
  }

  lines = found.first_items(8).map(address => "p{party}:{written(address)}\n")
  more = if found.size > 8 { "and at higher addresses too\n" } else { "" }
  Answer { text: lines.join("also ") + more, is_good: true }
}

test "translate prints the model's addresses" (seed: u64) {
  var rng = random.new(seed)
  (model, survey) = surveyed_model(edit rng)
  board = board_file.parse(model.description())
  for owner in 0..model.parts.size {
    for party in 0..model.parts.size {
      address = survey.some_address(edit rng, owner)
      expect translate(board, "p{owner}:{address}", "p{party}")
        == expected_translation(survey, owner, survey.at(owner, address), party)
    }
  }
}

test "trace prints the model's windows and ending" (seed: u64) {
  var rng = random.new(seed)
  (model, survey) = surveyed_model(edit rng)
  board = board_file.parse(model.description())
  for owner in 0..model.parts.size {
    var at = Place { part: owner, address: survey.some_address(edit rng, owner) }
    piece = survey.at(owner, at.address)
    answer = trace_pointer(board, written_place(at))

    // A window has a line the first time. A run of later times has one line, if it gets anywhere.
    var lines = List<Text>(), taken = Set<Size>(), visited = Set<Place>(), shown = at
    while visited.add(at) {
      index = model.windows.find_where(
        w => w.owner == at.part and w.start <= at.address < w.start + w.size
      )
      if at != shown and not (index is some(again) and taken.has(again)) {
        lines.push("... -> {written_place(at)} by windows above, again")
      }

      found = index else break
      window = model.windows[found]
      next = Place { part: window.target, address: window.address + offset_in(window, at.address) }
      if taken.add(found) {
        range = written_range(window.start, window.size)
        wrap = if window.wrap is some(size) { " wrap {written_size(size)}" } else { "" }
        lines.push("{written_place(at)} -> {written_place(next)} by the window {range}{wrap}")
        shown = next
      }

      at = next
    }

    expect lines_of(answer) == lines + [sentence(owner, piece)]
    expect answer.is_good == piece.is_byte
  }
}

data Asked { owner: Int, start: i128, size: i128 }

// A buffer is often a whole number of pieces, or one address more.
fn some_buffer(edit rng: random.Rng, survey: Survey, owner: Int) -> Asked {
  start = survey.some_address(edit rng, owner)
  ahead = survey.pieces[owner].filter(piece => start < piece.end()).first_items(3)
  last = ahead[rng.below(ahead.size)]
  end = max(start, last.start + up_to(edit rng, last.size - 1)) + 1
  Asked { owner, start, size: end - start }
}

fn stop_of(piece: Piece) -> Place { piece.stop else panic("it stops") }

fn overlap(a: Piece, b: Piece) -> Bool {
  (x, y) = (stop_of(a), stop_of(b))
  x.part == y.part and x.address < y.address + b.size and y.address < x.address + a.size
}

fn is_buffer(pieces: [Piece]) -> Bool {
  pieces.all(piece => piece.is_byte)
    and pieces.all(piece => pieces.count(other => overlap(piece, other)) == 1)
}

// Whether the sentence names the first address that has no byte, or two that have the same one.
fn is_flaw(survey: Survey, asked: Asked, line: Str) -> Bool {
  if survey.within(asked.owner, asked.start, asked.size).first_where(piece => not piece.is_byte)
        is some(piece)
      and line == sentence(asked.owner, piece) {
    return true
  }

  [first, "and", second, ..] = line.words().list()[..] else return false
  name = "p{asked.owner}:"
  (a, b) = (parse_address(first.trim_prefix(name)), parse_address(second.trim_prefix(name)))
  line == "{name}{written(a)} and {name}{written(b)} are the same byte"
    and asked.start <= a < b < asked.start + asked.size
    and survey.at(asked.owner, a).is_byte
    and survey.at(asked.owner, a).stop == survey.at(asked.owner, b).stop
}

fn written_span(span: Span) -> Text {
  first = span.first else panic("it stops")
  "p{first.part}:{written_range(first.address, span.size)}"
}

fn expected_sighting(survey: Survey, asked: Asked, party: Int) -> Text {
  spans = survey.spans(asked.owner, asked.start, asked.size)
  for start in survey.addresses_of(party, stop_of(survey.at(asked.owner, asked.start))) {
    if survey.spans(party, start, asked.size) == spans {
      return "p{party} {written_range(start, asked.size)}"
    }
  }

  var at = asked.start
  while at < asked.start + asked.size {
    piece = survey.within(asked.owner, at, asked.size)[0]
    seen = survey.addresses_of(party, stop_of(piece)).first()
      else return "p{party} doesn't see the byte at p{asked.owner}:{written(at)}"
    at += survey.within(party, seen, piece.size)[0].size
  }

  "p{party} sees every byte, but not contiguously"
}

test "share and locate print the model's addresses" (seed: u64) {
  var rng = random.new(seed)
  (model, survey) = surveyed_model(edit rng)
  board = board_file.parse(model.description())
  for owner in 0..model.parts.size {
    asked = some_buffer(edit rng, survey, owner)
    buffer = "p{owner}:{written_range(asked.start, asked.size)}"
    parties = List.filled_by(1 + rng.below(3), _ => rng.below(model.parts.size))
    located = locate(board, buffer)
    verdict = share(board, buffer, parties.map(party => "p{party}"))
    if not is_buffer(survey.within(owner, asked.start, asked.size)) {
      expect not located.is_good and is_flaw(survey, asked, located.text.trim_suffix("\n"))
      expect verdict == Answer { text: "not shareable: {located.text}", is_good: false }
      continue
    }

    bytes = survey.spans(owner, asked.start, asked.size).map(written_span).join(", then ")
    heading: List<Text> = ["{buffer} is {bytes}"]
    sightings = List.filled_by(model.parts.size, party => expected_sighting(survey, asked, party))
    expect located.is_good and lines_of(located) == heading + sightings

    named = parties.map(party => sightings[party])
    expect verdict.is_good == named.all(line => line.contains(".."))
    ending: Text = if verdict.is_good { "shareable" } else { "not shareable" }
    expect lines_of(verdict) == heading + named + [ending]
  }
}

// The addresses that a line of a map is about.
data Mapped { part: Int, start: i128, size: i128 }

fn check_path(survey: Survey, row: Mapped, kind: Str, details: Str) {
  pieces = survey.within(row.part, row.start, row.size)
  spans = survey.spans(row.part, row.start, row.size)
  first = pieces[0]
  expect spans.size == 1
  expect pieces.all(piece => piece.bridges == first.bridges and piece.is_byte == first.is_byte)

  bridges = written_bridges(first.bridges)
  if first.stop is none {
    expect kind == "loop" and details == "forever{bridges}"
  } else if not first.is_byte {
    expect kind == "hole" and details == "at {written_span(spans[0])}{bridges}"
  } else if details.cut_text(", also at ").1 is some(address) {
    lower = parse_address(address)
    expect kind == "alias"
    expect details == "{written_span(spans[0])}{bridges}, also at {written(lower)}"
    expect lower < row.start and survey.spans(row.part, lower, row.size) == spans
  } else {
    expect kind == "device" and details == "{written_span(spans[0])}{bridges}"
    below = survey.within(row.part, 0, row.start).filter(piece => piece.is_byte)
    expect pieces.all(piece => not below.any(other => overlap(piece, other)))
  }
}

fn check_mirror(survey: Survey, row: Mapped, details: Str) {
  lower = parse_range(details.trim_prefix("of ").cut(',').0).start
  drop = row.start - lower
  expect drop > 0
  expect survey.spans(row.part, lower, row.size) == survey.spans(row.part, row.start, row.size)

  repeats = if row.size > drop { ", over and over" } else { "" }
  (source, named) = details.cut_text(", with loops through ")
  expect source == "of {written_range(lower, min(row.size, drop))}{repeats}"

  looping = survey.within(row.part, row.start, row.size).filter(piece => piece.stop is none)
  bridges = Set.of(looping.flat_map(piece => piece.bridges)).keys().sorted()
  expected = if looping.is_empty() { none } else { bridges.map(part => "p{part}") }
  expect named.map(names => names.split_text(", ").map(name => "{name}").sorted()) == expected
}

test "a map prints the model's addresses" (seed: u64) {
  var rng = random.new(seed)
  (model, survey) = surveyed_model(edit rng)
  board = board_file.parse(model.description())
  unfold = each(0, 2, 16)
  for part, mapped in model.parts {
    answer = map(board, ["p{part}"], unfold)
    expect answer.is_good == survey.pieces[part].all(piece => piece.stop is not none)
    lines = lines_of(answer)
    expect lines[0] == "{mapped.kind} p{part}"

    var start: i128 = 0
    for line in lines[1..] {
      words = line.words().list()
      row = Mapped { part, start, size: parse_size(words[1]) }
      expect words[0] == written_range(start, row.size)
      details = words[3..].join(" ")
      if words[2] == "mirror" {
        check_mirror(survey, row, details)
      } else {
        check_path(survey, row, words[2], details)
      }

      start += row.size
    }

    expect start == mapped.size
  }
}

fn all_maps(model: Model, unfold: Size) -> List<Text> {
  parts = List.filled_by(model.parts.size, part => "p{part}")
  lines_of(map(board_file.parse(model.description()), parts, unfold))
}

// A surveyed part has at most 400 routes, so this spells out no mirror, or else all of them.
test "a window with up to 16 repeats has the same map as a window for each" (seed: u64) {
  var rng = random.new(seed)
  (model, _) = surveyed_model(edit rng)
  unfold = each(0, 400)
  expect all_maps(model, unfold) == all_maps(model.written_out(16), unfold)
}

// The model can't follow an address that creeps round 2^60 times. The proofs cover such boards, but
// only for calls that return, so this checks that they do, and that their answers fit together.
test "the commands agree on boards that the model can't finish" (seed: u64) {
  var rng = random.new(seed), model = ragged_model(edit rng)
  while survey_of(model) is not none { model = ragged_model(edit rng) }
  board = board_file.parse(model.description())
  for part in 0..model.parts.size {
    lines = lines_of(map(board, ["p{part}"], 16))[1..]
    words = lines[rng.below(lines.size)].words().list()
    row = parse_range(words[0])
    address = row.start + up_to(edit rng, row.size - 1)
    pointer = "p{part}:{written(address)}"
    traced = trace_pointer(board, pointer)
    if traced.text.contains("loops forever") {
      named = words.map(word => word.trim_suffix(","))
      expect named.has("loop") or named.has("loops")
      bridges = traced.text.cut_text("through ").1 else panic("a loop has a bridge")
      expect bridges.trim().split_text(", ").all(bridge => named.has(bridge))
    } else if words[2] != "mirror" {
      expect traced.is_good == (words[2] == "device" or words[2] == "alias")
    }

    translated = translate(board, pointer, "p{part}")
    expect translated.is_good == traced.is_good
    expect share(board, "{pointer}+1", ["p{part}"]).is_good == traced.is_good
    if translated.is_good {
      expect translated.text.contains("{pointer}\n") or translated.text.ends_with("too\n")
    }

    _ = locate(board, "p{part}:{words[0]}")
  }
}

// Returns the rows that `share` prints for some of a device's bytes, if it says yes.
fn shared_rows(board: Board, device: Str, start: i128, size: i128, parties: [Text]) -> List<Text>? {
  answer = share(board, "{device}:{start}+{size}", parties) catch _ { return none }
  if answer.is_good { answer.text.lines()[1..parties.size + 1].map(row => "{row}") } else { none }
}

test "common and place agree with share on boards that use all 64 bits" (seed: u64) {
  var rng = random.new(seed)
  model = if rng.below(2) == 0 { ragged_model(edit rng) } else { stretched_model(edit rng) }
  board = board_file.parse(model.description())
  parties = List.filled_by(each(1, 2), _ => "p{rng.below(model.parts.size)}")
  listed = common(board, parties)
  if not listed.is_good {
    expect listed.text == "nothing in common\n"
    return
  }

  for lines in listed.text.lines().chunks(parties.size + 1) {
    [place_text, "is", size] = lines[0].words().list()[..] else panic("it's a heading")
    (device, some(range_part)) = place_text.cut(':') else panic("it names a device")
    range = parse_range(range_part)
    rows = lines[1..].map(row => "{row}")
    expect parse_size(size) == range.size
    expect shared_rows(board, device, range.start, range.size, parties) == rows
    expect shared_rows(board, device, range.start, range.size + 1, parties) is none
    expect shared_rows(board, device, range.start - 1, range.size + 1, parties) is none

    // With the rest of the device taken, the range is the one place for a buffer of its size.
    var plan = ""
    last = board.parts[board.find(device)].size - 1
    if range.start > 0 { plan.add("taken {device}:0+{range.start}\n") }
    if range.end() <= last { plan.add("taken {device}:{range.end()}..{last}\n") }
    align = i128(1) << [0, 1, rng.below(65)][rng.below(3)]
    plan.add("buffer b {size} align {align} in {device} for {parties.join(" ")}")
    expect place(board, plan_file.parse(board, plan)).text
      == if rows.all(row => parse_range(row.words().list()[1]).start % align == 0) {
        "b is {place_text}\n{rows.join("\n")}\n"
      } else {
        "b doesn't fit: the longest free range is {size}\n"
      }
  }
}
