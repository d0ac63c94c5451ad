// Compares what each command prints with a model, on boards that use all 64 bits. Nothing that's
// expected here is written by the program's own code.
import random
import ./board_file
import ./wide_model { Piece, Place, Survey, surveyed_model }

fn written(address: i128) -> Text {
  var groups = List<Text>(), left = address
  while left > 0 or groups.size < 2 {
    groups.insert(0, Int(left % 0x1_0000).hex(4))
    left /= 0x1_0000
  }

  "0x" + groups.join("_")
}

fn written_range(start: i128, size: i128) -> Text {
  "{written(start)}..{written(start + size - 1)}"
}

fn written_place(place: Place) -> Text { "p{place.part}:{written(place.address)}" }

fn written_bridges(bridges: [Int]) -> Text {
  if bridges.is_empty() { "" } else { " through " + bridges.map(part => "p{part}").join(", ") }
}

fn sentence(part: Int, piece: Piece) -> Text {
  ending = match piece.stop {
    none => "loops forever"
    some(stop) if piece.is_byte => "reaches {written_place(stop)}"
    some(stop) => "falls into a hole at {written_place(stop)}"
  }

  "p{part}:{written(piece.start)} {ending}{written_bridges(piece.bridges)}"
}

// An answer's lines, without the padding that lines up their columns.
fn lines_of(answer: Answer) -> List<Text> {
  answer.text.lines().map(line => line.words().list().join(" "))
}

fn expected_translation(survey: Survey, owner: Int, piece: Piece, party: Int) -> Answer {
  if not piece.is_byte {
    return Answer { text: "{sentence(owner, piece)}\n", is_good: false }
  }

  found = survey.addresses_of(party, piece.stop else panic("a byte is a stop"))
  if found.is_empty() {
    text = "{sentence(owner, piece)}, but p{party} doesn't see that byte\n"
    return Answer { text, is_good: false }
  }

  lines = found.first_items(8).map(address => "p{party}:{written(address)}\n")
  more = if found.size > 8 { "and at higher addresses too\n" } else { "" }
  Answer { text: lines.join("also ") + more, is_good: true }
}

test "translate prints the model's addresses" (seed: u64) {
  var rng = random.new(seed)
  (model, survey) = surveyed_model(edit rng)
  board = board_file.parse(model.description())
  for owner in 0..model.parts.size {
    for party in 0..model.parts.size {
      address = survey.some_address(edit rng, owner)
      expect translate(board, "p{owner}:{address}", "p{party}")
        == expected_translation(survey, owner, survey.at(owner, address), party)
    }
  }
}

test "trace prints the model's windows and ending" (seed: u64) {
  var rng = random.new(seed)
  (model, survey) = surveyed_model(edit rng)
  board = board_file.parse(model.description())
  for owner in 0..model.parts.size {
    var at = Place { part: owner, address: survey.some_address(edit rng, owner) }
    piece = survey.at(owner, at.address)
    answer = trace_pointer(board, written_place(at))

    // A window has a line the first time. A run of later times has one line, if it gets anywhere.
    var lines = List<Text>(), taken = Set<Size>(), visited = Set<Place>(), shown = at
    while visited.add(at) {
      index = model.windows.find_where(
        w => w.owner == at.part and w.start <= at.address < w.start + w.size
      )
      if at != shown and not (index is some(again) and taken.has(again)) {
        lines.push("... -> {written_place(at)} by windows above, again")
      }

      found = index else break
      window = model.windows[found]
      next = Place { part: window.target, address: at.address - window.start + window.address }
      if taken.add(found) {
        range = written_range(window.start, window.size)
        lines.push("{written_place(at)} -> {written_place(next)} by the window {range}")
        shown = next
      }

      at = next
    }

    expect lines_of(answer) == lines + [sentence(owner, piece)]
    expect answer.is_good == piece.is_byte
  }
}
