// A model of a board that uses all 64 bits, which follows a range one window at a time. It calls
// none of the program's code, and is kept apart from model.tests.
import random
import ./random_boards { Model, ModelWindow, ragged_model, stretched_model, up_to }

// How far into its repeat one of the window's addresses is.
pub fn offset_in(window: ModelWindow, address: i128) -> i128 {
  (address - window.start) % (window.wrap else window.size)
}

pub data Place { part: Int, address: i128 }

// Some of a part's addresses that go side by side. `stop` is where the first one stops, if it does.
pub data Piece { start: i128, size: i128, stop: Place?, is_byte: Bool = false, bridges: List<Int> }

pub fn Piece.end(self) -> i128 { @start + @size }

// The model gives up on a board that takes more steps or pieces than this. A stretched one can't.
const patience = 400

fn first_piece(model: Model, part: Int, start: i128) -> Piece? {
  var at = Place { part, address: start }, size = model.parts[part].size - start
  var seen = Set<Place>(), bridges = List<Int>()
  while seen.add(at) {
    if seen.size > patience { return none }
    owner = model.parts[at.part]
    if owner.kind == "device" and at.address < owner.size {
      size = min(size, owner.size - at.address)
      return Piece { start, size, stop: at, is_byte: true, bridges }
    }

    window = model.windows.first_where(w => w.owner == at.part and at.address < w.start + w.size)
      else return Piece { start, size, stop: at, bridges }
    if at.address < window.start {
      return Piece { start, size: min(size, window.start - at.address), stop: at, bridges }
    }

    if owner.kind == "bridge" { bridges.push_unique(at.part) }
    offset = offset_in(window, at.address)
    size = min(size, window.start + window.size - at.address)
    if window.wrap is some(wrap) { size = min(size, wrap - offset) }
    at = Place { part: window.target, address: window.address + offset }
  }

  Piece { start, size, stop: none, bridges }
}

// Each part's addresses, in pieces.
pub data Survey { pieces: List<List<Piece>> }

pub fn survey_of(model: Model) -> Survey? {
  var pieces = List.filled(model.parts.size, List<Piece>())
  for index, part in model.parts {
    var at: i128 = 0
    while at < part.size {
      if pieces[index].size == patience { return none }
      piece = try first_piece(model, index, at)
      at = piece.end()
      pieces[index].push(piece)
    }
  }

  Survey { pieces }
}

// Returns the pieces of those of a part's addresses that are in `start..start + size`.
pub fn Survey.within(self, part: Int, start: i128, size: i128) -> List<Piece> {
  @pieces[part].filter(piece => start < piece.end() and piece.start < start + size).map(piece => {
    first = max(start, piece.start)
    stop = piece.stop.map(at => Place { ..at, address: at.address + first - piece.start })
    Piece { ..piece, start: first, size: min(piece.end(), start + size) - first, stop }
  })
}

pub fn Survey.at(self, part: Int, address: i128) -> Piece { @within(part, address, 1)[0] }

// Returns all of a part's addresses that stop at `place`, from lowest to highest.
pub fn Survey.addresses_of(self, part: Int, place: Place) -> List<i128> {
  @pieces[part].filter_map(piece => {
    stop = try piece.stop
    offset = place.address - stop.address
    if stop.part == place.part and 0 <= offset < piece.size { piece.start + offset } else { none }
  })
}

// Consecutive places at which consecutive addresses stop, or with none, addresses that loop.
pub data Span { first: Place?, size: i128 }

pub fn Survey.spans(self, part: Int, start: i128, size: i128) -> List<Span> {
  var spans = List<Span>()
  for piece in @within(part, start, size) {
    if edit spans.last() is some(last)
        and piece.stop == last.first.map(at => Place { ..at, address: at.address + last.size }) {
      last.size += piece.size
    } else {
      spans.push(Span { first: piece.stop, size: piece.size })
    }
  }

  spans
}

// An address of a part, which is often at the edge of a piece.
pub fn Survey.some_address(self, edit rng: random.Rng, part: Int) -> i128 {
  piece = @pieces[part][rng.below(@pieces[part].size)]
  piece.start + up_to(edit rng, piece.size - 1)
}

// Returns a board of either kind that the model can survey.
pub fn surveyed_model(edit rng: random.Rng) -> (Model, Survey) {
  if rng.below(2) == 0 {
    model = stretched_model(edit rng)
    return (model, survey_of(model) else panic("a stretched board has few pieces"))
  }

  loop {
    model = ragged_model(edit rng)
    if survey_of(model) is some(survey) { return (model, survey) }
  }
}
