// Random boards that use all 64 bits, and a model of them that follows a range one window at a
// time. It calls none of the program's code.
import random
import ./model { random_model }

pub const top: i128 = 0x1_0000_0000_0000_0000

pub data WidePart { kind: Text, size: i128 }
pub data WideWindow { owner: Int, start: i128, size: i128, target: Int, address: i128, wrap: i128? }
pub data WideModel { parts: List<WidePart>, windows: List<WideWindow> }

// How far into its repeat one of the window's addresses is.
pub fn WideWindow.offset_of(self, address: i128) -> i128 { (address - @start) % (@wrap else @size) }

// A number from 0 to `most`, which is often at one end, or just short of a power of two.
pub fn up_to(edit rng: random.Rng, most: i128) -> i128 {
  match rng.below(5) {
    0 => 0
    1 => most
    2 => ((i128(1) << [31, 32, 48, 63][rng.below(4)]) - rng.below(3)) % (most + 1)
    else => ((i128(rng.below(1 << 40)) << 40) + rng.below(1 << 40)) % (most + 1)
  }
}

// A small board, with each address made into a block of them, and each part's blocks moved up.
pub fn stretched_model(edit rng: random.Rng) -> WideModel {
  small = random_model(u64(rng.below(1 << 40)))
  var blocks = small.sizes()
  for window in small.windows {
    blocks[window.target] =
      max(blocks[window.target], window.address + (window.wrap else window.size))
  }

  scale = 1 + up_to(edit rng, top / (blocks.max() else 1) - 1)
  bases = blocks.map(count => up_to(edit rng, top - count * scale))
  WideModel {
    parts: List.filled_by(bases.size, part => WidePart {
      kind: small.parts[part].kind,
      size: bases[part] + small.parts[part].size * scale,
    }),
    windows: small.windows.map(window => WideWindow {
      owner: window.owner,
      start: bases[window.owner] + window.start * scale,
      size: window.size * scale,
      target: window.target,
      address: bases[window.target] + window.address * scale,
      wrap: window.wrap.map(size => size * scale),
    }),
  }
}

// It makes a few dozen repeats at most, or else any number.
fn some_wrap(edit rng: random.Rng, size: i128) -> i128? {
  match rng.below(4) {
    0 => 1 + (size - 1) / (1 + rng.below(40))
    1 => 1 + up_to(edit rng, size - 1)
    else => none
  }
}

// A board whose edges line up with nothing. An address may go round it 2^64 times.
pub fn ragged_model(edit rng: random.Rng) -> WideModel {
  var kinds: List<Text> = ["core", "bridge", "bridge", "device", "device"]
  rng.shuffle(edit kinds)
  parts = kinds.map(kind => WidePart { kind, size: top - up_to(edit rng, top / 2) })
  targets = List.filled_by(parts.size, part => part).filter(part => kinds[part] != "core")
  has_wraps = rng.below(2) == 0
  var windows = List<WideWindow>()
  for owner, part in parts {
    if part.kind == "device" { continue }
    var edges = List.filled_by(3, _ => up_to(edit rng, part.size)) + [0, part.size]
    edges.sort()
    edges.dedup()
    for i in 1..edges.size {
      if rng.below(5) == 0 { continue }
      (start, size) = (edges[i - 1], edges[i] - edges[i - 1])
      target = targets[rng.below(targets.size)]
      wrap = if has_wraps { some_wrap(edit rng, size) } else { none }
      address = if rng.below(3) == 0 { start } else { up_to(edit rng, top - (wrap else size)) }
      windows.push(WideWindow { owner, start, size, target, address, wrap })
    }
  }

  WideModel { parts, windows }
}

pub fn WideModel.description(self) -> Text {
  var text = ""
  for index, part in @parts {
    text.add("{part.kind} p{index} {part.size}\n")
    for window in @windows.filter(each_one => each_one.owner == index) {
      wrap = if window.wrap is some(size) { " wrap {size}" } else { "" }
      text.add("{window.start}+{window.size} -> p{window.target}:{window.address}{wrap}\n")
    }
  }

  text
}

// Returns the same board, but with a window for each repeat where there are at most `most` of them.
pub fn WideModel.written_out(self, most: Int) -> WideModel {
  var windows = List<WideWindow>()
  for window in @windows {
    wrap = window.wrap else window.size
    count = 1 + (window.size - 1) / wrap
    if count > most {
      windows.push(window)
      continue
    }

    for i in 0..Int(count) {
      size = min(wrap, window.size - i * wrap)
      windows.push(WideWindow { ..window, start: window.start + i * wrap, size, wrap: none })
    }
  }

  WideModel { parts: @parts, windows }
}

pub data Place { part: Int, address: i128 }

// Some of a part's addresses that go side by side. `stop` is where the first one stops, if it does.
pub data Piece { start: i128, size: i128, stop: Place?, is_byte: Bool = false, bridges: List<Int> }

pub fn Piece.end(self) -> i128 { @start + @size }

// The model gives up on a board that takes more steps or pieces than this. A stretched one can't.
const patience = 400

fn WideModel.first_piece(self, part: Int, start: i128) -> Piece? {
  var at = Place { part, address: start }, size = @parts[part].size - start
  var seen = Set<Place>(), bridges = List<Int>()
  while seen.add(at) {
    if seen.size > patience { return none }
    owner = @parts[at.part]
    if owner.kind == "device" and at.address < owner.size {
      size = min(size, owner.size - at.address)
      return Piece { start, size, stop: at, is_byte: true, bridges }
    }

    window = @windows.first_where(w => w.owner == at.part and at.address < w.start + w.size)
      else return Piece { start, size, stop: at, bridges }
    if at.address < window.start {
      return Piece { start, size: min(size, window.start - at.address), stop: at, bridges }
    }

    if owner.kind == "bridge" { bridges.push_unique(at.part) }
    offset = window.offset_of(at.address)
    size = min(size, window.start + window.size - at.address)
    if window.wrap is some(wrap) { size = min(size, wrap - offset) }
    at = Place { part: window.target, address: window.address + offset }
  }

  Piece { start, size, stop: none, bridges }
}

// Each part's addresses, in pieces.
pub data Survey { pieces: List<List<Piece>> }

pub fn WideModel.survey(self) -> Survey? {
  var pieces = List.filled(@parts.size, List<Piece>())
  for index, part in @parts {
    var at: i128 = 0
    while at < part.size {
      if pieces[index].size == patience { return none }
      piece = try @first_piece(index, at)
      at = piece.end()
      pieces[index].push(piece)
    }
  }

  Survey { pieces }
}

// Returns the pieces of those of a part's addresses that are in `start..start + size`.
pub fn Survey.within(self, part: Int, start: i128, size: i128) -> List<Piece> {
  @pieces[part].filter(piece => start < piece.end() and piece.start < start + size).map(piece => {
    first = max(start, piece.start)
    stop = piece.stop.map(at => Place { ..at, address: at.address + first - piece.start })
    Piece { ..piece, start: first, size: min(piece.end(), start + size) - first, stop }
  })
}

pub fn Survey.at(self, part: Int, address: i128) -> Piece { @within(part, address, 1)[0] }

// Returns all of a part's addresses that stop at `place`, from lowest to highest.
pub fn Survey.addresses_of(self, part: Int, place: Place) -> List<i128> {
  @pieces[part].filter_map(piece => {
    stop = try piece.stop
    offset = place.address - stop.address
    if stop.part == place.part and 0 <= offset < piece.size { piece.start + offset } else { none }
  })
}

// Consecutive places at which consecutive addresses stop, or with none, addresses that loop.
pub data Span { first: Place?, size: i128 }

pub fn Survey.spans(self, part: Int, start: i128, size: i128) -> List<Span> {
  var spans = List<Span>()
  for piece in @within(part, start, size) {
    if edit spans.last() is some(last)
        and piece.stop == last.first.map(at => Place { ..at, address: at.address + last.size }) {
      last.size += piece.size
    } else {
      spans.push(Span { first: piece.stop, size: piece.size })
    }
  }

  spans
}

// An address of a part, which is often at the edge of a piece.
pub fn Survey.some_address(self, edit rng: random.Rng, part: Int) -> i128 {
  piece = @pieces[part][rng.below(@pieces[part].size)]
  piece.start + up_to(edit rng, piece.size - 1)
}

// Returns a board of either kind that the model can survey.
pub fn surveyed_model(edit rng: random.Rng) -> (WideModel, Survey) {
  if rng.below(2) == 0 {
    model = stretched_model(edit rng)
    return (model, model.survey() else panic("a stretched board has few pieces"))
  }

  loop {
    model = ragged_model(edit rng)
    if model.survey() is some(survey) { return (model, survey) }
  }
}
