// Random boards for the two models to follow. Some are small, and others use all 64 bits. This
// calls none of the program's code.
import random

pub data ModelPart { kind: Text, size: i128 }

pub data ModelWindow {
  owner: Int,
  start: i128,
  size: i128,
  target: Int,
  address: i128,
  wrap: i128? = none,
}

pub data Model { parts: List<ModelPart>, windows: List<ModelWindow> }

pub fn Model.description(self) -> Text {
  var text = ""
  for index, part in @parts {
    text.add("{part.kind} p{index} {part.size}\n")
    for window in @windows.filter(each_one => each_one.owner == index) {
      wrap = if window.wrap is some(size) { " wrap {size}" } else { "" }
      text.add("{window.start}+{window.size} -> p{window.target}:{window.address}{wrap}\n")
    }
  }

  text
}

// Returns the size of each part of a small board.
pub fn Model.sizes(self) -> List<Int> { @parts.map(part => Int(part.size)) }

pub fn Model.devices(self) -> List<Int> {
  List.filled_by(@parts.size, part => part).filter(part => @parts[part].kind == "device")
}

// Returns the same board, but with a window for each repeat where there are at most `most` of them.
pub fn Model.written_out(self, most: Int) -> Model {
  var windows = List<ModelWindow>()
  for window in @windows {
    wrap = window.wrap else window.size
    count = 1 + (window.size - 1) / wrap
    if count > most {
      windows.push(window)
      continue
    }

    for i in 0..Int(count) {
      size = min(wrap, window.size - i * wrap)
      windows.push(ModelWindow { ..window, start: window.start + i * wrap, size, wrap: none })
    }
  }

  Model { parts: @parts, windows }
}

// Up to nine parts, in any order. There's always a bridge and a device, but maybe no core.
fn random_parts(edit rng: random.Rng) -> List<ModelPart> {
  var kinds: List<Text> = ["bridge", "device"]
  for _ in 0..rng.below(8) {
    kinds.push(["core", "bridge", "bridge", "device"][rng.below(4)])
  }

  rng.shuffle(edit kinds)
  kinds.map(kind => {
    usual_size = if kind == "device" { 16 } else { 40 }
    ModelPart { kind, size: if rng.below(2) == 0 { usual_size } else { 1 + rng.below(48) } }
  })
}

// Leaves half of all boards as they are. In the rest, some windows wrap, often many times.
fn Model.with_wraps(take self, edit rng: random.Rng) -> Model {
  if rng.below(2) == 0 { return self }
  for edit window in @windows {
    if rng.below(2) == 0 { continue }
    size = Int(window.size)
    window.wrap = 1 + rng.below(min([2, size][rng.below(2)], size))
  }

  self
}

pub fn random_model(seed: u64) -> Model {
  var rng = random.new(seed), windows = List<ModelWindow>()
  parts = random_parts(edit rng)
  sizes = parts.map(part => Int(part.size))
  targets = List.filled_by(parts.size, part => part).filter(part => parts[part].kind != "core")
  widest = [4, 12, 40][rng.below(3)]
  for owner, kind in parts.map(part => part.kind) {
    if kind == "device" { continue }
    var start = rng.below(2)
    while start < sizes[owner] {
      size = 1 + rng.below(min(widest, sizes[owner] - start))

      // A small shift back into the same bridge makes an address go round many times.
      creeps = kind == "bridge" and rng.below(3) == 0
      target = if creeps { owner } else { targets[rng.below(targets.size)] }
      address = if creeps {
        max(start - 3 + rng.below(7), 0)
      } else {
        rng.below(max(sizes[target] - size, 0) + 2)
      }

      windows.push(ModelWindow { owner, start, size, target, address })
      start += size + if rng.below(5) == 0 { 2 } else { 0 }
    }
  }

  Model { parts, windows }.with_wraps(edit rng)
}

// A board whose parts see much of the same memory, through aliases that touch, overlap and repeat.
fn aliased_model(edit rng: random.Rng) -> Model {
  kinds: List<Text> = ["core", "device", "bridge", "core", "bridge", "device"]
  parts = kinds.map(kind => ModelPart { kind, size: if kind == "device" { 20 } else { 64 } })
  var windows = List<ModelWindow>()
  for owner in [0, 2, 3, 4] {
    var start = 0
    while start < 64 {
      size = 1 + rng.below(min([6, 24][rng.below(2)], 64 - start))
      target = [1, 1, 5, 4, if owner == 4 { 1 } else { 2 }][rng.below(5)]
      address = rng.below(if target == owner { start + 1 } else { Int(parts[target].size) / 2 })
      var window = ModelWindow { owner, start, size, target, address }
      if rng.below(4) == 0 and windows.last() is some(last) {
        window = ModelWindow { ..window, target: last.target, address: last.address + last.size }
      }

      windows.push(window)
      start += size
    }
  }

  Model { parts, windows }.with_wraps(edit rng)
}

// Returns a small board of either kind.
pub fn some_model(edit rng: random.Rng) -> Model {
  if rng.below(2) == 0 { aliased_model(edit rng) } else { random_model(u64(rng.below(1 << 40))) }
}

const top: i128 = 0x1_0000_0000_0000_0000

// A number from 0 to `most`, which is often at one end, or just short of a power of two.
pub fn up_to(edit rng: random.Rng, most: i128) -> i128 {
  match rng.below(5) {
    0 => 0
    1 => most
    2 => ((i128(1) << [31, 32, 48, 63][rng.below(4)]) - rng.below(3)) % (most + 1)
    else => ((i128(rng.below(1 << 40)) << 40) + rng.below(1 << 40)) % (most + 1)
  }
}

// A small board, with each address made into a block of them, and each part's blocks moved up.
pub fn stretched_model(edit rng: random.Rng) -> Model {
  small = random_model(u64(rng.below(1 << 40)))
  var blocks = small.parts.map(part => part.size)
  for window in small.windows {
    blocks[window.target] =
      max(blocks[window.target], window.address + (window.wrap else window.size))
  }

  scale = 1 + up_to(edit rng, top / (blocks.max() else 1) - 1)
  bases = blocks.map(count => up_to(edit rng, top - count * scale))
  Model {
    parts: List.filled_by(bases.size, part => ModelPart {
      kind: small.parts[part].kind,
      size: bases[part] + small.parts[part].size * scale,
    }),
    windows: small.windows.map(window => ModelWindow {
      owner: window.owner,
      start: bases[window.owner] + window.start * scale,
      size: window.size * scale,
      target: window.target,
      address: bases[window.target] + window.address * scale,
      wrap: window.wrap.map(size => size * scale),
    }),
  }
}

// It makes a few dozen repeats at most, or else any number.
fn some_wrap(edit rng: random.Rng, size: i128) -> i128? {
  match rng.below(4) {
    0 => 1 + (size - 1) / (1 + rng.below(40))
    1 => 1 + up_to(edit rng, size - 1)
    else => none
  }
}

// A board whose edges line up with nothing. An address may go round it 2^64 times.
pub fn ragged_model(edit rng: random.Rng) -> Model {
  var kinds: List<Text> = ["core", "bridge", "bridge", "device", "device"]
  rng.shuffle(edit kinds)
  parts = kinds.map(kind => ModelPart { kind, size: top - up_to(edit rng, top / 2) })
  targets = List.filled_by(parts.size, part => part).filter(part => kinds[part] != "core")
  has_wraps = rng.below(2) == 0
  var windows = List<ModelWindow>()
  for owner, part in parts {
    if part.kind == "device" { continue }
    var edges = List.filled_by(3, _ => up_to(edit rng, part.size)) + [0, part.size]
    edges.sort()
    edges.dedup()
    for i in 1..edges.size {
      if rng.below(5) == 0 { continue }
      (start, size) = (edges[i - 1], edges[i] - edges[i - 1])
      target = targets[rng.below(targets.size)]
      wrap = if has_wraps { some_wrap(edit rng, size) } else { none }
      address = if rng.below(3) == 0 { start } else { up_to(edit rng, top - (wrap else size)) }
      windows.push(ModelWindow { owner, start, size, target, address, wrap })
    }
  }

  Model { parts, windows }
}

// One to three parts, of any kind, which may repeat.
pub fn some_parties(edit rng: random.Rng, part_count: Int) -> List<Int> {
  List.filled_by(1 + rng.below(3), _ => rng.below(part_count))
}
