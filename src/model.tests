// Small random boards, and a slow model of them that follows one address one window at a time. It
// calls none of the program's code.
import random

pub data ModelPart { kind: Text, size: Int }

pub data ModelWindow {
  owner: Int,
  start: Int,
  size: Int,
  target: Int,
  address: Int,
  wrap: Int? = none,
}

pub data Model { parts: List<ModelPart>, windows: List<ModelWindow> }

// Up to nine parts, in any order. There's always a bridge and a device, but maybe no core.
fn random_parts(edit rng: random.Rng) -> List<ModelPart> {
  var kinds: List<Text> = ["bridge", "device"]
  for _ in 0..rng.below(8) {
    kinds.push(["core", "bridge", "bridge", "device"][rng.below(4)])
  }

  rng.shuffle(edit kinds)
  kinds.map(kind => {
    usual_size = if kind == "device" { 16 } else { 40 }
    ModelPart { kind, size: if rng.below(2) == 0 { usual_size } else { 1 + rng.below(48) } }
  })
}

// Leaves half of all boards as they are. In the rest, some windows wrap, often many times.
fn Model.with_wraps(take self, edit rng: random.Rng) -> Model {
  if rng.below(2) == 0 { return self }
  for edit window in @windows {
    if rng.below(2) == 0 { continue }
    window.wrap = 1 + rng.below(min([2, window.size][rng.below(2)], window.size))
  }

  self
}

pub fn random_model(seed: u64) -> Model {
  var rng = random.new(seed), windows = List<ModelWindow>()
  parts = random_parts(edit rng)
  sizes = parts.map(part => part.size)
  targets = List.filled_by(parts.size, part => part).filter(part => parts[part].kind != "core")
  widest = [4, 12, 40][rng.below(3)]
  for owner, kind in parts.map(part => part.kind) {
    if kind == "device" { continue }
    var start = rng.below(2)
    while start < sizes[owner] {
      size = 1 + rng.below(min(widest, sizes[owner] - start))

      // A small shift back into the same bridge makes an address go round many times.
      creeps = kind == "bridge" and rng.below(3) == 0
      target = if creeps { owner } else { targets[rng.below(targets.size)] }
      address = if creeps {
        max(start - 3 + rng.below(7), 0)
      } else {
        rng.below(max(sizes[target] - size, 0) + 2)
      }

      windows.push(ModelWindow { owner, start, size, target, address })
      start += size + if rng.below(5) == 0 { 2 } else { 0 }
    }
  }

  Model { parts, windows }.with_wraps(edit rng)
}

pub fn Model.description(self) -> Text {
  var text = ""
  for index, part in @parts {
    text.add("{part.kind} p{index} {part.size}\n")
    for window in @windows.filter(each_one => each_one.owner == index) {
      wrap = if window.wrap is some(size) { " wrap {size}" } else { "" }
      text.add("{window.start}+{window.size} -> p{window.target}:{window.address}{wrap}\n")
    }
  }

  text
}

pub fn Model.sizes(self) -> List<Int> { @parts.map(part => part.size) }

// `stop` is a part and an address, or none if the access never stops. `steps` has the window that
// it takes each time, and which repeat of it, until it stops or is back where it has been.
pub data Access {
  stop: (Int, Int)?,
  is_byte: Bool = false,
  bridges: List<Int>,
  steps: List<(ModelWindow, Int)>,
}

// Whether two neighbors go side by side all the way, and so share a route.
pub fn Access.is_beside(self, other: Access) -> Bool {
  @steps == other.steps and @is_byte == other.is_byte and (@stop is none) == (other.stop is none)
}

pub fn Access.byte(self) -> (Int, Int)? {
  if @is_byte { @stop } else { none }
}

pub fn Model.access(self, first_part: Int, first_address: Int) -> Access {
  var part = first_part, address = first_address
  var seen = List<(Int, Int)>(), bridges = List<Int>(), steps = List<(ModelWindow, Int)>()
  while not seen.has((part, address)) {
    seen.push((part, address))
    window = @windows.first_where(
      w => w.owner == part and w.start <= address < w.start + w.size
    ) else {
      is_byte = @parts[part].kind == "device" and address < @parts[part].size
      return Access { stop: (part, address), is_byte, bridges, steps }
    }

    if @parts[part].kind == "bridge" { bridges.push_unique(part) }
    (offset, wrap) = (address - window.start, window.wrap else window.size)
    steps.push((window, offset / wrap))
    (part, address) = (window.target, window.address + offset % wrap)
  }

  Access { stop: none, bridges, steps }
}

// Returns an access for each of a part's addresses.
pub fn Model.accesses(self, part: Int) -> List<Access> {
  List.filled_by(@parts[part].size, address => @access(part, address))
}

// A board whose parts see much of the same memory, through aliases that touch, overlap and repeat.
fn aliased_model(edit rng: random.Rng) -> Model {
  kinds: List<Text> = ["core", "device", "bridge", "core", "bridge", "device"]
  parts = kinds.map(kind => ModelPart { kind, size: if kind == "device" { 20 } else { 64 } })
  var windows = List<ModelWindow>()
  for owner in [0, 2, 3, 4] {
    var start = 0
    while start < 64 {
      size = 1 + rng.below(min([6, 24][rng.below(2)], 64 - start))
      target = [1, 1, 5, 4, if owner == 4 { 1 } else { 2 }][rng.below(5)]
      address = rng.below(if target == owner { start + 1 } else { parts[target].size / 2 })
      var window = ModelWindow { owner, start, size, target, address }
      if rng.below(4) == 0 and windows.last() is some(last) {
        window = ModelWindow { ..window, target: last.target, address: last.address + last.size }
      }

      windows.push(window)
      start += size
    }
  }

  Model { parts, windows }.with_wraps(edit rng)
}

// Returns a board of either kind.
pub fn some_model(edit rng: random.Rng) -> Model {
  if rng.below(2) == 0 { aliased_model(edit rng) } else { random_model(u64(rng.below(1 << 40))) }
}

pub fn Model.devices(self) -> List<Int> {
  List.filled_by(@parts.size, part => part).filter(part => @parts[part].kind == "device")
}

// The byte that each address of each part reaches, if any.
pub data Census { bytes: List<List<(Int, Int)?>> }

pub fn Model.census(self) -> Census {
  Census { bytes: List.filled_by(@parts.size, part => @accesses(part).map(one => one.byte())) }
}

// Returns the lowest address from which `part` sees `size` of a device's bytes from `first`.
pub fn Census.lowest(self, part: Int, device: Int, first: Int, size: Int) -> Int? {
  seen = @bytes[part]
  for start in 0..=seen.size - size {
    var count = 0
    while count < size and seen[start + count] == (device, first + count) { count += 1 }
    if count == size { return start }
  }

  none
}

// Returns each party's lowest address for those bytes, unless one of them doesn't see them whole.
pub fn Census.starts(self, parties: [Int], device: Int, first: Int, size: Int) -> List<Int>? {
  var starts = List<Int>()
  for party in parties { starts.push(try @lowest(party, device, first, size)) }
  starts
}

// One to three parts, of any kind, which may repeat.
pub fn some_parties(edit rng: random.Rng, part_count: Int) -> List<Int> {
  List.filled_by(1 + rng.below(3), _ => rng.below(part_count))
}
