// Small random boards, and a slow model of them that follows one address one window at a time. It
// calls none of the program's code.
import random

pub data ModelWindow { owner: Int, start: Int, size: Int, target: Int, address: Int }
pub data Model { windows: List<ModelWindow> }

// Every board has these parts, in this order.
pub const kinds: List<Text> = ["device", "core", "bridge", "bridge", "core", "bridge", "device"]
pub const sizes: List<Int> = [12, 40, 40, 40, 40, 40, 20]
const targets = [0, 2, 3, 5, 6]

pub fn random_model(seed: u64) -> Model {
  var rng = random.new(seed), windows = List<ModelWindow>()
  widest = [4, 12, 40][rng.below(3)]
  for owner, kind in kinds {
    if kind == "device" { continue }
    var start = rng.below(2)
    while start < sizes[owner] {
      size = 1 + rng.below(min(widest, sizes[owner] - start))

      // A small shift back into the same bridge makes an address go round many times.
      creeps = kind == "bridge" and rng.below(3) == 0
      target = if creeps { owner } else { targets[rng.below(targets.size)] }
      address = if creeps {
        max(start - 3 + rng.below(7), 0)
      } else {
        rng.below(max(sizes[target] - size, 0) + 2)
      }

      windows.push(ModelWindow { owner, start, size, target, address })
      start += size + if rng.below(5) == 0 { 2 } else { 0 }
    }
  }

  Model { windows }
}

pub fn Model.description(self) -> Text {
  var text = ""
  for part, kind in kinds {
    text.add("{kind} p{part} {sizes[part]}\n")
    for window in @windows.filter(each_one => each_one.owner == part) {
      text.add("{window.start}+{window.size} -> p{window.target}:{window.address}\n")
    }
  }

  text
}

// `stop` is a part and an address, or none if the access never stops.
pub data Access { stop: (Int, Int)?, bridges: List<Int> }

pub fn Access.byte(self) -> (Int, Int)? {
  (part, address) = try @stop
  if kinds[part] == "device" and address < sizes[part] { (part, address) } else { none }
}

pub fn Model.access(self, first_part: Int, first_address: Int) -> Access {
  var part = first_part, address = first_address
  var seen = List<(Int, Int)>(), bridges = List<Int>()
  while not seen.has((part, address)) {
    seen.push((part, address))
    window = @windows.first_where(w => w.owner == part and w.start <= address < w.start + w.size)
      else return Access { stop: (part, address), bridges }
    if kinds[part] == "bridge" { bridges.push_unique(part) }
    (part, address) = (window.target, address - window.start + window.address)
  }

  Access { stop: none, bridges }
}

// Returns an access for each of a part's addresses.
pub fn Model.accesses(self, part: Int) -> List<Access> {
  List.filled_by(sizes[part], address => @access(part, address))
}
