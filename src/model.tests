// A slow model of a small board, which follows one address one window at a time. It calls none of
// the program's code, and is kept apart from wide_model.tests, so that one slip can't change both.
import ./random_boards { Model, ModelWindow }

// `stop` is a part and an address, or none if the access never stops. `steps` has the window that
// it takes each time, and which repeat of it, until it stops or is back where it has been.
pub data Access {
  stop: (Int, Int)?,
  is_byte: Bool = false,
  bridges: List<Int>,
  steps: List<(ModelWindow, Int)>,
}

// Whether two neighbors go side by side all the way, and so share a route.
pub fn Access.is_beside(self, other: Access) -> Bool {
  @steps == other.steps and @is_byte == other.is_byte and (@stop is none) == (other.stop is none)
}

pub fn Access.byte(self) -> (Int, Int)? {
  if @is_byte { @stop } else { none }
}

fn access_to(model: Model, first_part: Int, first_address: Int) -> Access {
  var part = first_part, address = first_address
  var seen = List<(Int, Int)>(), bridges = List<Int>(), steps = List<(ModelWindow, Int)>()
  while not seen.has((part, address)) {
    seen.push((part, address))
    window = model.windows.first_where(
      w => w.owner == part and w.start <= address < w.start + w.size
    ) else {
      is_byte = model.parts[part].kind == "device" and address < model.parts[part].size
      return Access { stop: (part, address), is_byte, bridges, steps }
    }

    if model.parts[part].kind == "bridge" { bridges.push_unique(part) }
    (offset, wrap) = (address - Int(window.start), Int(window.wrap else window.size))
    steps.push((window, offset / wrap))
    (part, address) = (window.target, Int(window.address) + offset % wrap)
  }

  Access { stop: none, bridges, steps }
}

// Returns an access for each of a part's addresses.
pub fn accesses_of(model: Model, part: Int) -> List<Access> {
  List.filled_by(Int(model.parts[part].size), address => access_to(model, part, address))
}

// The byte that each address of each part reaches, if any.
pub data Census { bytes: List<List<(Int, Int)?>> }

pub fn census_of(model: Model) -> Census {
  Census {
    bytes: List.filled_by(
      model.parts.size,
      part => accesses_of(model, part).map(one => one.byte()),
    ),
  }
}

// Returns the lowest address from which `part` sees `size` of a device's bytes from `first`.
pub fn Census.lowest(self, part: Int, device: Int, first: Int, size: Int) -> Int? {
  seen = @bytes[part]
  for start in 0..=seen.size - size {
    var count = 0
    while count < size and seen[start + count] == (device, first + count) { count += 1 }
    if count == size { return start }
  }

  none
}

// Returns each party's lowest address for those bytes, unless one of them doesn't see them whole.
pub fn Census.starts(self, parties: [Int], device: Int, first: Int, size: Int) -> List<Int>? {
  var starts = List<Int>()
  for party in parties { starts.push(try @lowest(party, device, first, size)) }
  starts
}
