// A board's named parts, and where their addresses are on the wiring's line.
part proofs/board

import ./notation { Mistake, Range, address_count, hex, parse_address, parse_range }
import ./wiring {
  Steps, Window, Wiring, line_size, repeats_keep_destination, repeats_take_the_same_steps,
  stop_is_its_own_destination,
}

pub type Kind = core | bridge | device

// Its addresses are `0..size`. In a device, each of them is a physical byte.
pub data Part { name: Text, kind: Kind, size: i128 } where 0 < size <= address_count

// Each part starts this far along the line from the one before. That's twice the room it needs, so
// that a run of consecutive positions never leads from one part into the next.
pub const spacing: i128 = 2 * address_count

pub fn position_of(part: Int, address: i128) -> i128 { spacing * part + address }
pub fn part_of(position: i128) -> Int { Int(position / spacing) }
pub fn address_of(position: i128) -> i128 { position % spacing }

pub data Board { parts: List<Part>, part_named: Map<Text, Int>, wiring: Wiring }
  where every window in wiring.windows { fits(parts, window) }

// Whether the window leads from some of a core's or a bridge's addresses to 64-bit addresses of one
// part.
fn fits(parts: [Part], window: Window) -> Bool {
  owner = parts.get(part_of(window.start)) else return false
  size = window.end - window.start
  owner.kind != :device
    and address_of(window.start) + size <= owner.size
    and address_of(window.start + window.shift) + window.repeat_size() <= address_count
}

pub spec fn Board.is_byte(self, position: Int) -> Bool {
  @parts.get(position / spacing) is some(part)
    and part.kind == :device
    and position % spacing < part.size
}

// Whether accesses to these two positions stop at the same place, and that's a device's byte.
pub spec fn Board.is_same_byte(self, a: Int, b: Int) -> Bool {
  @wiring.destination(a) is some(byte) and @is_byte(byte) and @wiring.destination(b) == byte
}

// Whether an access to `position` ever passes through a window of `part`, and that's a bridge.
pub spec fn Board.passes_bridge(self, position: Int, part: Int) -> Bool {
  @parts.get(part)?.kind == :bridge and any window in @wiring.windows {
    window.start / spacing == part and @wiring.passes(position, window)
  }
}

// Every address ends where it would if each repeat had a window of its own, and passes the same
// bridges.
pub proof fn repeats_act_as_windows(board: Board, plain: Board, position: i128) {
  require plain.parts == board.parts, board.wiring.is_written_out_as(plain.wiring)
  claim board.wiring.destination(position) == plain.wiring.destination(position)
  claim every part: Int {
    board.passes_bridge(position, part) == plain.passes_bridge(position, part)
  } by {
    // Neither board passes a bridge that the other doesn't.
    same_steps_pass_same_bridge(board, plain, position, part)
    same_steps_pass_same_bridge(plain, board, position, part)
  }

  // An access is at the same position on both boards after each step.
  repeats_keep_destination(board.wiring, plain.wiring, position)
  prove every steps: Steps {
    board.wiring.after(position, steps.count) == plain.wiring.after(position, steps.count)
  } by {
    repeats_take_the_same_steps(board.wiring, plain.wiring, position, steps.count)
  }
}

// Whether these positions are all addresses of `part`.
pub spec fn Board.has_positions(self, part: Int, start: Int, size: Int) -> Bool {
  @parts.get(part) is some(owner)
    and spacing * part <= start
    and start + size <= spacing * part + owner.size
}

// Whether these positions are one or more bytes of a single device.
pub spec fn Board.is_in_device(self, start: Int, size: Int) -> Bool {
  size > 0 and @is_byte(start) and @has_positions(start / spacing, start, size)
}

pub spec fn Board.is_space(self, part: Int, space: Range) -> Bool {
  space.start == spacing * part and @parts.get(part)?.size == space.size
}

pub fn Board.part_at(self, position: i128) -> read Part { @parts[part_of(position)] }

// Returns the positions of all of a part's addresses.
pub fn Board.space(self, part: Int) -> Range {
  Range { start: position_of(part, 0), size: @parts[part].size }
}

pub fn Board.every_part(self) -> List<Int> { List.filled_by(@parts.size, part => part) }

pub fn Board.cores(self) -> List<Int> { @every_part().filter(part => @parts[part].kind == :core) }

pub fn Board.find(self, name: Str) -> Int {
  @part_named.get(name) else fail Mistake { message: "the board has nothing named '{name}'" }
}

// Reads NAME:ADDRESS, and returns its position.
pub fn Board.parse_pointer(self, text: Str) -> i128 {
  (name, some(address)) = text.cut(':')
    else fail Mistake { message: "expected NAME:ADDRESS, but found '{text}'" }

  @positions_of(@find(name), Range { start: parse_address(address), size: 1 }).start
}

// Reads NAME:START+SIZE or NAME:FIRST..LAST, and returns its positions.
pub fn Board.parse_buffer(self, text: Str) -> Range {
  (name, some(range)) = text.cut(':')
    else fail Mistake { message: "expected NAME:START+SIZE, but found '{text}'" }

  @positions_of(@find(name), parse_range(range))
}

// Returns the positions of some of a part's addresses, and fails if it doesn't have them all.
pub fn Board.positions_of(self, part: Int, addresses: Range) -> Range {
  owner = @parts[part]
  if addresses.end() > owner.size {
    fail Mistake { message: "{owner.name} has no addresses above {hex(owner.size - 1)}" }
  }

  Range { start: position_of(part, addresses.start), size: addresses.size }
}
