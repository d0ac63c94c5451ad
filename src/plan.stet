// The memory that's already in use, and the buffers to place in the rest.
import ./board { Board }
import ./buffer { Buffer, Flaw }
import ./notation { Range, address_count }

// `devices` are in the order of preference.
pub data Request { name: Text, size: i128, align: i128, devices: List<Int>, parties: List<Int> }
  where 0 < size <= address_count and 0 < align <= address_count and parties.size > 0

// The taken ranges each lie in one device, and may overlap.
pub type Plan { pub requests: List<Request>, taken_bytes: Set<Range> }

pub fn Plan.new() -> Plan { Plan { requests: [], taken_bytes: Set() } }

// Marks the bytes that `range` reaches as taken.
pub fn Plan.reserve(edit self, board: Board, range: Range) fails Flaw {
  buffer = Buffer.new(board, range)
  for run in buffer.runs { @taken_bytes.add(run.bytes) }
}

// Returns the taken bytes, in the order of their starts.
pub fn Plan.taken_ranges(self) -> List<Range> {
  @taken_bytes.keys().sorted_by(range => range.start)
}
