// The memory that's already in use, and the buffers to place in the rest.
import ./board { Board }
import ./buffer { Buffer, Flaw, runs_are_in_devices }
import ./notation { Range, address_count }
import ./scan { are_sorted_bytes }

// `devices` are in the order of preference.
pub data Request { name: Text, size: i128, align: i128, devices: List<Int>, parties: List<Int> }
  where 0 < size <= address_count and 0 < align <= address_count and parties.size > 0

// The taken ranges each lie in one device, and may overlap.
pub type Plan {
  pub requests: List<Request>,
  taken_bytes: Set<Range>,
  pub readonly board: ProofOnly<Board>,
}
  claim every bytes in @taken_bytes.keys() { @board.is_in_device(bytes.start, bytes.size) }

pub fn Plan.new(board: Board) -> Plan {
  Plan { requests: [], taken_bytes: Set(), board: proof_only(board) }
}

// Marks the bytes that `range` reaches as taken.
pub fn Plan.reserve(edit self, board: Board, range: Range) fails Flaw {
  proved require identical(@board, board)
  claim identical(@board, board)

  buffer = Buffer.new(board, range)
  proof runs_are_in_devices(buffer)
  for run in buffer.runs { @taken_bytes.add(run.bytes) }
}

// Returns the taken bytes, in the order of their starts.
pub fn Plan.taken_ranges(self) -> List<Range> {
  claim are_sorted_bytes(@board, result)

  @taken_bytes.keys().sorted_by(range => range.start)
}
