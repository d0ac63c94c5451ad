// The memory that's already in use, and the buffers to place in the rest.
import ./board { Board }
import ./buffer { Buffer, Flaw, reaches, runs_are_in_devices, runs_have_the_bytes }
import ./notation { Range, is_alignment }

// All that decides where a buffer may go. `devices` are in the order of preference.
pub data BufferKind { size: i128, align: i128, devices: List<Int>, parties: List<Int> }
  where size > 0 and is_alignment(align) and parties.size > 0

pub data Request { name: Text, kind: BufferKind }

// `taken` has the taken buffers as they were given, and `taken_bytes` has the bytes that those
// reach, in ranges that may overlap.
pub type Plan {
  pub requests: List<Request>,
  pub readonly taken: ProofOnly<List<Range>>,
  taken_bytes: Set<Range>,
  pub readonly board: ProofOnly<Board>,
}
  claim every bytes in @taken_bytes.keys() { @board.is_in_device(bytes.start, bytes.size) }
  claim are_bytes_of(@board, @taken, @taken_bytes.keys())

// Whether the ranges have just the bytes that the buffers reach.
pub spec fn are_bytes_of(board: Board, buffers: [Range], ranges: [Range]) -> Bool {
  every byte: i128 {
    (any range in ranges { range.holds(byte) })
      == any buffer in buffers { reaches(board, buffer, byte) }
  }
}

pub fn Plan.new(board: Board) -> Plan {
  Plan { requests: [], taken: proof_only([]), taken_bytes: Set(), board: proof_only(board) }
}

// Marks the bytes that `range` reaches as taken.
pub fn Plan.reserve(edit self, board: Board, range: Range) fails Flaw {
  proved require identical(@board, board)
  claim identical(@board, board)
  claim if succeeds { @taken == old @taken + [range] }
  claim if fails flaw { flaw.is_true(board, range) }

  buffer = Buffer.new(board, range)
  proof runs_are_in_devices(buffer)
  ranges = buffer.runs.map(run => run.bytes)
  prove every byte: i128 {
    (any one in ranges { one.holds(byte) }) == reaches(board, range, byte)
  } by {
    runs_have_the_bytes(buffer, byte)
  }

  spec before = @taken_bytes.keys()
  @taken_bytes.extend(ranges)
  prove every one: Range {
    @taken_bytes.keys().has(one) == (before.has(one) or ranges.has(one))
  }

  @taken = proof_only(@taken + [range])
}

// Returns the taken bytes, in ranges that may overlap.
pub fn Plan.taken_ranges(self) -> List<Range> {
  claim every range in result { @board.is_in_device(range.start, range.size) }
  claim are_bytes_of(@board, @taken, result)

  @taken_bytes.keys()
}
