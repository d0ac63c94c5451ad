import random
import ./board { position_of }
import ./board_file
import ./helpers { board_of }
import ./model { Census, census_of }
import ./random_boards { some_model, some_parties }
import ./scan { Shared }

// A slow model of placing, which tries every address and keeps each used byte.
data Placer { census: Census, used: Set<(Int, Int)> = Set() }

// Returns the parties' addresses for a range that's free and shareable.
fn Placer.starts(self, kind: BufferKind, device: Int, first: Int, size: Int) -> List<Int>? {
  for byte in first..first + size {
    if @used.has((device, byte)) { return none }
  }

  @census.starts(kind.parties, device, first, size)
}

fn Placer.place(edit self, kind: BufferKind) -> Outcome {
  size = Int(kind.size)
  var longest = 0
  for device in kind.devices {
    for first in 0..@census.bytes[device].size {
      while @starts(kind, device, first, longest + 1) is not none { longest += 1 }
      starts = @starts(kind, device, first, size) else continue
      if starts.any(start => start % kind.align != 0) { continue }
      for byte in first..first + size { @used.add((device, byte)) }
      return :placed(Shared {
        bytes: Range { start: position_of(device, first), size },
        starts: List.filled_by(starts.size, i => position_of(kind.parties[i], starts[i])),
      })
    }
  }

  :no_place(longest)
}

test "each buffer goes where a search of every address puts it" (seed: u64) {
  var rng = random.new(seed)
  model = some_model(edit rng)
  board = board_file.parse(model.description())
  var placer = Placer { census: census_of(model) }, plan = Plan.new(board)
  for _ in 0..rng.below(6) {
    owner = rng.below(model.parts.size)
    start = rng.below(model.sizes()[owner])
    size = 1 + rng.below(min(4, model.sizes()[owner] - start))
    plan.reserve(board, Range { start: position_of(owner, start), size }) catch _ { continue }
    for byte in placer.census.bytes[owner][start..start + size] {
      placer.used.add(byte else panic("a taken buffer has only bytes"))
    }
  }

  devices = model.devices()
  for _ in 0..12 {
    kind = BufferKind {
      size: 1 + rng.below([2, 5, 12][rng.below(3)]),
      align: 1 << rng.below(4),
      devices: List.filled_by(1 + rng.below(3), _ => devices[rng.below(devices.size)]),
      parties: some_parties(edit rng, model.parts.size),
    }

    plan.requests.push(Request { name: "buffer", kind })
  }

  // Some of them are asked for again and again, until well after they've stopped fitting.
  for _ in 0..40 { plan.requests.push(plan.requests[rng.below(3)]) }
  expect place_buffers(board, plan) == plan.requests.map(request => placer.place(request.kind))
}

// Places one buffer in the last part, for all the others.
fn place_one(description: Str, size: i128, align: i128) -> Outcome {
  board = board_of(description)
  device = board.parts.size - 1
  parties = List.filled_by(device, part => part)
  var plan = Plan.new(board)
  kind = BufferKind { size, align, devices: [device], parties }
  plan.requests.push(Request { name: "buffer", kind })
  place_buffers(board, plan)[0]
}

test "parties that are never both aligned don't take a step for each address" {
  board = "core a; 0+8E -> ram:0; core b; 1+8E -> ram:0; device ram 8E"
  expect place_one(board, 1, 2) == :no_place(1 << 63)
}

test "a size and an alignment may each be 2^64" {
  expect place_one("core a; 0+16E -> ram:0; device ram 16E", 1 << 64, 1 << 64)
    == :placed(Shared { bytes: Range { start: position_of(1, 0), size: 1 << 64 }, starts: [0] })
  expect place_one("core a; 1+8E -> ram:0; device ram 16E", 1, 1 << 64) == :no_place(1 << 63)
}

test "a higher alias isn't tried for its alignment" {
  expect place_one("core a; 1+8 -> ram:0; 16+8 -> ram:0; device ram 8", 4, 16) == :no_place(8)
}

// The plan takes turns among a few random kinds of buffer, and one that's too long ever to fit. The
// others spill into a second device and then stop fitting too. The work would be far more than a
// test is allowed, if each buffer took a step for each earlier one, or for each page.
test "a long plan's buffers go where they would if the earlier ones were taken" {
  count = 100_000
  (seed, page_size) = (each(1, 2, 3), each(256, 1 << 22))
  var rng = random.new(u64(seed)), text = "device fast 1G\ndevice slow 1G\nbridge bus\n"
  for at in 0..1 << 22 by page_size {
    text.add("{at}+{page_size} -> fast:{2 * at}\n{at + (1 << 22)}+{page_size} -> slow:{2 * at}\n")
  }

  board = board_file.parse(text + "core a\n1G+8M -> bus:0\ncore b\n0+6M -> bus:1M")
  kinds = List.filled_by(6, i => BufferKind {
    size: if i == 0 { 1 << 23 } else { 1 + rng.below(250) },
    align: 1 << rng.below(9),
    devices: [i % 2, 1 - i % 2],
    parties: some_parties(edit rng, 3).map(party => party + 2),
  })

  var plan = Plan.new(board), lone = Plan.new(board)
  plan.requests =
    List.filled_by(count, turn => Request { name: "b{turn}", kind: kinds[rng.below(6)] })
  for turn, outcome in place_buffers(board, plan) {
    if turn % 5000 == 4999 {
      lone.requests = [plan.requests[turn]]
      expect place_buffers(board, lone) == [outcome]
    }

    if outcome is :placed(found) { lone.reserve(board, found.bytes) }
  }
}
