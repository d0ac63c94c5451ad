import random
import ./board { address_of, position_of }
import ./board_file
import ./helpers { board_of }
import ./model { census_of }
import ./random_boards { some_model }

test "the stretches give each range's lowest address, as a search of them all does" (seed: u64) {
  var rng = random.new(seed)
  model = some_model(edit rng)
  census = census_of(model)
  board = board_file.parse(model.description())
  for part in 0..model.parts.size {
    sight = Sight.new(board, part)
    expect sight.stretches.map(stretch => stretch.start).is_sorted()
    for device in model.devices() {
      for first in 0..model.sizes()[device] {
        start = position_of(device, first)
        for size in 1..=model.sizes()[device] + 1 {
          around = sight.stretches.filter(one => one.start <= start and start + size <= one.end)
          expect around.map(one => start + one.shift).min()
            == census.lowest(part, device, first, size).map(address => position_of(part, address))
          if around.is_empty() { break }
        }
      }
    }
  }
}

// Each of the first part's stretches, as its bytes' addresses and the part's first address.
fn stretches_of(description: Str) -> List<Text> {
  Sight.new(board_of(description), 0).stretches
    .map(one => "{address_of(one.start)}..{address_of(one.end)} at {one.start + one.shift}")
}

test "a range that's repeated 2^60 times is one stretch" {
  expect stretches_of("bridge a; 0+8 -> ram:0; 8+8E -> a:0; device ram 8") == ["0..8 at 0"]
}

test "a mirror's last repeat can join the window after it" {
  board = "bridge a; 0+8 -> ram:0; 8..0xff_ffff_ffff -> a:0; 1T+4 -> ram:8; device ram 12"
  expect stretches_of(board) == ["0..8 at 0", "0..12 at {(1 << 40) - 8}"]
}

test "swapped halves are whole where one repeat meets the next" {
  board = "bridge a; 0+4 -> ram:4; 4+4 -> ram:0; 8+8E -> a:0; device ram 8"
  expect stretches_of(board) == ["0..8 at 4", "4..8 at 0"]
}
