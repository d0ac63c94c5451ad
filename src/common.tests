import random
import ./board { position_of }
import ./board_file
import ./model { Census, census_of }
import ./random_boards { Model, some_model, some_parties }

fn expected_ranges(model: Model, census: Census, parties: [Int]) -> List<Shared> {
  var ranges = List<Shared>()
  for device in model.devices() {
    for first in 0..model.sizes()[device] {
      for size in 1..=model.sizes()[device] - first {
        starts = census.starts(parties, device, first, size) else break
        if census.starts(parties, device, first, size + 1) is none
            and census.starts(parties, device, first - 1, size + 1) is none {
          ranges.push(Shared {
            bytes: Range { start: position_of(device, first), size },
            starts: List.filled_by(parties.size, i => position_of(parties[i], starts[i])),
          })
        }
      }
    }
  }

  ranges
}

test "the ranges are those that a search of every range finds" (seed: u64) {
  var rng = random.new(seed)
  model = some_model(edit rng)
  census = census_of(model)
  board = board_file.parse(model.description())
  for _ in 0..6 {
    parties = some_parties(edit rng, model.parts.size)
    expect common_ranges(board, parties) == expected_ranges(model, census, parties)
  }
}
