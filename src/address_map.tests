import ./board { position_of }
import ./board_file
import ./model { Access, random_model }

fn is_fate_of(fate: Fate, access: Access) -> Bool {
  (part, address) = access.stop else return fate == :loops
  at = position_of(part, address)
  fate == if access.byte() is none { Fate.hole(at) } else { Fate.byte(at) }
}

test "a map has every address once, as the model sees it" (seed: u64) {
  model = random_model(seed)
  board = board_file.parse(model.description())
  unfold = each(0, 3, 100)
  for part, size in model.sizes() {
    accesses = model.accesses(part)
    var address = 0
    for row in rows_of(board, View.new(board, part), unfold) {
      expect row.range.start == position_of(part, address) and row.range.size > 0
      for i in 0..Int(row.range.size) {
        access = accesses[address]
        match row.content {
          :mirror(drop) =>
            expect drop > 0 and unfold < size and accesses[address - Int(drop)].stop == access.stop
          :path(path) => {
            expect is_fate_of(path.fate.shifted(i), access) and path.bridges == access.bridges
            if path.alias_of is some(start) {
              lower = Int(start - position_of(part, 0)) + i
              expect lower < address and access.byte() is not none
              expect accesses[lower].stop == access.stop
            } else {
              expect access.byte() is none
                or accesses[..address].all(other => other.stop != access.stop)
            }
          }
        }

        address += 1
      }
    }

    expect address == size
  }
}

test "neighboring windows that carry each other on make one row" {
  board = board_file.parse("core a 8\n0+4 -> ram:0\n4+4 -> ram:4\ndevice ram 8")
  expect rows_of(board, View.new(board, 0), 0).size == 1
}
