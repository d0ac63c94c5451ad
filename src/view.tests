import ./board { position_of }
import ./board_file
import ./model { census_of }
import ./random_boards { random_model }

test "a translation gives exactly the lowest addresses that reach the same byte" (seed: u64) {
  model = random_model(seed)
  sizes = model.sizes()
  board = board_file.parse(model.description())
  bytes = census_of(model).bytes
  most = each(2, 100)
  for viewer in 0..sizes.size {
    view = View.new(board, viewer)
    for owner in 0..sizes.size {
      for address, byte in bytes[owner] {
        var expected = List<i128>()
        for alias, reached in bytes[viewer] {
          if byte is not none and reached == byte { expected.push(position_of(viewer, alias)) }
        }

        expected.truncate(most)
        expect view.translate(board, position_of(owner, address), most) == expected
      }
    }
  }
}

// Each bridge shows the next one twice, so the core has 2^60 ways to reach each byte.
test "aliases that double at every bridge aren't listed one by one" {
  var text = "core cpu\n0+16E -> b0:0\ndevice b60 16\n"
  for level in 0..60 {
    half = i128(1) << (63 - level)
    text.add("bridge b{level}\n0+{half} -> b{level + 1}:0\n{half}+{half} -> b{level + 1}:0\n")
  }

  board = board_file.parse(text)
  view = View.new(board, 0)
  expect view.translate(board, board.parse_pointer("b7:0x1234_5675"), 3) == [5, 21, 37]
  expect view.mirrors.size <= 60
}
