import ./board { position_of }
import ./board_file
import ./helpers { board_of, fate_of }
import ./model { accesses_of }
import ./random_boards { random_model }

test "every address on a route has the model's fate and bridges" (seed: u64) {
  model = random_model(seed)
  board = board_file.parse(model.description())
  patience = each(0, 1, usual_patience)
  for part, size in model.sizes() {
    accesses = accesses_of(model, part)
    for address in 0..size {
      rest = Range { start: position_of(part, address), size: size - address }
      route = follow(board, rest, patience)
      expect 1 <= route.size <= rest.size
      for i in 0..Int(route.size) {
        expect route.fate.shifted(i) == fate_of(accesses[address + i])
        expect route.bridges(board) == accesses[address + i].bridges
      }
    }
  }
}

// It may have more. Either way, a range never takes more routes than it does in the model.
test "a route has every address that goes side by side with its first" (seed: u64) {
  model = random_model(seed)
  board = board_file.parse(model.description())
  patience = each(0, 1, usual_patience)
  for part, size in model.sizes() {
    accesses = accesses_of(model, part)
    for address in 0..size {
      rest = Range { start: position_of(part, address), size: size - address }
      end = address + Int(follow(board, rest, patience).size)
      expect end == size
        or not accesses[address..=end].all(access => access.is_beside(accesses[address]))
    }
  }
}

fn route_of(description: Str, pointer: Str) -> (Fate, List<Int>) {
  board = board_of(description)
  route = follow(board, Range { start: board.parse_pointer(pointer), size: 1 })
  (route.fate, route.bridges(board))
}

test "an address that goes round 2^63 times and then gets out isn't a loop" {
  board = "bridge a; 0+8E -> b:1; 8E+1 -> ram:5; bridge b; 0+16E -> a:0; device ram 8"
  expect route_of(board, "a:0") == (:byte(position_of(2, 5)), [0, 1])
}

test "a loop that takes 2^64 steps to close has a bridge that it passes only once" {
  board = "bridge a; 0..0xffff_ffff_ffff_fffe -> a:1; 0xffff_ffff_ffff_ffff+1 -> b:0; "
    + "bridge b; 0+1 -> a:0; bridge unused; 0+1 -> a:0"
  expect route_of(board, "a:7") == (:loops, [0, 1])
}

// The sizes are twice two Fibonacci numbers, so the two windows alternate with no short period.
// Each even address gets to address 0 in the end, and no odd one does.
test "two windows that take turns irregularly are followed exactly" {
  (left, right) = (2 * 1100087778366101931, 2 * 1779979416004714189)
  board =
    "bridge a; 0+1 -> ram:0; 1+{left - 1} -> a:{right + 1}; {left}+{right} -> a:0; device ram 1"
  expect route_of(board, "a:123456").0 == :byte(position_of(1, 0))
  expect route_of(board, "a:123457").0 == :loops
}

// Each pass adds 1, until the address comes to the second repeat, which sends it back to 1.
test "a window that wraps into itself makes a loop of 2^63 steps" {
  expect route_of("bridge a; 0+16E -> a:1 wrap 8E", "a:15E") == (:loops, [0])
}

test "an address that creeps through a late repeat 2^60 times gets out" {
  board = "bridge a; 0+16E -> b:0 wrap 2E; bridge b; 0+1E -> a:0xe000_0000_0000_0001; "
    + "1E+1 -> ram:5; device ram 8"
  expect route_of(board, "a:4E") == (:byte(position_of(2, 5)), [0, 1])
}
