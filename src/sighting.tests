import random
import ./board { position_of }
import ./board_file
import ./buffer { Flaw }
import ./helpers { board_of }
import ./model { census_of }
import ./random_boards { random_model }

// A byte is a part and an address, and an address that reaches none has none.
type Seen = List<(Int, Int)?>

fn is_buffer(bytes: [(Int, Int)?]) -> Bool {
  bytes.all(byte => byte is not none and bytes.count(other => other == byte) == 1)
}

fn lowest_appearance(bytes: [(Int, Int)?], seen: Seen) -> Int? {
  for start in 0..=seen.size - bytes.size {
    if seen[start..start + bytes.size] == bytes { return start }
  }

  none
}

test "a buffer is found exactly where a search of every address finds it" (seed: u64) {
  model = random_model(seed)
  sizes = model.sizes()
  board = board_file.parse(model.description())
  seen = census_of(model).bytes
  size = each(1, 2, 3, 7)
  for owner in 0..sizes.size {
    for start in 0..=sizes[owner] - size {
      bytes = seen[owner][start..start + size]
      range = Range { start: position_of(owner, start), size }
      buffer = Buffer.new(board, range) catch flaw {
        match flaw {
          :no_byte(at) => expect bytes[Int(at - range.start)] is none
          :same_byte(a, b) =>
            expect a < b and bytes[Int(a - range.start)] == bytes[Int(b - range.start)]
        }

        continue
      }

      expect is_buffer(bytes)
      for viewer, sighting in sightings_of(buffer, board, board.every_part()) {
        expect sighting
          == if lowest_appearance(bytes, seen[viewer]) is some(at) {
            Sighting.whole(position_of(viewer, at))
          } else if bytes.find_where(byte => not seen[viewer].has(byte)) is some(offset) {
            Sighting.misses(range.start + offset)
          } else {
            Sighting.scattered
          }
      }
    }
  }
}

fn find(description: Str, buffer: Str) -> Sighting {
  board = board_of(description)
  sighting_of(Buffer.new(board, board.parse_buffer(buffer)), board, 0)
}

test "a buffer that's cut short at its lowest address is found at a higher one" {
  expect find("core a; 0+6 -> ram:0; 100+8 -> ram:0; device ram 8", "ram:2+6") == :whole(102)
}

test "a buffer may span two devices, but only in its own order" {
  parts = "core b; 0+4 -> x:0; 4+4 -> y:0; device x 4; device y 4"
  expect find("core a; 10+4 -> x:0; 14+4 -> y:0; {parts}", "b:2+4") == :whole(12)
  expect find("core a; 10+4 -> y:0; 14+4 -> x:0; {parts}", "b:2+4") == :scattered
}

test "a huge mirror can hold a buffer that wraps, but isn't one itself" {
  board = "bridge a; 0+1T -> ram:0; 1T+15E -> a:0; device ram 1T"
  expect find(board, "a:{(1 << 60) - 5}+1T") == :whole((1 << 40) - 5)
  expect find(board, "a:0+15E") fails Flaw.same_byte(0, 0x100_0000_0000)
}

// Which of a bridge's pages an alias shows.
type AliasShape = plain | wrapping | front | back | growing | sliding

// `iommu` has a buffer's pages, in order or shuffled. Each of the core's many aliases lacks some,
// and then one of them may get windows beside it for the rest. The work would be far more than a
// test is allowed, if it took a step for each page of each alias.
test "a buffer is found without a step for each route, however its aliases fall short" {
  count = 20_000
  shape = each(AliasShape.all)
  var rng = random.new(u64(Int(shape))), pages = List.filled_by(count + 2, page => page)
  if each(false, true) { rng.shuffle(edit pages) }
  completed = each(none, rng.below(count))
  var text = "core dma\n8E+1 -> iommu:0\n9E+{count + 1} -> iommu:1\n", expected = Sighting.scattered
  for i in 0..count {
    cut = 1 + rng.below(count)
    (first, size) = match shape {
      :plain | :wrapping => (0, count)
      :front => (0, cut)
      :back => (cut, count + 2 - cut)
      :growing => (0, i + 1)
      :sliding => (i / 2, count / 2)
    }

    start = i128(i + 1) << 46
    end = start + if shape == :wrapping { size << 30 } else { size }
    text.add("{start}..{end - 1} -> iommu:{first} wrap {size}\n")
    if i == completed {
      if first > 0 { text.add("{start - first}+{first} -> iommu:0\n") }
      text.add("{end}+{count + 2} -> iommu:{first + size}\n")
      expected = :whole(end - size - first)
    }
  }

  text.add("bridge iommu\n")
  for i, page in pages { text.add("{i}+1 -> ram:{page}\n") }
  expect find(text + "device ram 1M", "iommu:0+{count + 2}") == expected
}
