import ./board { address_of, position_of }
import ./board_file
import ./helpers { board_of, fate_of }
import ./model { Access, accesses_of }
import ./random_boards { random_model }

fn loop_bridges(accesses: [Access]) -> List<Int>? {
  looping = accesses.filter(access => access.stop is none)
  if looping.is_empty() { return none }
  Set.of(looping.flat_map(access => access.bridges)).keys()
}

test "a map has every address once, as the model sees it" (seed: u64) {
  model = random_model(seed)
  board = board_file.parse(model.description())
  unfold = each(0, 3, 100)
  for part, size in model.sizes() {
    accesses = accesses_of(model, part)
    var address = 0
    for row in rows_of(board, View.new(board, part), unfold) {
      expect row.range.start == position_of(part, address) and row.range.size > 0
      if row.content is :mirror(mirror) {
        expect mirror.loop_bridges == loop_bridges(accesses[address..][..Int(row.range.size)])
      }

      for i in 0..Int(row.range.size) {
        access = accesses[address]
        match row.content {
          :mirror(Mirror { drop, .. }) =>
            expect drop > 0 and unfold < size and accesses[address - Int(drop)].stop == access.stop
          :path(path) => {
            expect path.fate.shifted(i) == fate_of(access) and path.bridges == access.bridges
            if path.alias_of is some(start) {
              lower = Int(start - position_of(part, 0)) + i
              expect lower < address and access.byte() is not none
              expect accesses[lower].stop == access.stop
            } else {
              expect access.byte() is none
                or accesses[..address].all(other => other.stop != access.stop)
            }
          }
        }

        address += 1
      }
    }

    expect address == size
  }
}

// Returns the first access of each route that these neighbors take.
fn routes_of(accesses: [Access]) -> List<Access> {
  var firsts = List<Access>()
  for i, access in accesses {
    if i == 0 or not access.is_beside(accesses[i - 1]) { firsts.push(access) }
  }

  firsts
}

test "a mirror, or its loops, are spelled out if they take few enough routes" (seed: u64) {
  model = random_model(seed)
  board = board_file.parse(model.description())
  unfold = each(1, 3, 16)
  for part in 0..model.parts.size {
    accesses = accesses_of(model, part)
    view = View.new(board, part)
    for row in rows_of(board, view, unfold).filter(each_one => each_one.content is :mirror(_)) {
      mirror = view.mirrors.first_where(fold => row.range.start < fold.end)
        else panic("a mirror row is in a mirror")
      routes = routes_of(accesses[Int(address_of(mirror.start))..Int(address_of(mirror.end))])
      expect routes.count(route => route.stop is none or not row.has_loops()) > unfold
    }
  }
}

test "neighboring windows that carry each other on make one row" {
  board = board_file.parse("core a 8\n0+4 -> ram:0\n4+4 -> ram:4\ndevice ram 8")
  expect rows_of(board, View.new(board, 0), 0).size == 1
}

// Each level shows the next twice, once directly and once through a bridge of its own. So the loop
// has 2^58 addresses, and no two pass through the same bridges.
test "a loop with too many routes to list has all of its bridges named" {
  var text = "bridge b58\n0+16 -> ram:0\n16+1 -> b58:16\n17+1 -> quiet:0\n"
  for level in reverse 0..58 {
    half = i128(1) << (63 - level)
    text.add("bridge b{level}\n0+{half} -> b{level + 1}:0\n{half}+{half} -> side{level}:0\n")
    text.add("bridge side{level}\n0+{half} -> b{level + 1}:0\n")
  }

  board = board_file.parse(text + "bridge quiet\n0+1 -> ram:0\ndevice ram 16")
  rows = rows_of(board, View.new(board, board.find("b0")), 16)
  expect rows.size < 400 and rows.last()?.range.size == 1 << 63
  some(Row { content: :mirror(mirror), .. }) = rows.last() else panic("the top half is a mirror")
  expect mirror.loop_bridges?.sorted() == List.filled_by(board.find("quiet"), part => part)
}

// Every address loops, and neighbors stay together for 4K at a time. So the mirror at 89K..112K
// takes six routes.
test "a mirror of a few long loops is spelled out" {
  board = board_file.parse(
    "bridge bus 300K\n0+112K -> bus:99K\n112K+116K -> bus:184K\n228K+72K -> bus:37K"
  )
  rows = rows_of(board, View.new(board, 0), 6)
  expect rows[0].content is :path(Path { fate: :loops, .. }) and rows[0].range.size == 112 * 1024
}

// Returns the `also at` of each row of the first part's map that has one.
fn lower_aliases(description: Str) -> List<i128> {
  board = board_of(description)
  rows_of(board, View.new(board, 0), 100)
    .filter_map(row => if row.content is :path(path) { path.alias_of } else { none })
}

test "a window's repeats all name the same lower address, however many there are" {
  count = each(2, 16, 17, 18, 100)
  window = "100+{4 * count - each(0, 3)} -> ram:0 wrap 4; device ram 4"
  expect lower_aliases("core a; {window}") == List.filled(count - 1, i128(100))
  expect lower_aliases("core a; 8+4 -> ram:0; {window}") == List.filled(count, i128(8))
}

test "a few of a huge window's repeats name the first that's seen whole" {
  board = "core a; 0+18 -> bus:0x1002; bridge bus; 0+16E -> ram:0 wrap 4; device ram 4"
  expect lower_aliases(board) == [0, 2, 2, 2]
}

test "a repeat doesn't name a lower address that has only some of its bytes" {
  board = "core a; 8+2 -> ram:0; 100+80 -> ram:0 wrap 4; device ram 4"
  expect lower_aliases(board) == [8] + List.filled(19, i128(100))
}

// How each of many windows comes to repeat a bus: by being one of its aliases, by wrapping, or by
// leading to a bridge of its own that wraps, or that steps each address down until it's low enough.
type Repetition = alias | wrap | wrapping_bridge | stepping_bridge

// The windows take turns between two buses, whose every other address loops. The core sees them all
// twice, so its last row has all of their bridges. The work would be far more than a test is
// allowed, if it took a step for each loop of each window, or for each pair of windows.
test "loops are mapped without a step for each route, however they're repeated" {
  count = 4000
  (repetition, size) = (each(Repetition.all), each(2, 8000))
  var text = "device ram 1\nbridge top\n", others = ""
  for i in 0..count {
    bus = "bus{i % 2}:0"
    text.add(match repetition {
      :alias => "{i}G+{size} -> {bus}\n"
      :wrap => "{i}G+1G -> {bus} wrap {size}\n"
      :wrapping_bridge | :stepping_bridge => "{i}G+1G -> own{i}:0\n"
    })

    others.add(match repetition {
      :alias | :wrap => ""
      :wrapping_bridge => "bridge own{i}\n0+1G -> {bus} wrap {size}\n"
      :stepping_bridge => "bridge own{i}\n0+{size} -> {bus}\n{size}+1G -> own{i}:0\n"
    })

    if i < 2 {
      others.add("bridge bus{i}\n")
      for at in 1..size by 2 { others.add("{at}+1 -> bus{i}:{at}\n") }
    }
  }

  board = board_file.parse("core cpu 2P\n0+1P -> top:0\n1P+1P -> top:0\n{text}{others}")
  rows = rows_of(board, View.new(board, 0), 16)
  looping = rows.filter(row => row.has_loops())
  expect looping.size > count
  for row in looping {
    bridges = match row.content {
      :path(path) => path.bridges
      :mirror(mirror) => mirror.loop_bridges else []
    }

    i = row.range.start >> 30
    own = if repetition is :alias | :wrap { "" } else { "own{i} " }
    expect bridges
      == if i < count {
        "top {own}bus{i % 2}".words().map(name => board.find(name))
      } else {
        copy board.every_part()[2..]
      }
  }
}

// Each window is larger than the last, and so mirrors it. Their loops are those of one bus, or of
// more and more of its repeats.
test "a loop is found without a step for each mirror in a long chain" {
  count = 20_000
  target = each("bus", "repeats")
  var text = "core cpu {count}G\n"
  for i in 0..count { text.add("{i}G+1G -> {target}:0 wrap {100 + 4 * i}\n") }
  board = board_file.parse(text + "bridge repeats\n0+1G -> bus:0 wrap 4\nbridge bus\n1+2 -> bus:1")
  rows = rows_of(board, View.new(board, 0), 16)
  expect rows.count(row => row.has_loops() and row.range.end() % (1 << 30) == 0) == count
}
