// A part's whole address space, as rows.
part proofs/address_map

import ./aliases { Fold, carry_keeps_destinations, has_many_repeats }
import ./board { Board }
import ./loop_bridges { LoopBridges }
import ./loop_index { LoopIndex, all_stop }
import ./loop_search { are_loop_bridges }
import ./notation { Range }
import ./phrases { addresses }
import ./route { Fate, Route, follow, passes_bridges, windows_give_bridges, windows_of }
import ./view { View, is_lowest, unfolded_is_lowest }

// `alias_of` is a lower position in the same view that reaches the same byte, if there is one.
pub data Path { fate: Fate, bridges: List<Int>, alias_of: i128? }

// Each address ends as the one `drop` below it does. If some of them loop, `loop_bridges` has every
// bridge that those pass through, which needn't be the lower ones' bridges.
pub data Mirror { drop: i128, loop_bridges: List<Int>? }

// A row's addresses take one path side by side, or mirror lower ones.
pub type Content = path(Path) | mirror(Mirror)

pub data Row { range: Range, content: Content }

pub fn Row.has_loops(self) -> Bool {
  match @content {
    :path(path) => path.fate == :loops
    :mirror(mirror) => mirror.loop_bridges is not none
  }
}

// Whether the rows have each position in `space` once, in order, and tell the truth about it.
pub spec fn is_map(board: Board, space: Range, rows: [Row]) -> Bool {
  cover(board, space, rows, space.start, space.start + space.size)
}

spec fn cover(board: Board, space: Range, rows: [Row], start: Int, end: Int) -> Bool {
  end == end_of(rows, start) and every i, row in rows {
    row.range.start == end_of(rows[..i], start) and row.range.size > 0 and row.is_true(board, space)
  }
}

spec fn end_of(rows: [Row], start: Int) -> Int {
  if rows.size == 0 {
    start
  } else {
    rows[rows.size - 1].range.start + rows[rows.size - 1].range.size
  }
}

spec fn Row.is_true(self, board: Board, space: Range) -> Bool {
  opaque
  (start, end) = (@range.start, @range.start + @range.size)
  match @content {
    :path(path) => every i in 0..@range.size { path.is_true(board, space, start, i) }
    :mirror(mirror) => 0 < mirror.drop <= start - space.start
      and (every position in start..end {
        board.wiring.destination(position) == board.wiring.destination(position - mirror.drop)
      })
      and if mirror.loop_bridges is some(bridges) {
        not all_stop(board.wiring, start, end) and are_loop_bridges(board, @range, bridges)
      } else {
        all_stop(board.wiring, start, end)
      }
  }
}

// Whether the path is that of `start + i`. A byte is an alias just if a lower position reaches it.
spec fn Path.is_true(self, board: Board, space: Range, start: Int, i: Int) -> Bool {
  opaque
  @fate.is_true(board, start, i)
    and passes_bridges(board, start + i, @bridges)
    and if @alias_of is some(lower) {
      space.start <= lower < start and board.is_same_byte(start + i, lower + i)
    } else if @fate is :byte(first) {
      is_lowest(board.wiring, space, first + i, start + i)
    } else {
      true
    }
}

// Returns rows that cover the view's addresses in order. A few windows can repeat a range 2^60
// times, so a mirror that takes more than `unfold` routes is left as one row, or cut only at its
// loops if those take few enough.
pub fn rows_of(board: Board, view: View, unfold: Size) -> List<Row> {
  proved require view.is_of(board)

  // A map accounts for every address exactly once, and tells the truth about it.
  claim is_map(board, view.space, result)

  loops = LoopIndex.new(board, view)
  var loop_bridges = LoopBridges.new(board, loops)
  var rows = List<Row>(), at = view.space.start, fate_count: i128 = 0
  for i, mirror in view.mirrors {
    invariant at == if i == 0 { view.space.start } else { view.mirrors[i - 1].end }

    add_paths(edit rows, board, view, at, mirror.start)
    fate_count += mirror.start - at
    at = mirror.end

    // Addresses that go side by side have different fates, so a long mirror of few isn't tried.
    is_short = mirror.end - mirror.start <= fate_count * unfold
    pieces = if cut_at_loops(board, view, loops, mirror, unfold) is some(cut) {
      if is_short { unfolded(board, view, mirror, unfold) else cut } else { cut }
    } else {
      [mirror_row(mirror, loop_bridges.of_range(board, mirror.range()))]
    }

    for done, row in pieces {
      invariant cover(
        board,
        view.space,
        rows,
        view.space.start,
        end_of(pieces[..done], mirror.start),
      )

      add(edit rows, row, proof_only(board), proof_only(view.space))
    }
  }

  add_paths(edit rows, board, view, at, view.space.end())
  rows
}

// Outside the mirrors, no two addresses share a fate. So each window's edge splits them at most
// once, and the number of routes here doesn't depend on the range's size.
fn add_paths(edit rows: List<Row>, board: Board, view: View, start: i128, end: i128) {
  proved require view.is_of(board), view.is_unmirrored(start, end)
  proved require cover(board, view.space, rows, view.space.start, start)
  claim cover(board, view.space, rows, view.space.start, end)

  var at = start
  while at < end {
    row = first_row(board, view, at, end, none)
    at = row.range.end()
    add(edit rows, row, proof_only(board), proof_only(view.space))
  }
}

fn unfolded(board: Board, view: View, mirror: Fold, most: Size) -> List<Row>? {
  proved require view.is_of(board), view.mirrors.has(mirror)
  claim if result is some(rows) { cover(board, view.space, rows, mirror.start, mirror.end) }

  var rows = List<Row>(), at = mirror.start
  while at < mirror.end {
    if rows.size == most { return none }
    row = first_row(board, view, at, mirror.end, mirror)
    at = row.range.end()
    rows.push(row)
  }

  rows
}

// Spells out only a mirror's loops, unless those take more than `most` routes.
fn cut_at_loops(
  board: Board,
  view: View,
  loops: LoopIndex,
  mirror: Fold,
  most: Size,
) -> List<Row>? {
  proved require view.is_of(board), view.mirrors.has(mirror)
  proved require identical(loops.board, board), loops.covers(mirror.start, mirror.end)
  claim if result is some(rows) {
    cover(board, view.space, rows, mirror.start, mirror.end)
  } else {
    not all_stop(board.wiring, mirror.start, mirror.end)
  }

  if not loops.may_be_few(mirror.range(), most) { return none }
  var rows = List<Row>(), at = mirror.start, routes = 0
  loop {
    invariant mirror.start <= at <= mirror.end and cover(board, view.space, rows, mirror.start, at)

    start = loops.next(at, mirror.end)
    if at < start {
      rows.push(mirror_row(Fold { ..mirror, start: at, end: start }, none))
    }

    if start == mirror.end { return rows }
    if routes == most { return none }
    row = first_row(board, view, start, mirror.end, mirror)
    at = row.range.end()
    rows.push(row)
    routes += 1
  }
}

fn mirror_row(fold: Fold, take loop_bridges: List<Int>?) -> Row {
  Row { range: fold.range(), content: :mirror(Mirror { drop: fold.drop, loop_bridges }) }
}

// The positions are all in `mirror`, or with none, aren't in any.
fn first_row(board: Board, view: View, start: i128, end: i128, mirror: Fold?) -> Row {
  proved require view.is_of(board), is_inside(view, start, end, mirror)
  claim result.range.start == start and 0 < result.range.size <= end - start
  claim result.is_true(board, view.space)

  route = follow(board, Range { start, size: end - start })
  alias_of = if route.fate is :byte(_) and mirror is some(fold) {
    lower_alias(view, fold, start, route, proof_only(board))
  } else {
    none
  }

  path = Path { fate: route.fate, bridges: route.bridges(board), alias_of }
  prove every i in 0..route.size { path.is_true(board, view.space, start, i) } by {
    // Each position passes just the route's windows, and so just their bridges.
    windows_give_bridges(board, start + i, windows_of(route.hops), path.bridges)
    route_gives_path(board, view, start, end, mirror, path, i)
  }

  Row { range: Range { start, size: route.size }, content: :path(path) }
}

// Returns a lower position from which the view reaches the bytes of the route that's at `start`. A
// window's many repeats each mirror the one before, but should all name the same low address, as
// they would with a window each.
fn lower_alias(
  view: View,
  mirror: Fold,
  start: i128,
  route: Route,
  board: ProofOnly<Board>,
) -> i128 {
  proved require view.is_of(board), is_inside(view, start, start + route.size, mirror)
  proved require all_stop(board.wiring, start, start + route.size)
  claim is_alias(board, view.space, start, result, route.size)

  repeats_itself = mirror.end - mirror.start > mirror.drop
  if not (repeats_itself and route.hops.any(hop => has_many_repeats(hop.window))) {
    return start - mirror.drop
  }

  lowest =
    view.lowest(Range { start, size: route.size }) else panic("a view sees its own addresses")
  proof carry_keeps_destinations(board.wiring, mirror, start, route.size)
  if lowest.size == route.size { lowest.start } else { mirror.carry(start) }
}

// Makes the last row longer if the new one just carries it on.
fn add(edit rows: List<Row>, take row: Row, board: ProofOnly<Board>, space: ProofOnly<Range>) {
  proved require cover(board, space, rows, space.start, row.range.start),
    row.range.size > 0,
    row.is_true(board, space)
  claim cover(board, space, rows, space.start, (old row).range.start + (old row).range.size)

  if edit rows.last() is some(last) and carries_on(last, row) {
    last.range.size += row.range.size
  } else {
    rows.push(row)
  }
}

fn carries_on(lower: Row, upper: Row) -> Bool {
  claim if result { is_carried_on(lower, upper) }

  (:path(below), :path(above)) = (lower.content, upper.content) else return false
  above.fate == below.fate.shifted(lower.range.size)
    and above.bridges == below.bridges
    and above.alias_of == below.alias_of.map(start => start + lower.range.size)
}
