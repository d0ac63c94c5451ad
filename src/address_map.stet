// A part's whole address space, as rows.
import ./aliases { Fold }
import ./board { Board }
import ./loops { Loops }
import ./notation { Range }
import ./route { Fate, follow }
import ./view { View }

// `alias_of` is a lower position in the same view that reaches the same byte, if there is one.
pub data Path { fate: Fate, bridges: List<Int>, alias_of: i128? }

// Each address ends as the one `drop` below it does. If some of them loop, `loop_bridges` has every
// bridge that those pass through, which needn't be the lower ones' bridges.
pub data Mirror { drop: i128, loop_bridges: List<Int>? }

// A row's addresses take one path side by side, or mirror lower ones.
pub type Content = path(Path) | mirror(Mirror)

pub data Row { range: Range, content: Content }

pub fn Row.has_loops(self) -> Bool {
  match @content {
    :path(path) => path.fate == :loops
    :mirror(mirror) => mirror.loop_bridges is not none
  }
}

// Returns rows that cover the view's addresses in order. A few windows can repeat a range 2^60
// times, so a mirror that takes more than `unfold` routes is left as one row, or cut
// only at its loops if those take few enough.
pub fn rows_of(board: Board, view: View, unfold: Size) -> List<Row> {
  proved require view.is_of(board)

  loops = Loops.new(board, view)
  var rows = List<Row>(), at = view.space.start, fate_count: i128 = 0
  for mirror in view.mirrors {
    add_paths(edit rows, board, at, mirror.start)
    fate_count += mirror.start - at
    at = mirror.end

    var pieces = cut_at_loops(board, loops, mirror, unfold) else {
      rows.push(mirror_row(mirror, loops.bridges(board, mirror.range())))
      continue
    }

    // No two addresses on a route share a fate, so a long mirror of few fates isn't worth trying.
    if mirror.end - mirror.start <= fate_count * unfold {
      pieces = unfolded(board, mirror, unfold) else pieces
    }

    for row in take pieces { add(edit rows, row) }
  }

  add_paths(edit rows, board, at, view.space.end())
  rows
}

// Outside the mirrors, no two addresses share a fate. So each window's edge splits them at most
// once, and the number of routes here doesn't depend on the range's size.
fn add_paths(edit rows: List<Row>, board: Board, start: i128, end: i128) {
  var at = start
  while at < end {
    row = first_row(board, at, end, none)
    at = row.range.end()
    add(edit rows, row)
  }
}

fn unfolded(board: Board, mirror: Fold, most: Size) -> List<Row>? {
  var rows = List<Row>(), at = mirror.start
  while at < mirror.end {
    if rows.size == most { return none }
    row = first_row(board, at, mirror.end, at - mirror.drop)
    at = row.range.end()
    rows.push(row)
  }

  rows
}

// Spells out only a mirror's loops, unless those take more than `most` routes.
fn cut_at_loops(board: Board, loops: Loops, mirror: Fold, most: Size) -> List<Row>? {
  proved require loops.covers(mirror.start, mirror.end)

  if not loops.may_be_few(mirror.range(), most) { return none }
  var rows = List<Row>(), at = mirror.start, routes = 0
  loop {
    start = loops.next(at, mirror.end)
    if at < start {
      rows.push(mirror_row(Fold { ..mirror, start: at, end: start }, none))
    }

    if start == mirror.end { return rows }
    if routes == most { return none }
    row = first_row(board, start, mirror.end, start - mirror.drop)
    at = row.range.end()
    rows.push(row)
    routes += 1
  }
}

fn mirror_row(fold: Fold, take loop_bridges: List<Int>?) -> Row {
  Row { range: fold.range(), content: :mirror(Mirror { drop: fold.drop, loop_bridges }) }
}

// `lower` is a position that shares the fate of `start`.
fn first_row(board: Board, start: i128, end: i128, lower: i128?) -> Row {
  route = follow(board, Range { start, size: end - start })
  alias_of = if route.fate is :byte(_) { lower } else { none }
  path = Path { fate: route.fate, bridges: route.bridges(board), alias_of }
  Row { range: Range { start, size: route.size }, content: :path(path) }
}

// Makes the last row longer if the new one just carries it on.
fn add(edit rows: List<Row>, take row: Row) {
  if edit rows.last() is some(last) and carries_on(last, row) {
    last.range.size += row.range.size
  } else {
    rows.push(row)
  }
}

fn carries_on(lower: Row, upper: Row) -> Bool {
  (:path(below), :path(above)) = (lower.content, upper.content) else return false
  above.fate == below.fate.shifted(lower.range.size)
    and above.bridges == below.bridges
    and above.alias_of == below.alias_of.map(start => start + lower.range.size)
}
