// Works out which ranges of the devices a part sees in one piece, and at which of its addresses.
//
// A few windows can repeat a range 2^60 times, so those can't all be listed. But what lies inside a
// mirror is also seen lower down, and only the runs at a mirror's two ends can be part of anything
// new. So the rest of each mirror is skipped.
import ./aliases { Fold }
import ./board { Board }
import ./notation { Range }
import ./route { follow }
import ./view { View }

// A part sees each of the bytes in `start..end` at that byte's position plus `shift`.
pub data Stretch { start: i128, end: i128, shift: i128 }

// The stretches are in the order of their starts, and may overlap. Wherever the part sees a
// device's range whole, some stretch has that range, at the same address or a lower one.
pub type Sight { pub readonly stretches: List<Stretch> }

pub fn Sight.new(board: Board, part: Int) -> Sight {
  var stretches = pieces_of(board, View.new(board, part)).filter_map(piece => piece.stretch())
  stretches.sort_by(stretch => stretch.start)
  Sight { stretches: without_repeats(stretches) }
}

// Leaves out each stretch that's only a higher alias of some of the one before it.
fn without_repeats(stretches: [Stretch]) -> List<Stretch> {
  var kept = List<Stretch>()
  for stretch in stretches {
    if kept.last() is some(last) and stretch.end <= last.end and last.shift <= stretch.shift {
      continue
    }

    kept.push(stretch)
  }

  kept
}

// Each position reaches the byte that's `shift` below it, or reaches no byte, or ends as the
// position that's `drop` below it does.
type Content = bytes(shift: i128) | no_bytes | mirror(drop: i128)

// Some of a part's positions. No run of consecutive bytes leads from one piece into the next.
data Piece { start: i128, end: i128, content: Content }

fn Piece.stretch(self) -> Stretch? {
  :bytes(shift) = @content else return none
  Stretch { start: @start - shift, end: @end - shift, shift }
}

// Returns pieces that cover the view's positions in order.
fn pieces_of(board: Board, view: View) -> List<Piece> {
  var pieces = List<Piece>(), at = view.space.start
  for mirror in view.mirrors {
    add_routes(edit pieces, board, at, mirror.start)
    add_mirror(edit pieces, mirror)
    at = mirror.end
  }

  add_routes(edit pieces, board, at, view.space.end())
  pieces
}

// As in a map, the number of routes between two mirrors doesn't depend on their sizes.
fn add_routes(edit pieces: List<Piece>, board: Board, start: i128, end: i128) {
  var at = start
  while at < end {
    route = follow(board, Range { start: at, size: end - at })
    content: Content = if route.fate is :byte(first) { :bytes(at - first) } else { :no_bytes }
    add(edit pieces, Piece { start: at, end: at + route.size, content })
    at += route.size
  }
}

// A mirror that repeats itself is added as copies of all that it has repeated so far. Each is twice
// as long as the last, so there are at most 64.
fn add_mirror(edit pieces: List<Piece>, mirror: Fold) {
  var rest = mirror
  while rest.drop < rest.end - rest.start {
    add_copy(edit pieces, Fold { ..rest, end: rest.start + rest.drop })
    rest = Fold { ..rest, start: rest.start + rest.drop, drop: 2 * rest.drop }
  }

  add_copy(edit pieces, rest)
}

// Adds a fold of positions that the pieces already have.
fn add_copy(edit pieces: List<Piece>, fold: Fold) {
  head = piece_around(pieces, fold, fold.start)
  add(edit pieces, head)
  if head.end == fold.end { return }

  tail = piece_around(pieces, Fold { ..fold, start: head.end }, fold.end - 1)
  if head.end < tail.start {
    add(edit pieces, Piece { start: head.end, end: tail.start, content: :mirror(fold.drop) })
  }

  add(edit pieces, tail)
}

// Returns all that the fold has of the run of bytes at `position`, or else a piece with no bytes.
fn piece_around(pieces: [Piece], fold: Fold, position: i128) -> Piece {
  var start = fold.start, end = fold.end, drop = fold.drop
  loop {
    source = pieces[pieces.partition_point(piece => piece.end <= position - drop)]
    start = max(start, source.start + drop)
    end = min(end, source.end + drop)
    match source.content {
      :bytes(shift) => return Piece { start, end, content: :bytes(shift + drop) }
      :no_bytes => return Piece { start, end, content: :no_bytes }
      :mirror(further) => drop += further
    }
  }
}

// Makes the last piece longer if the new one just carries it on.
fn add(edit pieces: List<Piece>, piece: Piece) {
  if edit pieces.last() is some(last) and last.content == piece.content {
    last.end = piece.end
  } else {
    pieces.push(piece)
  }
}
