// Works out which ranges of the devices a part sees in one piece, and at which of its addresses.
part proofs/sight

import ./board { Board, byte_is_its_own_destination, spacing }
import ./chart { Chart, Content, Piece, Subject, cover, run_is_listed }
import ./notation { Range, address_count }
import ./route { follow }
import ./sighting { sees_first, sees_whole }
import ./view { View }

// A part sees each of the bytes in `start..end` at that byte's position plus `shift`.
pub data Stretch { start: i128, end: i128, shift: i128 }

spec fn Stretch.is_true(self, board: Board, part: Int) -> Bool {
  opaque
  @start < @end
    and board.has_positions(part, @start + @shift, @end - @start)
    and reach_bytes(board, @start + @shift, @end + @shift, @shift)
}

// Whether each position in `start..end` reaches the byte that's `shift` below it.
spec fn reach_bytes(board: Board, start: Int, end: Int, shift: Int) -> Bool {
  every position in start..end {
    board.wiring.destination(position) == position - shift and board.is_byte(position - shift)
  }
}

pub spec fn Stretch.holds(self, range: Range) -> Bool {
  @start <= range.start and range.start + range.size <= @end
}

// Whether one of the stretches has all the bytes of `other`, at the same addresses or lower ones.
spec fn has_all_of(stretches: [Stretch], other: Stretch) -> Bool {
  any one in stretches {
    one.start <= other.start and other.end <= one.end and one.shift <= other.shift
  }
}

pub spec fn are_in_order(stretches: [Stretch]) -> Bool {
  every j in 0..stretches.size {
    every i in 0..j { stretches[i].start <= stretches[j].start }
  }
}

// The stretches are in the order of their starts, and may overlap. Wherever the part sees a
// device's range whole, some stretch has that range, at the same address or a lower one.
pub type Sight { pub readonly stretches: List<Stretch> }

pub spec fn Sight.is_of(self, board: Board, part: Int) -> Bool {
  opaque
  are_in_order(@stretches)
    and (every stretch in @stretches { stretch.is_true(board, part) })
    and every seen: Stretch {
      if seen.is_true(board, part) { has_all_of(@stretches, seen) }
    }
}

pub fn Sight.new(board: Board, part: Int) -> Sight {
  claim result.is_of(board, part)

  view = View.new(board, part)
  pieces = pieces_of(board, view)
  var stretches = pieces.filter_map(piece => stretch_of(piece))
  prove every stretch in stretches { stretch.is_true(board, part) }
  prove every seen: Stretch {
    if seen.is_true(board, part) { has_all_of(stretches, seen) }
  } by {
    run_is_listed(devices_of(board), pieces, view.space, seen.start, seen.end, seen.shift)
  }

  stretches.sort_by(stretch => stretch.start)
  Sight { stretches: without_repeats(stretches) }
}

// Leaves out each stretch that's only a higher alias of some of the one before it.
fn without_repeats(stretches: [Stretch]) -> List<Stretch> {
  proved require are_in_order(stretches)
  claim are_in_order(result) and every stretch in result { stretches.has(stretch) }
  claim every stretch in stretches { has_all_of(result, stretch) }

  var kept = List<Stretch>()
  for stretch in stretches {
    if kept.last() is some(last) and stretch.end <= last.end and last.shift <= stretch.shift {
      continue
    }

    kept.push(stretch)
  }

  kept
}

fn stretch_of(piece: Piece) -> Stretch? {
  :bytes(shift) = piece.content else return none
  Stretch { start: piece.start - shift, end: piece.end - shift, shift }
}

// Returns pieces that cover the view's positions in order.
fn pieces_of(board: Board, view: View) -> List<Piece> {
  proved require view.is_of(board)
  claim cover(devices_of(board), result, view.space.start, view.space.start + view.space.size)

  var chart = Chart.new(proof_only(devices_of(board)), view.space.start)
  for mirror in view.mirrors {
    add_routes(edit chart, board, mirror.start)
    chart.add_mirror(mirror)
  }

  add_routes(edit chart, board, view.space.end())
  chart.pieces
}

// As in a map, the number of routes between two mirrors doesn't depend on their sizes.
fn add_routes(edit chart: Chart, board: Board, end: i128) {
  proved require identical(chart.subject, devices_of(board)),
    chart.end <= end,
    chart.end % spacing + (end - chart.end) <= address_count
  claim chart.is_of(devices_of(board), (old chart).base) and chart.end == end

  while chart.end < end {
    start = chart.end
    route = follow(board, Range { start, size: end - start })
    content: Content = if route.fate is :byte(first) { :bytes(start - first) } else { :no_bytes }
    chart.add(Piece { start, end: start + route.size, content })
  }
}
