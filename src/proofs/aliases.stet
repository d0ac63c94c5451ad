// The ways in which one fact about agreeing ranges follows from others.
part of aliases

// Each `agree` is used through this, one position at a time.
proof fn agree_at(wiring: Wiring, a: Int, b: Int, size: Int, i: Int) {
  require agree(wiring, a, b, size), 0 <= i < size
  claim wiring.destination(original(a + i)) == wiring.destination(original(b + i))
}

pub proof fn destinations_match(wiring: Wiring, a: Int, b: Int, size: Int, i: Int) {
  require agree(wiring, a, b, size), 0 <= i < size, a >= 0, b >= 0
  claim wiring.destination(a + i) == wiring.destination(b + i)

  agree_at(wiring, a, b, size, i)
}

pub proof fn fold_keeps_destination(wiring: Wiring, fold: Fold, position: Int) {
  require fold.is_true(wiring), fold.drop <= fold.start <= position < fold.end
  claim wiring.destination(position) == wiring.destination(position - fold.drop)

  agree_at(wiring, fold.start, fold.start - fold.drop, fold.end - fold.start, position - fold.start)
}

pub proof fn stays_on_line(wiring: Wiring, a: Int, b: Int, size: Int) {
  require agree(wiring, a, b, size)
  claim -line_size <= min(a, b) and max(a, b) + size <= line_size
}

pub proof fn agrees_with_itself(wiring: Wiring, a: Int, size: Int) {
  require -line_size <= a, a + size <= line_size
  claim agree(wiring, a, a, size)
}

pub proof fn window_agrees(wiring: Wiring, window: Window, at: Int, size: Int) {
  require wiring.windows.has(window), window.start <= at, at + size <= window.end, size >= 0
  claim agree(wiring, at, at + window.shift, size) and at + window.shift >= 0

  prove window.is_on_line()
  prove every i in 0..size {
    wiring.destination(original(at + i)) == wiring.destination(original(at + window.shift + i))
  } by {
    window_keeps_destination(wiring, window, at + i)
  }
}

proof fn copy_agrees(wiring: Wiring, a: Int, size: Int) {
  require 0 <= a, a + size <= line_size
  claim agree(wiring, a, a - line_size, size)
}

proof fn turn_round(wiring: Wiring, a: Int, b: Int, size: Int) {
  require agree(wiring, a, b, size)
  claim agree(wiring, b, a, size)
}

proof fn take_part(wiring: Wiring, a: Int, b: Int, size: Int, skipped: Int, kept: Int) {
  require agree(wiring, a, b, size), skipped >= 0, skipped + kept <= size
  claim agree(wiring, a + skipped, b + skipped, kept)

  prove every i in 0..kept {
    wiring.destination(original(a + skipped + i)) == wiring.destination(original(b + skipped + i))
  } by {
    agree_at(wiring, a, b, size, skipped + i)
  }
}

pub proof fn shorten(wiring: Wiring, a: Int, b: Int, size: Int, kept: Int) {
  require agree(wiring, a, b, size), kept <= size
  claim agree(wiring, a, b, kept)

  take_part(wiring, a, b, size, 0, kept)
}

// What leads from a to b, and for its first `kept` positions on to c, leads from a to c.
pub proof fn extend(wiring: Wiring, a: Int, b: Int, size: Int, c: Int, kept: Int) {
  require agree(wiring, a, b, size), agree(wiring, b, c, kept), kept <= size
  claim agree(wiring, a, c, kept)

  prove every i in 0..kept {
    wiring.destination(original(a + i)) == wiring.destination(original(c + i))
  } by {
    agree_at(wiring, a, b, size, i)
    agree_at(wiring, b, c, kept, i)
  }
}

proof fn leads_to_originals(wiring: Wiring, a: Int, b: Int, size: Int) {
  require agree(wiring, a, b, size), b + size <= 0
  claim agree(wiring, a, b + line_size, size) and b >= -line_size

  stays_on_line(wiring, a, b, size)
  copy_agrees(wiring, b + line_size, size)
  turn_round(wiring, b + line_size, b, size)
  extend(wiring, a, b, size, b + line_size, size)
}

proof fn fold_of_originals(wiring: Wiring, fold: Fold) {
  require fold.is_true(wiring), fold.end <= 0
  claim agree(
    wiring,
    fold.start + line_size,
    fold.start - fold.drop + line_size,
    fold.end - fold.start,
  )
  claim fold.start + line_size >= fold.drop

  size = fold.end - fold.start
  lower = fold.start - fold.drop + line_size
  leads_to_originals(wiring, fold.start, fold.start - fold.drop, size)
  turn_round(wiring, fold.start, lower, size)
  leads_to_originals(wiring, lower, fold.start, size)
  turn_round(wiring, lower, fold.start + line_size, size)
}

proof fn fold_splits(wiring: Wiring, fold: Fold, cut: i128) {
  require fold.is_true(wiring), fold.start <= cut <= fold.end
  claim Fold { ..fold, start: cut }.is_true(wiring) and Fold { ..fold, end: cut }.is_true(wiring)

  size = fold.end - fold.start
  take_part(wiring, fold.start, fold.start - fold.drop, size, cut - fold.start, fold.end - cut)
  shorten(wiring, fold.start, fold.start - fold.drop, size, cut - fold.start)
}

proof fn folds_join(wiring: Wiring, below: Fold, above: Fold) {
  require below.is_true(wiring), above.is_true(wiring)
  require below.end == above.start, below.drop == above.drop
  claim Fold { ..above, start: below.start }.is_true(wiring)

  (start, drop, middle) = (below.start, below.drop, below.end - below.start)
  prove every i in 0..above.end - start {
    wiring.destination(original(start + i)) == wiring.destination(original(start - drop + i))
  } by {
    if i < middle {
      agree_at(wiring, start, start - drop, middle, i)
    } else {
      agree_at(wiring, above.start, above.start - drop, above.end - above.start, i - middle)
    }
  }
}

// What `carry` does in one division, done one lap at a time.
spec fn carried(fold: Fold, position: Int) -> Int {
  decreases max(position - fold.start + 1, 0)

  if position < fold.start or fold.drop <= 0 {
    position
  } else {
    carried(fold, position - fold.drop)
  }
}

proof fn laps_are_a_remainder(fold: Fold, position: Int) {
  require fold.drop > 0, position >= fold.start
  decreases position - fold.start
  claim carried(fold, position) == fold.start - fold.drop + (position - fold.start) % fold.drop

  if position - fold.drop >= fold.start { laps_are_a_remainder(fold, position - fold.drop) }
}

proof fn carry_agrees(wiring: Wiring, fold: Fold, position: Int, size: Int) {
  require fold.is_true(wiring), -line_size <= position, position + size <= fold.end
  decreases max(position - fold.start + 1, 0)
  claim agree(wiring, position, carried(fold, position), size)

  stays_on_line(wiring, fold.start, fold.start - fold.drop, fold.end - fold.start)
  if position < fold.start {
    agrees_with_itself(wiring, position, size)
  } else {
    take_part(
      wiring,
      fold.start,
      fold.start - fold.drop,
      fold.end - fold.start,
      position - fold.start,
      size,
    )
    carry_agrees(wiring, fold, position - fold.drop, size)
    extend(wiring, position, position - fold.drop, size, carried(fold, position), size)
  }
}

proof fn both_sides_carry(wiring: Wiring, carrier: Fold, fold: Fold) {
  require carrier.is_true(wiring), fold.is_true(wiring), fold.end <= carrier.end
  claim agree(
    wiring,
    carried(carrier, fold.start),
    carried(carrier, fold.start - fold.drop),
    fold.end - fold.start,
  )

  (upper, lower, size) = (fold.start, fold.start - fold.drop, fold.end - fold.start)
  stays_on_line(wiring, upper, lower, size)
  carry_agrees(wiring, carrier, upper, size)
  carry_agrees(wiring, carrier, lower, size)
  turn_round(wiring, upper, carried(carrier, upper), size)
  extend(wiring, upper, lower, size, carried(carrier, lower), size)
  extend(wiring, carried(carrier, upper), upper, size, carried(carrier, lower), size)
}
