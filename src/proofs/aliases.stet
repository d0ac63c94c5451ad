// The ways in which one fact about agreeing ranges follows from others.
part of aliases

// Each `agree` is used through this, one position at a time.
proof fn agree_at(wiring: Wiring, a: Int, b: Int, size: Int, i: Int) {
  require agree(wiring, a, b, size), 0 <= i < size
  claim wiring.destination(original(a + i)) == wiring.destination(original(b + i))
}

pub proof fn destinations_match(wiring: Wiring, a: Int, b: Int, size: Int, i: Int) {
  require agree(wiring, a, b, size), 0 <= i < size, a >= 0, b >= 0
  claim wiring.destination(a + i) == wiring.destination(b + i)

  agree_at(wiring, a, b, size, i)
}

pub proof fn fold_keeps_destination(wiring: Wiring, fold: Fold, position: Int) {
  require fold.is_true(wiring), fold.drop <= fold.start <= position < fold.end
  claim wiring.destination(position) == wiring.destination(position - fold.drop)

  agree_at(wiring, fold.start, fold.start - fold.drop, fold.end - fold.start, position - fold.start)
}

pub proof fn window_agrees(wiring: Wiring, window: Window, at: Int, size: Int) {
  require wiring.windows.has(window), window.start <= at, at + size <= window.end, size >= 0
  claim agree(wiring, at, at + window.shift, size) and at + window.shift >= 0

  prove every i in 0..size {
    wiring.destination(original(at + i)) == wiring.destination(original(at + window.shift + i))
  } by {
    window_keeps_destination(wiring, window, at + i)
  }
}

proof fn fold_splits(wiring: Wiring, fold: Fold, cut: i128) {
  require fold.is_true(wiring), fold.start <= cut <= fold.end
  claim Fold { ..fold, start: cut }.is_true(wiring) and Fold { ..fold, end: cut }.is_true(wiring)
}

// What `carry` does in one division, done one lap at a time.
spec fn carried(fold: Fold, position: Int) -> Int {
  decreases max(position - fold.start + 1, 0)

  if position < fold.start or fold.drop <= 0 {
    position
  } else {
    carried(fold, position - fold.drop)
  }
}

proof fn laps_are_a_remainder(fold: Fold, position: Int) {
  require fold.drop > 0, position >= fold.start
  decreases position - fold.start
  claim carried(fold, position) == fold.start - fold.drop + (position - fold.start) % fold.drop

  if position - fold.drop >= fold.start { laps_are_a_remainder(fold, position - fold.drop) }
}

proof fn carry_agrees(wiring: Wiring, fold: Fold, position: Int, size: Int) {
  require fold.is_true(wiring), -line_size <= position, position + size <= fold.end
  decreases max(position - fold.start + 1, 0)
  claim agree(wiring, position, carried(fold, position), size)

  if position >= fold.start { carry_agrees(wiring, fold, position - fold.drop, size) }
}

proof fn both_sides_carry(wiring: Wiring, carrier: Fold, fold: Fold) {
  require carrier.is_true(wiring), fold.is_true(wiring), fold.end <= carrier.end
  claim agree(
    wiring,
    carried(carrier, fold.start),
    carried(carrier, fold.start - fold.drop),
    fold.end - fold.start,
  )

  (upper, lower, size) = (fold.start, fold.start - fold.drop, fold.end - fold.start)
  carry_agrees(wiring, carrier, upper, size)
  carry_agrees(wiring, carrier, lower, size)
}
