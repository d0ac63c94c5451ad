import graph
import random

const test_line = 60

// These windows may overlap, which the sweep has to handle anyway.
fn random_windows(edit rng: random.Rng) -> List<Window> {
  List.filled_by(rng.below(6), _ => {
    size = 1 + rng.below(test_line / 2)
    start = rng.below(test_line - size + 1)
    Window { start, end: start + size, shift: rng.below(test_line - size + 1) - start }
  })
}

// The wiring is only for proofs, and a test never reads it.
fn aliases_of(windows: [Window], goals: [Range]) -> Aliases {
  Aliases.new(proof_only(Wiring.new([])), windows, goals)
}

// Labels each position, so that those with the same fate have the same label.
fn labels(windows: [Window]) -> List<Size> {
  var joined = graph.UnionFind.new()
  for window in windows {
    for at in Int(window.start)..Int(window.end) { _ = joined.union(at, Int(at + window.shift)) }
  }

  joined.labels(test_line)
}

test "the lowest position and the lowest goal match a union of single positions" (seed: u64) {
  var rng = random.new(seed)
  windows = random_windows(edit rng)
  label = labels(windows)
  without_goals = aliases_of(windows, [])
  with_goals = aliases_of(windows, [Range { start: 30, size: 10 }])
  for start in 0..test_line {
    rest = Range { start, size: test_line - start }
    lowest = without_goals.lowest(rest)
    expect 1 <= lowest.size <= rest.size
    for i in 0..Int(lowest.size) { expect label.find(label[start + i]) == Int(lowest.start) + i }

    (goal, size) = with_goals.lowest_goals(rest)
    expect 1 <= size <= rest.size
    for i in 0..Int(size) {
      expect label[30..40].find(label[start + i]) == goal.map(first => Int(first) + i - 30)
    }
  }
}

// Swapping two ranges turns a circle, which joins the positions that differ by the sizes' divisor.
test "a huge rotation takes a few folds" (a: u64, b: u64, offset: u64) {
  (left, right) = each((max(a, 1), max(b, 1)), (u64(4660046610375530309), u64(7540113804746346429)))
  size = i128(left) + right
  windows = [
    Window { start: 0, end: left, shift: right },
    Window { start: left, end: size, shift: -i128(left) },
  ]
  aliases = aliases_of(windows, [])
  start = offset % size
  expect aliases.lowest(Range { start, size: 1 }).start == start % left.gcd(right)
  expect aliases.folds.size <= 100
}
