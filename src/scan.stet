// Moves a range up the devices, and keeps track of whether it's free and where some parties see it.
import ./board { position_of }
import ./notation { Range }
import ./sight { Sight, Stretch }
import ./wiring { line_size }

// A place in one party's stretches. Those before `next` have begun, and `open` has the ones among
// them that may still hold a range, with the lowest address first.
type Cursor { sight: Frozen<Sight>, next: Size, open: Heap<Stretch> }

fn Cursor.new(sight: Frozen<Sight>, start: i128) -> Cursor {
  next = sight.stretches.partition_point(stretch => stretch.start < start)
  Cursor { sight, next, open: Heap() }
}

fn is_lower(a: Stretch, b: Stretch) -> Bool { a.shift < b.shift }

// Returns the stretch that has `range` at the lowest address, and where the next stretch begins.
fn Cursor.move_to(edit self, range: Range) -> (Stretch?, i128) {
  while @open.peek() is some(lowest) and lowest.end < range.end() { @open.pop(is_lower) }
  while @sight.stretches.get(@next) is some(stretch) {
    if stretch.end >= range.end() {
      if stretch.start > range.start { return (@open.peek(), stretch.start) }
      @open.push(stretch, is_lower)
    }

    @next += 1
  }

  (@open.peek(), line_size)
}

// What a scan knows of a range, and of each later one that starts below `until`. Either none of
// them is free and shareable, or those that end by `reach` all are, with the same shifts.
pub type Outlook = blocked(until: i128) | clear(until: i128, reach: i128)

// It has moved past the first `passed` of the used ranges. After a clear outlook, `shifts` leads
// from the range to each party's lowest position for it.
pub type Scan {
  cursors: List<Cursor>,
  used: [Range],
  passed: Size,
  pub readonly shifts: List<i128>,
}

// Starts at the first address of `part`. The used ranges are in the order of their starts.
pub fn Scan.new(sights: [Frozen<Sight>], used: [Range], part: Int) -> Scan {
  start = position_of(part, 0)
  Scan {
    cursors: sights.map(sight => Cursor.new(sight, start)),
    used,
    passed: used.partition_point(range => range.start < start),
    shifts: List.filled(sights.size, i128(0)),
  }
}

// Neither end of `range` may be lower than it was the last time.
pub fn Scan.move_to(edit self, range: Range) -> Outlook {
  while @used.get(@passed) is some(below) and below.end() <= range.start { @passed += 1 }
  var until = line_size, reach = line_size
  if @used.get(@passed) is some(next) {
    if next.start < range.end() { return :blocked(next.end()) }
    reach = next.start
  }

  for i in 0..@cursors.size {
    (lowest, next_start) = @cursors[i].move_to(range)
    stretch = lowest else return :blocked(next_start)
    @shifts[i] = stretch.shift
    until = min(until, next_start)
    reach = min(reach, stretch.end)
  }

  :clear(until, reach)
}

// A range of one device, and the lowest position from which each party sees it whole.
pub data Shared { bytes: Range, starts: List<i128> }

// `bytes` has to be one of the ranges that the last outlook cleared.
pub fn Scan.shared(self, bytes: Range) -> Shared {
  Shared { bytes, starts: @shifts.map(shift => bytes.start + shift) }
}
