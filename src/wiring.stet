// A board's windows, with the names left out. Every part's addresses are laid along one line, so a
// single number, a position, says both which part and which address. A window then just sends one
// position to another, and a position that no window holds is where an access stops.
part proofs/wiring, proofs/paths, proofs/repeats

import ./notation { Range }

// Every position is at least 0 and less than this.
pub const line_size: i128 = 0x100_0000_0000_0000_0000_0000_0000_0000

pub fn is_on_line(range: Range) -> Bool {
  0 <= range.start and 0 < range.size <= line_size - range.start
}

// Sends each position in `start..end` on to that position plus `shift`. With a `wrap`, that's true
// of only so many, and each later repeat of that size goes where they do.
pub data Window { start: i128, end: i128, shift: i128, wrap: i128? = none }

// A window that doesn't wrap is a single repeat.
pub fn Window.repeat_size(self) -> i128 { @wrap else (@end - @start) }

pub fn Window.is_on_line(self) -> Bool {
  0 <= @start < @end <= line_size
    and 0 < @repeat_size() <= @end - @start
    and -@start <= @shift <= line_size - @start - @repeat_size()
}

// Returns where the window sends `range`, or as much of its front as lies in one repeat.
pub fn Window.send(self, range: Range) -> Range {
  claim if @is_on_line() and @holds(range.start) and range.size > 0 {
    0 < result.size <= min(range.size, @end - range.start)
      and result.start == @onward(range.start)
      and 0 <= result.start <= line_size - result.size
      and @keeps_together(range.start, result.size)
  }

  size = min(range.size, @end - range.start)
  wrap = @wrap else return Range { start: range.start + @shift, size }
  offset = (range.start - @start) % wrap
  Range { start: @start + @shift + offset, size: min(size, wrap - offset) }
}

// The windows are in order, and no two overlap.
pub type Wiring { pub readonly windows: List<Window> }
  claim every window in @windows { window.is_on_line() }
  claim every j in 0..@windows.size {
    every i in 0..j { @windows[i].end <= @windows[j].start }
  }

pub fn Wiring.new(take windows: List<Window>) -> Wiring {
  require every window in windows { window.is_on_line() }
  require every i in 1..windows.size { windows[i - 1].end <= windows[i].start }
  claim result.windows == old windows

  Wiring { windows }
}

// Like `new`, for windows in any order.
pub fn Wiring.of(windows: [Window]) -> Wiring {
  claim includes(windows, result.windows) and includes(result.windows, windows)

  Wiring.new(windows.sorted_by(window => window.start))
}

// Returns the index of the window that holds `position`, or else of the first one above it.
pub fn Wiring.index_from(self, position: i128) -> Size {
  claim result <= @windows.size
  claim every i in 0..@windows.size { (i < result) == (@windows[i].end <= position) }

  @windows.partition_point(window => window.end <= position)
}

// The rest of this file says what an access does, one window at a time. Every claim about addresses
// is stated in these terms.

pub spec fn Window.holds(self, position: Int) -> Bool { @start <= position < @end }

// Where the window sends a position that it holds.
pub spec fn Window.onward(self, position: Int) -> Int {
  opaque

  claim if @is_on_line() and @holds(position) { 0 <= result - (@start + @shift) < @repeat_size() }

  if @wrap is some(wrap) and wrap > 0 {
    @start + @shift + (position - @start) % wrap
  } else {
    position + @shift
  }
}

// Whether it sends `size` positions from `start` on to consecutive ones.
pub spec fn Window.keeps_together(self, start: Int, size: Int) -> Bool {
  opaque
  every i in 0..size { @onward(start + i) == @onward(start) + i }
}

pub spec fn includes(windows: [Window], others: [Window]) -> Bool {
  every window in others { windows.has(window) }
}

pub spec fn Wiring.is_stop(self, position: Int) -> Bool {
  every window in @windows { not window.start <= position < window.end }
}

// Whether `repeat` is one of this window's repeats, as a window of its own. The last may be cut
// short.
pub spec fn Window.has_repeat(self, repeat: Window) -> Bool {
  wrap = @wrap else return repeat == self
  wrap > 0
    and @holds(repeat.start)
    and (repeat.start - @start) % wrap == 0
    and repeat.end == min(repeat.start + wrap, @end)
    and repeat.start + repeat.shift == @start + @shift
    and repeat.wrap is none
}

// Whether `plain` has a window for each repeat of each of these windows, and no others.
pub spec fn Wiring.is_written_out_as(self, plain: Wiring) -> Bool {
  (every repeat in plain.windows {
    any window in @windows { window.has_repeat(repeat) }
  }) and every position in 0..line_size { @is_stop(position) == plain.is_stop(position) }
}

pub spec fn Wiring.step(self, position: Int) -> Int {
  window =
    @windows.first_where(each_one => each_one.start <= position < each_one.end) else return position
  window.onward(position)
}

pub spec fn Wiring.after(self, position: Int, steps: Int) -> Int {
  decreases steps

  if steps <= 0 { position } else { @after(@step(position), steps - 1) }
}

pub spec data Steps { count: Int }

pub spec fn Wiring.stops_at(self, position: Int, stop: Int) -> Bool {
  opaque
  @is_stop(stop) and any steps: Steps { @after(position, steps.count) == stop }
}

// Where an access to `position` stops, or none if it never does.
pub spec fn Wiring.destination(self, position: Int) -> Int? {
  opaque
  @stop_below(position, line_size)
}

spec fn Wiring.stop_below(self, position: Int, limit: Int) -> Int? {
  decreases limit

  if limit <= 0 { return none }
  if @stops_at(position, limit - 1) { limit - 1 } else { @stop_below(position, limit - 1) }
}

// Whether an access to `position` ever passes through `window`.
pub spec fn Wiring.passes(self, position: Int, window: Window) -> Bool {
  opaque
  @windows.has(window) and any steps: Steps { window.holds(@after(position, steps.count)) }
}

// Whether it passes through no windows but these.
pub spec fn Wiring.uses_only(self, position: Int, windows: [Window]) -> Bool {
  every window in @windows {
    if @passes(position, window) { windows.has(window) }
  }
}

// Whether an access to `position` never stops, and passes through no windows but these.
pub spec fn Wiring.circles(self, position: Int, windows: [Window]) -> Bool {
  @destination(position) is none and @uses_only(position, windows)
}

// Whether an access to `start` gets to `end` by way of no windows but these.
pub spec fn Wiring.leads(self, windows: [Window], start: Int, end: Int) -> Bool {
  opaque
  any steps: Steps { @leads_in(windows, start, end, steps.count) }
}

spec fn Wiring.leads_in(self, windows: [Window], start: Int, end: Int, steps: Int) -> Bool {
  decreases steps

  if steps <= 0 { return start == end }
  @is_held(windows, start) and @leads_in(windows, @step(start), end, steps - 1)
}

spec fn Wiring.is_held(self, windows: [Window], position: Int) -> Bool {
  @holder(position) is some(window) and windows.has(window)
}
