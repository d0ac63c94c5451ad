// A board's windows, with the names left out. Every part's addresses are laid along one line, so a
// single number, a position, says both which part and which address. A window then just adds its
// shift to a position, and a position that no window holds is where an access stops.

// Every position is at least 0 and less than this.
pub const line_size: i128 = 0x100_0000_0000_0000_0000_0000_0000_0000

// Sends each position in `start..end` on to that position plus `shift`.
pub data Window { start: i128, end: i128, shift: i128 }

pub fn Window.is_on_line(self) -> Bool {
  0 <= @start < @end <= line_size and -@start <= @shift <= line_size - @end
}

// The windows are in order, and no two overlap.
pub type Wiring { pub readonly windows: List<Window> }

pub fn Wiring.new(take windows: List<Window>) -> Wiring {
  require every window in windows { window.is_on_line() }
  require every i in 1..windows.size { windows[i - 1].end <= windows[i].start }

  Wiring { windows }
}

// Returns the index of the window that holds `position`, or else of the first one above it.
pub fn Wiring.index_from(self, position: i128) -> Size {
  @windows.partition_point(window => window.end <= position)
}
