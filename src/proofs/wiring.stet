// The facts about `destination` that the other proofs use.
part of wiring

pub proof fn stop_is_its_own_destination(wiring: Wiring, position: Int) {
  require wiring.is_stop(position), 0 <= position < line_size
  claim wiring.destination(position) == position

  stop_is_found(wiring, position, line_size)
}

pub proof fn window_keeps_destination(wiring: Wiring, window: Window, position: Int) {
  require wiring.windows.has(window), window.start <= position < window.end
  claim wiring.destination(position) == wiring.destination(window.onward(position))

  step_keeps_stop_below(wiring, position, line_size)
}

pub proof fn destination_is_a_stop(wiring: Wiring, position: Int) {
  claim if wiring.destination(position) is some(stop) { wiring.destination(stop) == stop }

  if wiring.destination(position) is some(stop) { stop_is_its_own_destination(wiring, stop) }
}

proof fn stop_stays(wiring: Wiring, position: Int, steps: Int) {
  require wiring.is_stop(position)
  decreases steps
  claim wiring.after(position, steps) == position

  if steps > 0 { stop_stays(wiring, position, steps - 1) }
}

proof fn stops_after(wiring: Wiring, position: Int, stop: Int, steps: Steps) {
  require wiring.is_stop(stop), wiring.after(position, steps.count) == stop
  claim wiring.stops_at(position, stop)
}

proof fn stop_is_found(wiring: Wiring, position: Int, limit: Int) {
  require wiring.is_stop(position), 0 <= position < limit
  decreases limit
  claim wiring.stop_below(position, limit) == position

  if position < limit - 1 {
    prove every steps: Steps { wiring.after(position, steps.count) == position } by {
      stop_stays(wiring, position, steps.count)
    }

    stop_is_found(wiring, position, limit - 1)
  }
}

proof fn step_keeps_stop(wiring: Wiring, position: Int, stop: Int) {
  require not wiring.is_stop(position)
  claim wiring.stops_at(position, stop) == wiring.stops_at(wiring.step(position), stop)

  next = wiring.step(position)
  if wiring.is_stop(stop) {
    prove every steps: Steps {
      if wiring.after(position, steps.count) == stop { wiring.stops_at(next, stop) }
    } by {
      stops_after(wiring, next, stop, Steps { count: steps.count - 1 })
    }

    prove every steps: Steps {
      if wiring.after(next, steps.count) == stop { wiring.stops_at(position, stop) }
    } by {
      stops_after(wiring, position, stop, Steps { count: max(steps.count, 0) + 1 })
    }
  }
}

proof fn step_keeps_stop_below(wiring: Wiring, position: Int, limit: Int) {
  require not wiring.is_stop(position)
  decreases limit
  claim wiring.stop_below(position, limit) == wiring.stop_below(wiring.step(position), limit)

  if limit > 0 {
    step_keeps_stop(wiring, position, limit - 1)
    step_keeps_stop_below(wiring, position, limit - 1)
  }
}

pub proof fn step_goes_onward(wiring: Wiring, window: Window, position: Int) {
  require wiring.windows.has(window), window.holds(position)
  claim wiring.step(position) == window.onward(position) and not wiring.is_stop(position)
  claim 0 <= position < line_size and 0 <= window.onward(position) < line_size
}

// Returns the window that holds a position.
pub spec fn Wiring.holder(self, position: Int) -> Window? {
  claim (result is none) == @is_stop(position)
  claim if result is some(window) { @windows.has(window) and window.holds(position) }

  @windows.first_where(window => window.holds(position))
}

pub proof fn destination_is_reached(wiring: Wiring, position: Int) {
  claim if wiring.destination(position) is some(stop) {
    wiring.is_stop(stop)
      and 0 <= stop < line_size
      and any steps: Steps { wiring.after(position, steps.count) == stop }
  }
}

proof fn passes_after(wiring: Wiring, position: Int, window: Window, steps: Steps) {
  require wiring.windows.has(window), window.holds(wiring.after(position, steps.count))
  claim wiring.passes(position, window)
}

pub proof fn stop_passes_nothing(wiring: Wiring, position: Int) {
  require wiring.is_stop(position)
  claim every window in wiring.windows { not wiring.passes(position, window) }

  prove every steps: Steps { wiring.after(position, steps.count) == position } by {
    stop_stays(wiring, position, steps.count)
  }
}

proof fn step_passes_one(wiring: Wiring, taken: Window, position: Int, window: Window) {
  require wiring.windows.has(taken), taken.holds(position), wiring.windows.has(window)
  claim wiring.passes(position, window)
    == (window == taken or wiring.passes(taken.onward(position), window))

  next = taken.onward(position)
  step_goes_onward(wiring, taken, position)
  passes_after(wiring, position, taken, Steps { count: 0 })
  prove every steps: Steps {
    if window.holds(wiring.after(position, steps.count)) {
      window == taken or wiring.passes(next, window)
    }
  } by {
    if steps.count > 0 {
      passes_after(wiring, next, window, Steps { count: steps.count - 1 })
    }
  }

  prove every steps: Steps {
    if window.holds(wiring.after(next, steps.count)) { wiring.passes(position, window) }
  } by {
    passes_after(wiring, position, window, Steps { count: max(steps.count, 0) + 1 })
  }
}

pub proof fn step_passes(wiring: Wiring, taken: Window, position: Int) {
  require wiring.windows.has(taken), taken.holds(position)
  claim every window in wiring.windows {
    wiring.passes(position, window)
      == (window == taken or wiring.passes(taken.onward(position), window))
  } by {
    step_passes_one(wiring, taken, position, window)
  }
}
