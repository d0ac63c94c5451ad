// The facts about `leads` and `circles` that the other proofs use.
part of wiring

proof fn leads_after(wiring: Wiring, windows: [Window], start: Int, end: Int, steps: Steps) {
  require wiring.leads_in(windows, start, end, steps.count)
  claim wiring.leads(windows, start, end)
}

pub proof fn leads_to_itself(wiring: Wiring, windows: [Window], position: Int) {
  claim wiring.leads(windows, position, position)
}

proof fn holder_is_unique(wiring: Wiring, window: Window, position: Int) {
  require wiring.windows.has(window), window.holds(position)
  claim wiring.holder(position) == window
}

pub proof fn window_leads(wiring: Wiring, windows: [Window], window: Window, start: Int, end: Int) {
  require wiring.windows.has(window), windows.has(window), window.holds(start)
  require wiring.leads(windows, window.onward(start), end)
  claim wiring.leads(windows, start, end)

  holder_is_unique(wiring, window, start)
  step_goes_onward(wiring, window, start)
  prove every steps: Steps {
    if wiring.leads_in(windows, window.onward(start), end, steps.count) {
      wiring.leads(windows, start, end)
    }
  } by {
    leads_after(wiring, windows, start, end, Steps { count: max(steps.count, 0) + 1 })
  }
}

// All that's true of a path is proved here, by one induction on its steps.
proof fn path_of_steps(wiring: Wiring, windows: [Window], start: Int, end: Int, steps: Int) {
  require wiring.leads_in(windows, start, end, steps)
  decreases steps
  claim wiring.destination(start) == wiring.destination(end)
  claim every window in wiring.windows {
    if wiring.passes(end, window) {
      wiring.passes(start, window)
    } else {
      windows.has(window) or not wiring.passes(start, window)
    }
  }

  if steps > 0 and wiring.holder(start) is some(window) {
    window_keeps_destination(wiring, window, start)
    step_passes(wiring, window, start)
    path_of_steps(wiring, windows, window.onward(start), end, steps - 1)
  }
}

pub proof fn path_keeps_fate(wiring: Wiring, windows: [Window], start: Int, end: Int) {
  require wiring.leads(windows, start, end)
  claim wiring.destination(start) == wiring.destination(end)
  claim every window in wiring.windows {
    if wiring.passes(end, window) {
      wiring.passes(start, window)
    } else {
      windows.has(window) or not wiring.passes(start, window)
    }
  }

  prove every steps: Steps {
    if wiring.leads_in(windows, start, end, steps.count) {
      wiring.destination(start) == wiring.destination(end) and every window in wiring.windows {
        if wiring.passes(end, window) {
          wiring.passes(start, window)
        } else {
          windows.has(window) or not wiring.passes(start, window)
        }
      }
    }
  } by {
    path_of_steps(wiring, windows, start, end, steps.count)
  }
}

proof fn steps_join(
  wiring: Wiring,
  some_of: [Window],
  windows: [Window],
  a: Int,
  b: Int,
  c: Int,
  steps: Int,
) {
  require includes(windows, some_of),
    wiring.leads_in(some_of, a, b, steps),
    wiring.leads(windows, b, c)
  decreases steps
  claim wiring.leads(windows, a, c)

  if steps > 0 and wiring.holder(a) is some(window) {
    steps_join(wiring, some_of, windows, window.onward(a), b, c, steps - 1)
    window_leads(wiring, windows, window, a, c)
  }
}

pub proof fn paths_join(
  wiring: Wiring,
  some_of: [Window],
  windows: [Window],
  a: Int,
  b: Int,
  c: Int,
) {
  require includes(windows, some_of), wiring.leads(some_of, a, b), wiring.leads(windows, b, c)
  claim wiring.leads(windows, a, c)

  prove every steps: Steps {
    if wiring.leads_in(some_of, a, b, steps.count) { wiring.leads(windows, a, c) }
  } by {
    steps_join(wiring, some_of, windows, a, b, c, steps.count)
  }
}

proof fn held_forever(wiring: Wiring, windows: [Window], position: Int) {
  require every steps: Steps { wiring.is_held(windows, wiring.after(position, steps.count)) }
  claim wiring.circles(position, windows)
}

// `position` is `left` steps short of `home`, which comes back to itself every `lap` steps.
proof fn lap_is_held(
  wiring: Wiring,
  windows: [Window],
  home: Int,
  lap: Int,
  position: Int,
  left: Int,
  steps: Int,
) {
  require lap > 0,
    wiring.leads_in(windows, home, home, lap),
    wiring.leads_in(windows, position, home, left)
  decreases steps
  claim wiring.is_held(windows, wiring.after(position, steps))

  ahead = if left > 0 { left } else { lap }
  if steps > 0 {
    lap_is_held(wiring, windows, home, lap, wiring.step(position), ahead - 1, steps - 1)
  }
}

pub proof fn coming_back_circles(wiring: Wiring, windows: [Window], window: Window, position: Int) {
  require wiring.windows.has(window), windows.has(window), window.holds(position)
  require wiring.leads(windows, window.onward(position), position)
  claim wiring.circles(position, windows)

  prove every back: Steps {
    if wiring.leads_in(windows, window.onward(position), position, back.count) {
      wiring.circles(position, windows)
    }
  } by {
    prove every steps: Steps { wiring.is_held(windows, wiring.after(position, steps.count)) } by {
      lap_is_held(wiring, windows, position, max(back.count, 0) + 1, position, 0, steps.count)
    }

    held_forever(wiring, windows, position)
  }
}

// The rest is about a circuit, which is a wiring that has just some of another's windows.

proof fn circuit_steps(wiring: Wiring, circuit: Wiring, position: Int, steps: Int) {
  require includes(wiring.windows, circuit.windows)
  decreases steps
  claim wiring.leads(circuit.windows, position, circuit.after(position, steps))

  if steps > 0 {
    circuit_steps(wiring, circuit, circuit.step(position), steps - 1)
    if circuit.holder(position) is some(window) {
      window_leads(wiring, circuit.windows, window, position, circuit.after(position, steps))
    }
  }
}

pub proof fn circuit_leads_out(wiring: Wiring, circuit: Wiring, position: Int, exit: Int) {
  require includes(wiring.windows, circuit.windows), circuit.destination(position) == exit
  claim wiring.leads(circuit.windows, position, exit)

  prove every steps: Steps {
    wiring.leads(circuit.windows, position, circuit.after(position, steps.count))
  } by {
    circuit_steps(wiring, circuit, position, steps.count)
  }
}

proof fn circuit_holds(wiring: Wiring, circuit: Wiring, position: Int, steps: Int) {
  require includes(wiring.windows, circuit.windows), 0 <= position < line_size
  require circuit.destination(position) is none
  decreases steps
  claim wiring.is_held(circuit.windows, wiring.after(position, steps))

  if circuit.holder(position) is some(window) {
    window_keeps_destination(circuit, window, position)
    if steps > 0 {
      circuit_holds(wiring, circuit, window.onward(position), steps - 1)
    }
  }
}

pub proof fn circuit_circles(wiring: Wiring, circuit: Wiring, position: Int) {
  require includes(wiring.windows, circuit.windows), 0 <= position < line_size
  require circuit.destination(position) is none
  claim wiring.circles(position, circuit.windows)

  prove every steps: Steps {
    wiring.is_held(circuit.windows, wiring.after(position, steps.count))
  } by {
    circuit_holds(wiring, circuit, position, steps.count)
  }

  held_forever(wiring, circuit.windows, position)
}
