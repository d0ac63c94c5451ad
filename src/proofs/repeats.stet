// Why a wrapping window does just what a window for each of its repeats would.
part of wiring

proof fn repeat_goes_onward(window: Window, repeat: Window, position: Int) {
  require window.is_on_line(), window.has_repeat(repeat), repeat.holds(position)
  claim window.holds(position) and window.onward(position) == repeat.onward(position)
}

pub proof fn repeats_take_the_same_steps(wiring: Wiring, plain: Wiring, position: Int, steps: Int) {
  require wiring.is_written_out_as(plain)
  decreases steps
  claim wiring.after(position, steps) == plain.after(position, steps)

  if steps > 0 {
    if plain.holder(position) is some(repeat)
        and wiring.windows.first_where(each_one => each_one.has_repeat(repeat)) is some(window) {
      repeat_goes_onward(window, repeat, position)
      step_goes_onward(wiring, window, position)
    }

    repeats_take_the_same_steps(wiring, plain, wiring.step(position), steps - 1)
  }
}

proof fn repeats_keep_stop_below(wiring: Wiring, plain: Wiring, position: Int, limit: Int) {
  require wiring.is_written_out_as(plain)
  decreases limit
  claim wiring.stop_below(position, limit) == plain.stop_below(position, limit)

  if limit > 0 {
    prove every steps: Steps {
      wiring.after(position, steps.count) == plain.after(position, steps.count)
    } by {
      repeats_take_the_same_steps(wiring, plain, position, steps.count)
    }

    repeats_keep_stop_below(wiring, plain, position, limit - 1)
  }
}

pub proof fn repeats_keep_destination(wiring: Wiring, plain: Wiring, position: Int) {
  require wiring.is_written_out_as(plain)
  claim wiring.destination(position) == plain.destination(position)

  repeats_keep_stop_below(wiring, plain, position, line_size)
}
