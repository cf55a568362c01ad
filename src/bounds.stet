// Solves bounds on the differences between clocks' offsets. It knows nothing of logs.

// A chain of reboots adds up many uptimes, so an Int may be too small.
pub type Offset = i128

// Says that the offset of the clock `later` is at least that of `earlier`, plus `gap`.
pub data Bound { earlier: Size, later: Size, gap: Offset }

// The indexes of some bounds that can't all hold. Each starts at the clock where the one before it
// ends, the first starts where the last ends, and their gaps add up to more than zero.
pub data Loop { steps: List<Size> }

// Returns some offsets that meet every bound, or fails with a Loop if there are none.
pub fn solve(bounds: [Bound], clocks: Size) -> List<Offset?> {
  var offsets = List<Offset?>.filled(clocks, 0)
  raise(bounds, edit offsets)
  offsets
}

// Raises each offset as far as the bounds force it up, and no further. An offset that's none is
// unknown, and stays so unless a chain of bounds leads to it from a known one.
//
// This is the Bellman-Ford algorithm. graph's version takes 32-bit costs, which hold only 24 days.
fn raise(bounds: [Bound], edit offsets: List<Offset?>) {
  var raised_by = List<Size?>.filled(offsets.size, none), is_backward = false
  loop {
    var has_changed = false
    for turn in 0..bounds.size {
      // Going each way in turn crosses a long chain of reboots in one sweep, whichever way it runs.
      at = if is_backward { bounds.size - 1 - turn } else { turn }
      bound = bounds[at]
      start = offsets[bound.earlier] else continue
      if offsets[bound.later] is some(offset) and offset >= start + bound.gap { continue }
      offsets[bound.later] = start + bound.gap
      raised_by[bound.later] = at
      has_changed = true
    }

    if not has_changed { return }
    if find_loop(bounds, raised_by) is some(steps) { fail Loop { steps } }
    is_backward = not is_backward
  }
}

// Looks for a clock that was raised, in the end, by itself.
fn find_loop(bounds: [Bound], raised_by: [Size?]) -> List<Size>? {
  var reached_from = List<Size?>.filled(raised_by.size, none)
  for start in 0..raised_by.size {
    var clock = start
    while reached_from[clock] is none and raised_by[clock] is some(at) {
      reached_from[clock] = start
      clock = bounds[at].earlier
    }

    if reached_from[clock] == start { return loop_through(bounds, raised_by, clock) }
  }

  none
}

fn loop_through(bounds: [Bound], raised_by: [Size?], start: Size) -> List<Size> {
  var steps = List<Size>(), clock = start
  loop {
    at = raised_by[clock] else panic("every clock on a loop was raised")
    steps.push(at)
    clock = bounds[at].earlier
    if clock == start { return steps.reversed() }
  }
}
