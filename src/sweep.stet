// Raises offsets by going through all the bounds, again and again, until nothing changes.
//
// This is the Bellman-Ford algorithm. graph's version takes 32-bit costs, which hold only 24 days.
part of bounds

// Raises each offset as far as the bounds force it up, and no further. An offset that's none is
// unknown, and stays so unless a chain of bounds leads to it from a known one.
// It stops early if it finds a Loop.
fn sweep(bounds: [Bound], edit offsets: List<Offset?>) -> Loop? {
  claim offsets.size == old offsets.size
  claim every clock in 0..offsets.size {
    if (old offsets)[clock] is some(given) { offsets[clock] is some(raised) and raised >= given }
  }

  claim every truth: Clocks {
    if truth.meets_all(bounds) and truth.is_above(old offsets) { truth.is_above(offsets) }
  }

  claim if result is none {
    every bound in bounds { bound.is_met_if_known(offsets) }
  }

  var raised_by = List<Size?>.filled(offsets.size, none), is_backward = false
  loop {
    var has_changed = false
    for turn in 0..bounds.size {
      invariant has_changed or every at in 0..bounds.size {
        if (if is_backward { at >= bounds.size - turn } else { at < turn }) {
          bounds[at].is_met_if_known(offsets)
        }
      }

      // Going each way in turn crosses a long chain of reboots in one sweep, whichever way it runs.
      at = if is_backward { bounds.size - 1 - turn } else { turn }
      bound = bounds[at]
      start = offsets[bound.earlier] else continue
      if offsets[bound.later] is some(offset) and offset >= start + bound.gap { continue }
      offsets[bound.later] = start + bound.gap
      raised_by[bound.later] = at
      has_changed = true
    }

    if not has_changed { return none }
    if find_loop(bounds, raised_by) is some(steps) { return Loop { steps } }
    is_backward = not is_backward
  }
}

// A search isn't proved to leave every bound met, but sweeps are. After a search, one is enough.
fn finish(bounds: [Bound], edit offsets: List<Offset?>) {
  if sweep(bounds, edit offsets) is not none { panic("the bounds were checked for conflicts") }
}

// Looks for a clock that was raised, in the end, by itself.
fn find_loop(bounds: [Bound], raised_by: [Size?]) -> List<Size>? {
  var reached_from = List<Size?>.filled(raised_by.size, none)
  for start in 0..raised_by.size {
    var clock = start
    while reached_from[clock] is none and raised_by[clock] is some(at) {
      reached_from[clock] = start
      clock = bounds[at].earlier
    }

    if reached_from[clock] == start { return loop_through(bounds, raised_by, clock) }
  }

  none
}
