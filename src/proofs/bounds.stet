// Shows that a clock can be anywhere between its limits, by building offsets that put it there.
part of bounds

// Moves every clock by `shift`, and then up to its lower limit if it's below that.
spec fn Clocks.held_above(self, lows: [Offset?], shift: Int) -> Clocks {
  opaque

  claim every clock in 0..lows.size {
    result.of(clock)
      == if lows[clock] is some(low) { max(@of(clock) + shift, low) } else { @of(clock) + shift }
  }

  Clocks {
    offsets: range_list(0, lows.size).map(clock => {
      if lows[clock] is some(low) { max(@of(clock) + shift, low) } else { @of(clock) + shift }
    }),
  }
}

// The same, down to its upper limit.
spec fn Clocks.held_below(self, highs: [Offset?], shift: Int) -> Clocks {
  opaque

  claim every clock in 0..highs.size {
    result.of(clock)
      == if highs[clock] is some(high) { min(@of(clock) + shift, high) } else { @of(clock) + shift }
  }

  Clocks {
    offsets: range_list(0, highs.size).map(clock => {
      if highs[clock] is some(high) { min(@of(clock) + shift, high) } else { @of(clock) + shift }
    }),
  }
}

// Moves a solution so that the clock is at the offset, and then holds every clock within its
// limits. That puts the anchor back in its place, leaves the clock where it is, and breaks no
// bound.
proof fn limits_are_reached(
  bounds: [Bound],
  solution: [Offset],
  lows: [Offset?],
  highs: [Offset?],
  anchor: Anchor,
  clock: Int,
  offset: Int,
) {
  require lows.size == solution.size, highs.size == solution.size
  require anchor.clock < solution.size, 0 <= clock < solution.size
  require every bound in bounds {
    bound.is_met_by(solution) and bound.is_met_if_known(lows) and bound.is_met_if_end_known(highs)
  }

  require lows[anchor.clock] == anchor.offset, highs[anchor.clock] == anchor.offset
  require is_between(lows[clock], offset, highs[clock])
  claim can_be_at(bounds, anchor, clock, offset)

  start = Clocks { offsets: solution.map(each => each + 0) }
  prove start.meets_all(bounds)
  raised = start.held_below(highs, offset - start.of(clock))
  prove raised.meets_all(bounds)
  lowered = raised.held_above(lows, 0)
  prove lowered.meets_all(bounds) and lowered.holds(anchor) and lowered.of(clock) == offset
}
