// Says what clocks that drift can do, for the claims. Here a `Clocks` has each line's true offset,
// in ticks, and then each startup's.
part of drift

// The true merged time of the line, in ticks.
spec fn true_time(lines: [Line], truth: Clocks, at: Int) -> Int {
  line = lines.get(at) else return 0
  line.time * ticks_per_ms + truth.of(at)
}

// The true merged time that counts as 0: that of the line `zero`, or else the reference's startup.
spec fn true_zero(lines: [Line], truth: Clocks, zero: Size?) -> Int {
  if zero is some(at) { true_time(lines, truth, at) } else { 0 }
}

spec fn Allowance.covers(self, change: Int, elapsed_ms: Int) -> Bool {
  change.abs() * 1_000_000 <= elapsed_ms * @ppm * ticks_per_ms
}

// Whether the line's offset is near enough to that of the line above, or else of its startup.
spec fn Allowance.is_kept_at(self, lines: [Line], truth: Clocks, at: Int) -> Bool {
  line = lines.get(at) else return true
  if @reference is some(stretch) and line.stretch == stretch { return truth.of(at) == 0 }
  if lines.get(at - 1) is some(above) and above.stretch == line.stretch {
    return @covers(truth.of(at) - truth.of(at - 1), line.time - above.time)
  }

  @covers(truth.of(at) - truth.of(lines.size + line.stretch), line.time)
}

spec fn Allowance.is_anchored(self, lines: [Line], truth: Clocks) -> Bool {
  if @reference is some(stretch) { truth.of(lines.size + stretch) == 0 }
}

// Whether the reference's offset is always zero, and no other drifts too far.
pub spec fn Allowance.is_kept(self, lines: [Line], truth: Clocks) -> Bool {
  @is_anchored(lines, truth) and every at in 0..lines.size { @is_kept_at(lines, truth, at) }
}

// Whether the message arrives no sooner than it's sent, or the startup follows the last line.
pub spec fn is_met(lines: [Line], truth: Clocks, link: Link) -> Bool {
  after = lines.get(link.after) else return false
  true_time(lines, truth, link.before) <= match link.kind {
    :message => true_time(lines, truth, link.after)
    :reboot => truth.of(lines.size + after.stretch)
  }
}

// Whether the logs could have come from clocks with these offsets.
pub spec fn Allowance.is_possible(self, lines: [Line], messages: [Message], truth: Clocks) -> Bool {
  @is_kept(lines, truth)
    and (every message in messages {
      if message.send < lines.size and message.receive < lines.size {
        true_time(lines, truth, message.send) <= true_time(lines, truth, message.receive)
      }
    })
    and every at in 1..lines.size {
      if links.is_reboot_before(lines, at) {
        true_time(lines, truth, at - 1) <= truth.of(lines.size + lines[at].stretch)
      }
    }
}

// Whether no clocks within the allowance fit the logs.
pub spec fn Allowance.is_too_small(self, lines: [Line], messages: [Message]) -> Bool {
  opaque

  every truth: Clocks { not @is_possible(lines, messages, truth) }
}

// Whether all clocks within the allowance break one of the steps.
pub spec fn Allowance.no_clocks_fit(self, lines: [Line], steps: [Link]) -> Bool {
  every truth: Clocks {
    if @is_kept(lines, truth) {
      any link in steps { not is_met(lines, truth, link) }
    }
  }
}

// Whether the line's offset is at least so many ms, however the clocks really ran.
spec fn Allowance.is_at_least(
  self,
  lines: [Line],
  messages: [Message],
  zero: Size?,
  at: Int,
  ms: Int,
) -> Bool {
  every truth: Clocks {
    if @is_possible(lines, messages, truth) {
      truth.of(at) - true_zero(lines, truth, zero) >= ms * ticks_per_ms
    }
  }
}

spec fn Allowance.is_at_most(
  self,
  lines: [Line],
  messages: [Message],
  zero: Size?,
  at: Int,
  ms: Int,
) -> Bool {
  every truth: Clocks {
    if @is_possible(lines, messages, truth) {
      truth.of(at) - true_zero(lines, truth, zero) <= ms * ticks_per_ms
    }
  }
}

// Whether each limit is sure, and no closer whole number is. If there's none, no Int is sure.
pub spec fn Allowance.has_limits(
  self,
  lines: [Line],
  messages: [Message],
  zero: Size?,
  at: Int,
  estimate: Estimate,
) -> Bool {
  opaque

  (match estimate.low {
    some(low) => @is_at_least(lines, messages, zero, at, low)
      and not @is_at_least(lines, messages, zero, at, low + 1)
    none => not @is_at_least(lines, messages, zero, at, Int.min_value())
  })
    and match estimate.high {
      some(high) => @is_at_most(lines, messages, zero, at, high)
        and not @is_at_most(lines, messages, zero, at, high - 1)
      none => not @is_at_most(lines, messages, zero, at, Int.max_value())
    }
}

// Whether the line's true time is within `most` ms of `time`, however the clocks really ran.
pub spec fn Allowance.is_sure(
  self,
  lines: [Line],
  messages: [Message],
  zero: Size?,
  at: Int,
  time: Int,
  most: Int,
) -> Bool {
  opaque

  every truth: Clocks {
    if @is_possible(lines, messages, truth) {
      elapsed = true_time(lines, truth, at) - true_zero(lines, truth, zero)
      (elapsed - time * ticks_per_ms).abs() <= most * ticks_per_ms
    }
  }
}

// Whether each line has the closest limits that are sure, and the least uncertainty that's sure.
pub spec fn Allowance.are_lines_honest(
  self,
  lines: [Line],
  messages: [Message],
  zero: Size?,
  estimates: [Estimate],
  times: [Offset],
) -> Bool {
  opaque

  estimates.size == lines.size and times.size == lines.size and every at, estimate in estimates {
    times[at] == lines[at].time + estimate.offset
      and @has_limits(lines, messages, zero, at, estimate)
      and if estimate.low is some(low) and estimate.high is some(high) {
        most = max(estimate.offset - low, high - estimate.offset)
        @is_sure(lines, messages, zero, at, times[at], most)
          and not @is_sure(lines, messages, zero, at, times[at], most - 1)
      }
  }
}

// Whether `ms` is the nearest whole number to the ticks, with a half going down.
spec fn is_nearest(ticks: Int, ms: Int) -> Bool {
  -ticks_per_ms < 2 * (ticks - ms * ticks_per_ms) <= ticks_per_ms
}

spec fn is_rounded(exact: Estimate, estimate: Estimate) -> Bool {
  is_nearest(exact.offset, estimate.offset)
    and (match exact.low {
      none => estimate.low is none
      some(ticks) => estimate.low is some(ms) and 0 <= ticks - ms * ticks_per_ms < ticks_per_ms
    })
    and match exact.high {
      none => estimate.high is none
      some(ticks) => estimate.high is some(ms) and 0 <= ms * ticks_per_ms - ticks < ticks_per_ms
    }
}
