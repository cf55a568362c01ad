// Lemmas about clocks that drift.
part of drift

// Whether the bounds say just what the logs and the allowance do, once the reference is at zero.
spec fn Allowance.is_stated_by(self, lines: [Line], messages: [Message], all: [Bound]) -> Bool {
  every truth: Clocks {
    @is_possible(lines, messages, truth) == (truth.meets_all(all) and @is_anchored(lines, truth))
  }
}

// Whether the anchor puts time 0 at the line `zero`, or else at the reference's startup.
spec fn Allowance.counts_from(self, lines: [Line], zero: Size?, anchor: Anchor) -> Bool {
  stretch = @reference else return false
  at = zero else return anchor.clock == lines.size + stretch and anchor.offset == 0
  anchor.clock == at and lines.get(at) is some(line) and anchor.offset == -line.time * ticks_per_ms
}

// Whether the bounds and the reference's startup are all among the first `count` points.
spec fn Allowance.is_among(self, lines: [Line], all: [Bound], count: Int) -> Bool {
  @reference is some(stretch)
    and lines.size + stretch < count
    and every bound in all { bound.earlier < count and bound.later < count }
}

// Moves the first `count` points alike, which breaks no bound between them.
spec fn shifted(truth: Clocks, count: Size, shift: Int) -> Clocks {
  opaque

  claim every point in 0..count { result.of(point) == truth.of(point) + shift }

  Clocks { offsets: range_list(0, count).map(point => truth.of(point) + shift) }
}

// Any clocks that fit the logs can be moved to hold the anchor, so the solver's limits are sure.
proof fn Allowance.limits_are_sure(
  self,
  lines: [Line],
  messages: [Message],
  all: [Bound],
  zero: Size?,
  anchor: Anchor,
  exact: [Estimate],
  truth: Clocks,
) {
  require @counts_from(lines, zero, anchor), @is_among(lines, all, exact.size)
  require @is_stated_by(lines, messages, all), @is_possible(lines, messages, truth)
  require every other: Clocks {
    if other.meets_all(all) and other.holds(anchor) { other.is_within(exact) }
  }

  claim every at, estimate in exact {
    estimate.allows(truth.of(at) - true_zero(lines, truth, zero))
  }

  moved = shifted(truth, exact.size, -true_zero(lines, truth, zero))
  prove moved.meets_all(all) and moved.holds(anchor)
  prove moved.is_within(exact)
}

// And any of the solver's answers can be moved back, to put the reference at zero.
proof fn Allowance.offset_is_reached(
  self,
  lines: [Line],
  messages: [Message],
  all: [Bound],
  count: Size,
  zero: Size?,
  anchor: Anchor,
  at: Int,
  offset: Int,
) {
  require @counts_from(lines, zero, anchor), @is_among(lines, all, count), 0 <= at < count
  require @is_stated_by(lines, messages, all), bounds.can_be_at(all, anchor, at, offset)
  claim any truth: Clocks {
    @is_possible(lines, messages, truth) and truth.of(at) - true_zero(lines, truth, zero) == offset
  }

  start = lines.size + (@reference else 0)
  prove every solution: Clocks {
    if solution.meets_all(all) and solution.holds(anchor) {
      moved = shifted(solution, count, -solution.of(start))
      @is_possible(lines, messages, moved)
        and moved.of(at) - true_zero(lines, moved, zero) == solution.of(at)
    }
  }
}

// The exact limits are sure and can be reached, so those that are rounded outward are the closest.
proof fn Allowance.limits_round_outward(
  self,
  lines: [Line],
  messages: [Message],
  all: [Bound],
  count: Size,
  zero: Size?,
  anchor: Anchor,
  at: Int,
  exact: Estimate,
  estimate: Estimate,
) {
  require @counts_from(lines, zero, anchor), @is_among(lines, all, count), 0 <= at < count
  require @is_stated_by(lines, messages, all), is_rounded(exact, estimate)
  require if exact.low is some(low) and exact.high is some(high) { low <= high }
  require every truth: Clocks {
    if @is_possible(lines, messages, truth) {
      exact.allows(truth.of(at) - true_zero(lines, truth, zero))
    }
  }

  require every offset: Offset {
    if exact.allows(offset) { bounds.can_be_at(all, anchor, at, offset) }
  }

  claim @has_limits(lines, messages, zero, at, estimate)

  below = Int.min_value() * ticks_per_ms - 1
  above = Int.max_value() * ticks_per_ms + 1
  least = exact.low else min(exact.high else below, below)
  most = exact.high else max(exact.low else above, above)
  @offset_is_reached(lines, messages, all, count, zero, anchor, at, least)
  @offset_is_reached(lines, messages, all, count, zero, anchor, at, most)
}

pub proof fn Allowance.uncertainty_is_least(
  self,
  lines: [Line],
  messages: [Message],
  zero: Size?,
  at: Int,
  estimate: Estimate,
  time: Int,
) {
  require 0 <= at < lines.size, time == lines[at].time + estimate.offset
  require @has_limits(lines, messages, zero, at, estimate)
  claim if estimate.low is some(low) and estimate.high is some(high) {
    most = max(estimate.offset - low, high - estimate.offset)
    @is_sure(lines, messages, zero, at, time, most)
      and not @is_sure(lines, messages, zero, at, time, most - 1)
  }
}

// A clock never loses as much time as passes, so its lines stay in order. Rounding keeps them so.
proof fn Allowance.rounding_keeps_causes(
  self,
  lines: [Line],
  messages: [Message],
  all: [Bound],
  chosen: Clocks,
  times: [Offset],
) {
  require trial.is_in_order(lines), times.size == lines.size
  require @is_stated_by(lines, messages, all), chosen.meets_all(all)
  require every line in lines { lines.size + line.stretch < chosen.offsets.size }
  require every bound in all {
    bound.earlier < chosen.offsets.size and bound.later < chosen.offsets.size
  }

  require if @reference is some(stretch) { lines.size + stretch < chosen.offsets.size }
  require every at in 0..lines.size { is_nearest(true_time(lines, chosen, at), times[at]) }
  claim order.keeps_causes(lines, messages, times)

  shift = if @reference is some(stretch) { chosen.of(lines.size + stretch) } else { 0 }
  moved = Clocks { offsets: chosen.offsets.map(offset => offset - shift) }
  prove moved.meets_all(all)
  prove every at in 1..lines.size {
    if lines[at - 1].log == lines[at].log {
      true_time(lines, moved, at - 1) <= true_time(lines, moved, at)
    }
  }
}
