// Lemmas about clocks that drift.
part of drift

// Whether the bounds say just what the logs and the allowance do, once the reference is at zero.
spec fn Allowance.is_stated_by(self, lines: [Line], messages: [Message], all: [Bound]) -> Bool {
  every truth: Clocks {
    @is_possible(lines, messages, truth) == (truth.meets_all(all) and @is_anchored(lines, truth))
  }
}

// The exact limits are sure and can be reached, so those that are rounded outward are the closest.
proof fn Allowance.limits_round_outward(
  self,
  lines: [Line],
  messages: [Message],
  all: [Bound],
  zero: Size?,
  anchor: Anchor,
  at: Int,
  exact: Estimate,
  estimate: Estimate,
) {
  require @reference is some(stretch)
    and anchor.clock == lines.size + stretch
    and anchor.offset == 0
  require @is_stated_by(lines, messages, all), is_rounded(exact, estimate)
  require if exact.low is some(low) and exact.high is some(high) { low <= high }
  require every truth: Clocks {
    if @is_possible(lines, messages, truth) { exact.allows(truth.of(at)) }
  }

  require every offset: Offset {
    if exact.allows(offset) { bounds.can_be_at(all, anchor, at, offset) }
  }

  claim @has_limits(lines, messages, zero, at, estimate)

  below = Int.min_value() * ticks_per_ms - 1
  above = Int.max_value() * ticks_per_ms + 1
  prove bounds.can_be_at(all, anchor, at, exact.low else min(exact.high else below, below))
  prove bounds.can_be_at(all, anchor, at, exact.high else max(exact.low else above, above))
}

pub proof fn Allowance.uncertainty_is_least(
  self,
  lines: [Line],
  messages: [Message],
  zero: Size?,
  at: Int,
  estimate: Estimate,
  time: Int,
) {
  require 0 <= at < lines.size, time == lines[at].time + estimate.offset
  require @has_limits(lines, messages, zero, at, estimate)
  claim if estimate.low is some(low) and estimate.high is some(high) {
    most = max(estimate.offset - low, high - estimate.offset)
    @is_sure(lines, messages, zero, at, time, most)
      and not @is_sure(lines, messages, zero, at, time, most - 1)
  }
}

// A clock never loses as much time as passes, so its lines stay in order. Rounding keeps them so.
proof fn Allowance.rounding_keeps_causes(
  self,
  lines: [Line],
  messages: [Message],
  all: [Bound],
  chosen: Clocks,
  times: [Offset],
) {
  require trial.is_in_order(lines), times.size == lines.size
  require @is_stated_by(lines, messages, all), chosen.meets_all(all)
  require every line in lines { lines.size + line.stretch < chosen.offsets.size }
  require every bound in all {
    bound.earlier < chosen.offsets.size and bound.later < chosen.offsets.size
  }

  require if @reference is some(stretch) { lines.size + stretch < chosen.offsets.size }
  require every at in 0..lines.size { is_nearest(true_time(lines, chosen, at), times[at]) }
  claim order.keeps_causes(lines, messages, times)

  shift = if @reference is some(stretch) { chosen.of(lines.size + stretch) } else { 0 }
  moved = Clocks { offsets: chosen.offsets.map(offset => offset - shift) }
  prove moved.meets_all(all)
  prove every at in 1..lines.size {
    if lines[at - 1].log == lines[at].log {
      true_time(lines, moved, at - 1) <= true_time(lines, moved, at)
    }
  }
}
