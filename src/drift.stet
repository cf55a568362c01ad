// Bounds the offsets of clocks that drift. Each line then has an offset of its own, and so does
// each startup. These are the *points*, and `bounds` takes each for a clock.
import ./bounds { Anchor, Bound, Clocks, Estimate, Offset }
import ./links { Conflict, Link, are_among }
import ./messages { Message }
import ./order
import ./trial { Line, Trial }

part drift_rules, proofs/drift

pub const max_ppm = 100_000

pub type Ppm = Int where 0 <= it <= max_ppm

// A drift of 1 ppm is two ticks in each ms. So every limit is a whole and even number of ticks, and
// halfway between two limits is exact too.
const ticks_per_ms = 2_000_000
const ticks_per_ppm = 2

// How far the offset of each stretch but the reference may wander.
pub data Allowance { ppm: Ppm, reference: Size? }

// A line's point is its index, and the startups' points follow those.
fn startup(lines: [Line], stretch: Size) -> Size { lines.size + stretch }

fn point_count(trial: Trial) -> Size { trial.lines.size + trial.stretches.size }

// The two bounds that tie a line's offset to the one before it in its stretch.
fn Allowance.ties(self, lines: [Line], at: Size) -> [Bound; 2] {
  claim every truth: Clocks {
    if @is_anchored(lines, truth) {
      (truth.meets(result[0]) and truth.meets(result[1])) == @is_kept_at(lines, truth, at)
    }
  }

  line = lines[at]
  start = startup(lines, line.stretch)

  // The reference's lines are all tied straight to its startup, so a search reaches them at once.
  (previous, elapsed) = if line.stretch == @reference {
    (start, 0)
  } else if at > 0 and lines[at - 1].stretch == line.stretch {
    (Size(at - 1), line.time - lines[at - 1].time)
  } else {
    (start, line.time)
  }

  gap = -Offset(elapsed) * @ppm * ticks_per_ppm
  [Bound { earlier: previous, later: at, gap }, Bound { earlier: at, later: previous, gap }]
}

// The points that the link leads from and to.
pub fn route(lines: [Line], link: Link) -> (Size, Size) {
  match link.kind {
    :message => (link.before, link.after)
    :reboot => (link.before, startup(lines, lines[link.after].stretch))
  }
}

fn bound_of(lines: [Line], link: Link) -> Bound {
  claim link.is_within(lines)
  claim every truth: Clocks { truth.meets(result) == is_met(lines, truth, link) }

  (earlier, later) = route(lines, link)
  Bound { earlier, later, gap: link.bound(lines).gap * ticks_per_ms }
}

// Each link's bound has the link's own index.
fn Allowance.bounds(self, lines: [Line], links: [Link]) -> List<Bound> {
  claim result.size >= links.size and every link in links { link.is_within(lines) }
  claim every truth: Clocks {
    every at, link in links { truth.meets(result[at]) == is_met(lines, truth, link) }
  }

  claim every truth: Clocks {
    if @is_anchored(lines, truth) {
      @is_kept(lines, truth) == every at in links.size..result.size { truth.meets(result[at]) }
    }
  }

  var all = links.map(link => bound_of(lines, link))
  all.reserve(2 * lines.size)
  for at in 0..lines.size {
    invariant every truth: Clocks {
      if @is_anchored(lines, truth) {
        (every done in 0..at { @is_kept_at(lines, truth, done) })
          == every i in links.size..all.size { truth.meets(all[i]) }
      }
    }

    all.extend(@ties(lines, at))
  }

  all
}

// Returns offsets for the points that fit all the links, or fails with a Conflict.
pub fn Allowance.solve(self, trial: Trial, links: [Link]) -> List<Offset> {
  claim if fails found {
    are_among(trial.lines, links, found.steps) and @no_clocks_fit(trial.lines, found.steps)
  }

  all = @bounds(trial.lines, links)
  start = @reference.map(stretch => startup(trial.lines, stretch))
  bounds.solve(all, point_count(trial), start) catch found {
    steps = found.steps.filter(at => at < links.size).map(at => links[at])
    first = steps.find_min_by(link => link.before) else panic("ties alone never conflict")
    fail Conflict { steps: steps[first..] + steps[..first], miss_ms: ceiling_ms(found.miss(all)) }
  }
}

// Returns none if some clocks within the allowance fit all the links.
pub fn Allowance.conflict(self, trial: Trial, links: [Link]) -> Conflict? {
  claim if result is some(found) {
    are_among(trial.lines, links, found.steps) and @no_clocks_fit(trial.lines, found.steps)
  }

  _ = @solve(trial, links) catch found { return found }
  none
}

// The least drift that lets some clocks fit the logs, or none if even the most doesn't.
pub fn least_ppm(trial: Trial, messages: [Message], reference: Size?) -> Ppm? {
  claim every ppm: Ppm {
    if ppm < (result else (max_ppm + 1)) {
      Allowance { ppm, reference }.is_too_small(trial.lines, messages)
    }
  }

  all = links.all(trial.lines, messages)
  if Allowance { ppm: max_ppm, reference }.conflict(trial, all) is not none { return none }

  var low = 0, high = max_ppm
  while low < high {
    invariant every ppm: Ppm {
      if ppm < low {
        Allowance { ppm, reference }.is_too_small(trial.lines, messages)
      }
    }

    ppm = Ppm((low + high) / 2)
    if Allowance { ppm, reference }.conflict(trial, all) is none {
      high = ppm
    } else {
      low = ppm + 1
    }
  }

  Ppm(high)
}

// Returns each line's offset in ms, with its limits rounded outward, and each line's merged time.
// Those count from the line `zero`, or else from the reference's startup. The guide is what `solve`
// returned.
pub fn Allowance.estimate(
  self,
  trial: Trial,
  messages: [Message],
  guide: [Offset],
  zero: Size? = none,
) -> (List<Estimate>, List<Offset>) {
  require if @reference is some(stretch) { stretch < trial.stretches.size }
  claim if zero is some(at) { result.1.get(at) == 0 }
  claim order.keeps_causes(trial.lines, messages, result.1)
  claim result.0.size == trial.lines.size
    and every at, line in trial.lines { result.1[at] == line.time + result.0[at].offset }

  claim if @reference is not none {
    @are_lines_honest(trial.lines, messages, zero, result.0, result.1)
  }

  lines = trial.lines
  all_links = links.all(lines, messages)
  all = @bounds(lines, all_links)
  prove @is_stated_by(lines, messages, all)

  // Bounds are only on differences, so any point can be the anchor, and the reference stays steady.
  anchor = match zero {
    some(at) => some(Anchor { clock: at, offset: -Offset(lines[at].time) * ticks_per_ms })
    none => @reference.map(stretch => Anchor { clock: startup(lines, stretch) })
  }

  can_pin = List.filled_by(all.size, at => all_links.get(at)?.kind != :reboot)
  exact = bounds.estimate(all, can_pin, point_count(trial), anchor, guide)
  estimates = exact[..lines.size].map(rounded)
  times = List.filled_by(lines.size, at => lines[at].time + estimates[at].offset)

  spec chosen = Clocks { offsets: exact.map(each => each.offset + 0) }
  proof @rounding_keeps_causes(lines, messages, all, chosen, times)
  if @reference is not none and anchor is some(given) {
    prove every truth: Clocks {
      if @is_possible(lines, messages, truth) {
        every at, each in exact { each.allows(truth.of(at) - true_zero(lines, truth, zero)) }
      }
    } by {
      @limits_are_sure(lines, messages, all, zero, given, exact, truth)
    }

    prove every at, estimate in estimates { @has_limits(lines, messages, zero, at, estimate) } by {
      @limits_round_outward(lines, messages, all, exact.size, zero, given, at, exact[at], estimate)
    }
  }

  (estimates, times)
}

fn rounded(exact: Estimate) -> Estimate {
  claim is_rounded(exact, result)

  Estimate {
    offset: nearest_ms(exact.offset),
    low: exact.low.map(floor_ms),
    high: exact.high.map(ceiling_ms),
  }
}

fn floor_ms(ticks: Offset) -> Offset { ticks.floor_div(ticks_per_ms) }

fn ceiling_ms(ticks: Offset) -> Offset { -floor_ms(-ticks) }

// A half goes down, on both sides of zero.
fn nearest_ms(ticks: Offset) -> Offset { ceiling_ms(ticks - ticks_per_ms / 2) }
