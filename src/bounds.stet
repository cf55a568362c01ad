// Solves bounds on the differences between clocks' offsets. It knows nothing of logs.
//
// A caller first runs `solve`, which finds some offsets that meet every bound, or else a Loop.
// `estimate` takes those offsets as its *guide*. It finds each clock's limits and puts the clock
// halfway between them, and pinning.stet chooses offsets for the clocks that lack one.
//
// All of that is done by raising offsets as far as the bounds force them, in one of three ways:
// - `sweep` goes through every bound until nothing changes. It's the simplest, but a chain that
//   zigzags through the list takes a pass for each turn. `conflict` and `finish` use it.
// - `Search.spread` follows just the bounds of the clocks that rose, and is usually the quickest.
//   `solve` uses it, and so does `lowest`, which lets it give up.
// - `Guided.spread` follows each clock's bounds only once, but needs a guide, so it can't find a
//   Loop. `lowest` uses it once a search has given up, and pinning always does.
//
// All three are proved to raise no offset further than it's forced, so the limits are sure. Only
// `sweep` is proved to leave every bound met, which shows that the limits are tight and the chosen
// offsets fit. So `lowest` and `fill_in` end with one, by calling `finish`. No proof rests on the
// guide, on where a clock is pinned, or on how a Loop was found, since `Loop.check` tests each one.
import graph

part sweep, search, guided, pinning, proofs/bounds

// Most searches follow each bound once or twice. One that needs this many is better off guided.
const max_steps_per_bound = 8

// A chain of reboots adds up many uptimes, so an Int may be too small.
pub type Offset = i128

// Says that the offset of the clock `later` is at least that of `earlier`, plus `gap`.
pub data Bound { earlier: Size, later: Size, gap: Offset }

// The indexes of some bounds that can't all hold. Each starts at the clock where the one before it
// ends, the first starts where the last ends, and their gaps add up to more than zero.
pub data Loop { steps: List<Size> }

// The offset that was chosen for a clock, and the least and the most that it could be.
// A limit is none if the bounds set none.
pub data Estimate { offset: Offset, low: Offset?, high: Offset? }

// The one clock whose offset is given. The others' are worked out from it.
pub data Anchor { clock: Size, offset: Offset = 0 }

pub spec fn Bound.is_met_by(self, offsets: [Offset]) -> Bool {
  @earlier < offsets.size and @later < offsets.size and offsets[@later] >= offsets[@earlier] + @gap
}

spec fn Bound.is_met_if_known(self, offsets: [Offset?]) -> Bool {
  if @earlier >= offsets.size { return false }
  start = offsets[@earlier] else return true
  @later < offsets.size and offsets[@later] is some(end) and end >= start + @gap
}

spec fn Bound.is_met_if_end_known(self, offsets: [Offset?]) -> Bool {
  if @later >= offsets.size { return false }
  end = offsets[@later] else return true
  @earlier < offsets.size and offsets[@earlier] is some(start) and end >= start + @gap
}

// Any offsets at all, of any size, such as the true ones.
pub spec data Clocks { offsets: List<Int> }

pub spec fn Clocks.of(self, clock: Int) -> Int { @offsets.get(clock) else 0 }

pub spec fn Clocks.meets(self, bound: Bound) -> Bool {
  @of(bound.later) >= @of(bound.earlier) + bound.gap
}

pub spec fn Clocks.meets_all(self, bounds: [Bound]) -> Bool {
  every bound in bounds { @meets(bound) }
}

pub spec fn Clocks.holds(self, anchor: Anchor) -> Bool { @of(anchor.clock) == anchor.offset }

spec fn Clocks.is_above(self, lows: [Offset?]) -> Bool {
  every clock in 0..lows.size {
    if lows[clock] is some(low) { @of(clock) >= low }
  }
}

spec fn Clocks.is_below(self, highs: [Offset?]) -> Bool {
  every clock in 0..highs.size {
    if highs[clock] is some(high) { @of(clock) <= high }
  }
}

spec fn Clocks.mirrored(self) -> Clocks {
  claim every clock: Size { result.of(clock) == -@of(clock) }

  Clocks { offsets: @offsets.map(offset => -offset) }
}

pub spec fn Clocks.is_within(self, estimates: [Estimate]) -> Bool {
  every clock in 0..estimates.size {
    (if estimates[clock].low is some(low) { @of(clock) >= low })
      and (if estimates[clock].high is some(high) { @of(clock) <= high })
  }
}

spec fn is_between(low: Offset?, offset: Int, high: Offset?) -> Bool {
  (if low is some(least) { offset >= least }) and if high is some(most) { offset <= most }
}

pub spec fn Estimate.allows(self, offset: Int) -> Bool { is_between(@low, offset, @high) }

// Whether some offsets meet the bounds and the anchor, and give the clock this one.
pub spec fn can_be_at(bounds: [Bound], anchor: Anchor, clock: Int, offset: Int) -> Bool {
  opaque

  any truth: Clocks {
    truth.meets_all(bounds) and truth.holds(anchor) and truth.of(clock) == offset
  }
}

// The most that the chosen offset can be wrong by, or none if there's no limit.
pub fn Estimate.uncertainty(self) -> Offset? {
  claim (result is none) == (@low is none or @high is none)
  claim if result is some(most) and @low is some(low) and @high is some(high) {
    every truth: Offset {
      if low <= truth <= high { -most <= truth - @offset <= most }
    }
  }

  // It's no more than it has to be: one of the limits is that far away.
  claim if result is some(most) and @low is some(low) and @high is some(high) {
    @offset - most == low or @offset + most == high
  }

  max(@offset - try @low, try @high - @offset)
}

// How far the loop puts a clock after itself. `bounds` are those that it was found among.
pub fn Loop.miss(self, bounds: [Bound]) -> Offset {
  var total = Offset(0)
  for at in @steps { total += bounds[at].gap }
  total
}

// Returns none if some offsets meet every bound. It agrees with `solve` on whether there's a Loop,
// but of several it may find another one, since it sweeps. Very long chains make it slow.
pub fn conflict(bounds: [Bound], clocks: Size) -> Loop? {
  claim if result is some(found) {
    every at in found.steps { at < bounds.size }
  }

  claim if result is some(found) {
    every truth: Clocks { not truth.meets_all(found.steps.map(at => bounds[at])) }
  }

  var offsets = List<Offset?>.filled(clocks, 0)
  found = try sweep(bounds, edit offsets)
  found.check(bounds)
  found
}

// Returns some offsets that meet every bound, or fails with a Loop. It suits very many clocks, and
// is quickest if it starts at the one that has the most bounds.
pub fn solve(bounds: [Bound], clocks: Size, start: Size?) -> List<Offset> {
  claim if fails found {
    every at in found.steps { at < bounds.size }
  }

  claim if fails found {
    every truth: Clocks { not truth.meets_all(found.steps.map(at => bounds[at])) }
  }

  var search = Search(bounds, clocks), offsets = List<Offset?>.filled(clocks, none)
  for turn in 0..clocks {
    clock = (turn + (start else 0)) % clocks
    if offsets[clock] is not none { continue }

    offsets[clock] = 0
    outcome = search.spread([clock], edit offsets) catch found {
      found.check(bounds)
      fail found
    }

    spread = outcome else panic("a search with no limit doesn't give up")

    // No bound leads here from the clocks of an earlier search, so these can all move back.
    offsets[clock] = -spread.excess
    for at in spread.reached { offsets[at] = offsets[at].map(ms => ms - spread.excess) }
  }

  offsets.map(offset => offset else panic("every clock was searched"))
}

// Neither sweeps nor searches are proved to find a real loop, so each is checked before it's used.
fn Loop.check(self, bounds: [Bound]) {
  claim every at in @steps { at < bounds.size }
  claim every truth: Clocks { not truth.meets_all(@steps.map(at => bounds[at])) }

  if not is_impossible(@steps.map(at => bounds[at])) {
    panic("a loop that raises itself gains time")
  }
}

// Whether the steps lead from a clock back to itself, and put it after itself.
fn is_impossible(steps: [Bound]) -> Bool {
  claim if result {
    every truth: Clocks { not truth.meets_all(steps) }
  }

  first = steps.first() else return false
  var clock = first.earlier, total = Offset(0)
  for step in steps {
    invariant every truth: Clocks {
      if truth.meets_all(steps) { truth.of(clock) >= truth.of(first.earlier) + total }
    }

    if step.earlier != clock { return false }
    clock = step.later
    total += step.gap
  }

  clock == first.earlier and total > 0
}

// Estimates each clock's offset, given the anchor's. The guide is what `solve` returned.
// `can_pin` says of each bound whether a clock that lacks a limit should sit against it.
pub fn estimate(
  bounds: [Bound],
  can_pin: [Bool],
  clocks: Size,
  anchor: Anchor?,
  guide: [Offset],
) -> List<Estimate> {
  claim result.size == clocks
  claim if anchor is some(given) {
    given.clock < clocks and result[given.clock].offset == given.offset
  }

  claim every bound in bounds { bound.is_met_by(result.map(each => each.offset)) }
  claim every truth: Clocks {
    if truth.meets_all(bounds) and anchor is some(given) and truth.holds(given) {
      truth.is_within(result)
    }
  }

  claim every found in result {
    if anchor is not none and found.low is some(low) and found.high is some(high) { low <= high }
  }

  // No narrower limits are sure, since a clock could be anywhere between them.
  claim if anchor is some(given) {
    every clock in 0..clocks {
      every offset: Offset {
        if result[clock].allows(offset) { can_be_at(bounds, given, clock, offset) }
      }
    }
  }

  var known = List<Offset?>.filled(clocks, none)
  if anchor is some(given) { known[given.clock] = given.offset }
  lows = lowest(bounds, guide, known)
  highs = highest(bounds, guide, known)

  // The lows meet the bounds together, and so do the highs, so the points halfway between do too.
  var middles = List<Offset?>.filled(clocks, none)
  if anchor is some(given) {
    // Any other clock is left until last, so that it's in nobody's way.
    for clock, is_joined in joined_to(given.clock, bounds, can_pin, clocks) {
      if is_joined { middles[clock] = halfway(lows[clock], highs[clock]) }
    }
  }

  offsets = fill_in(bounds, can_pin, guide, middles)
  if anchor is some(given) {
    if offsets[given.clock] != given.offset { panic("filling in leaves the known offsets alone") }

    // The chosen offsets are between the limits.
    spec chosen = Clocks { offsets: offsets.map(offset => offset + 0) }
    prove chosen.meets_all(bounds) and chosen.is_above(known) and chosen.is_below(known)
    prove chosen.is_above(lows) and chosen.is_below(highs)

    prove every clock in 0..clocks {
      every offset: Offset {
        if is_between(lows[clock], offset, highs[clock]) { can_be_at(bounds, given, clock, offset) }
      }
    } by {
      limits_are_reached(bounds, offsets, lows, highs, given, clock, offset)
    }
  }

  List.filled_by(clocks, at => Estimate { offset: offsets[at], low: lows[at], high: highs[at] })
}

// This has to round the same way on both sides of zero, or it could break a bound by one.
fn halfway(low: Offset?, high: Offset?) -> Offset? { (try low + try high).floor_div(2) }

fn known_clocks(offsets: [Offset?]) -> List<Size> {
  List<Size>.filled_by(offsets.size, clock => clock).filter(clock => offsets[clock] is not none)
}

// Adds the lower limits that the known offsets put on the others.
fn lowest(bounds: [Bound], guide: [Offset], known: [Offset?]) -> List<Offset?> {
  claim result.size == known.size
  claim every bound in bounds { bound.is_met_if_known(result) }
  claim every clock in 0..known.size {
    if known[clock] is some(given) { result[clock] is some(low) and low >= given }
  }

  claim every truth: Clocks {
    if truth.meets_all(bounds) and truth.is_above(known) { truth.is_above(result) }
  }

  starts = known_clocks(known)
  var offsets = copy known, search = Search(bounds, known.size)
  spread = search.spread(starts, edit offsets, max_steps_per_bound * bounds.size) catch _ {
    panic("the bounds were checked for conflicts")
  }

  // A plain search is usually the quicker, but it may raise the same clocks over and over.
  if spread is none {
    offsets = known
    Guided { bounds, index: take search.index, guide }.spread(starts, edit offsets, _ => true)
  }

  finish(bounds, edit offsets)
  offsets
}

// Adds the upper limits, which are the lower ones if time runs backward.
fn highest(bounds: [Bound], guide: [Offset], known: [Offset?]) -> List<Offset?> {
  claim result.size == known.size
  claim every bound in bounds { bound.is_met_if_end_known(result) }
  claim every clock in 0..known.size {
    if known[clock] is some(given) { result[clock] is some(high) and high <= given }
  }

  claim every truth: Clocks {
    if truth.meets_all(bounds) and truth.is_below(known) { truth.is_below(result) }
  }

  mirrored_known = negated(known)
  mirrored_lows = lowest(mirrored(bounds), guide.map(ms => -ms), mirrored_known)

  // Negating offsets that meet the bounds gives offsets that meet the mirrored ones.
  prove every truth: Clocks {
    if truth.meets_all(bounds) and truth.is_below(known) {
      truth.mirrored().is_above(mirrored_lows)
    }
  }

  negated(mirrored_lows)
}

fn mirrored(bounds: [Bound]) -> List<Bound> {
  bounds.map(bound => Bound { ..bound, earlier: bound.later, later: bound.earlier })
}

fn negated(offsets: [Offset?]) -> List<Offset?> { offsets.map(known => known.map(ms => -ms)) }

fn loop_through(bounds: [Bound], raised_by: [Size?], start: Size) -> List<Size> {
  var steps = List<Size>(), clock = start
  loop {
    at = raised_by[clock] else panic("every clock on a loop was raised")
    steps.push(at)
    clock = bounds[at].earlier
    if clock == start { return steps.reversed() }
  }
}
