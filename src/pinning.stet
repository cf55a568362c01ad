// Chooses offsets for the clocks that lack a limit. A clock is *pinned* once it has been given one.
// Only some bounds can pin a clock, by pulling it up against one that's already pinned. The others
// just limit where it may sit.
part of bounds

type Standing =
  | distant  // its turn is a long way off
  | near     // its turn is soon, or it has none
  | open     // its limit is being worked out
  | pinned

// The pinned clocks' offsets, and the lower limits that have been found for the rest. With mirrored
// bounds, they're the negated offsets and upper limits.
type Side { search: read Guided, limits: List<Offset?> }

type Layout { low: Side, high: Side, standings: List<Standing> }

// Whether chains of the bounds that can pin a clock, in either direction, join each to this one.
fn joined_to(clock: Size, bounds: [Bound], can_pin: [Bool], clocks: Size) -> List<Bool> {
  var sets = graph.UnionFind.new()
  for at, bound in bounds {
    if can_pin[at] { _ = sets.union(bound.earlier, bound.later) }
  }

  labels = sets.labels(clocks)
  labels.map(label => label == labels[clock])
}

// Puts the clocks of each turn at their lower limits, or for every other turn their upper ones.
fn fill_in(bounds: [Bound], can_pin: [Bool], guide: [Offset], known: [Offset?]) -> List<Offset> {
  claim result.size == known.size
  claim every bound in bounds { bound.is_met_by(result) }

  mirror = mirrored(bounds)
  mirrored_guide = guide.map(ms => -ms)
  forward = Guided(bounds, guide)
  backward = Guided(mirror, mirrored_guide)
  var layout = Layout {
    low: Side { search: forward, limits: known },
    high: Side { search: backward, limits: negated(known) },
    standings: known.map(offset => if offset is none { Standing.near } else { Standing.pinned }),
  }

  layout.take_turns(turns_from(known, forward, backward, can_pin))
  layout.pin_rest()

  var offsets = List<Offset?>.filled_by(known.size, clock => layout.low.limits[clock])
  finish(bounds, edit offsets)
  offsets.map(offset => offset else panic("every clock has been pinned"))
}

// Lists the unknown clocks that the known ones lead to by bounds that can pin them, then those
// that lead to any of these, and so on, forward and backward in turn.
fn turns_from(
  known: [Offset?],
  forward: Guided,
  backward: Guided,
  can_pin: [Bool],
) -> List<List<Size>> {
  var turns = List<List<Size>>(), fresh = known_clocks(known)
  var is_left = known.map(offset => offset is none)
  while not fresh.is_empty() {
    later = forward.walk(fresh, (at, end) => can_pin[at] and replace(edit is_left[end], false))
    fresh.extend(later)
    fresh = backward.walk(fresh, (at, end) => can_pin[at] and replace(edit is_left[end], false))
    turns.push(later)
    turns.push(fresh)
  }

  turns
}

// Updating every limit at every turn would be slow, and a distant clock seldom matters. So this
// takes many turns at once. If that leaves no room for some clock, it tries fewer, and looks
// further ahead. The result is the same, since a clock that's put short of its real limit never
// leaves room.
fn Layout.take_turns(edit self, turns: [List<Size>]) {
  var done = 0, stride = turns.size, foresight = 2
  while done < turns.size {
    stride = min(stride, turns.size - done)
    var attempt = copy self
    attempt.hurry(turns, done, done + stride, foresight)
    attempt.update_limits()
    if attempt.low.has_room() {
      self = attempt
      done += stride
      stride *= 2
    } else {
      if stride == 1 { panic("a turn that starts from the real limits leaves room") }

      // An attempt that's kept brings the real limits with it. Until then there are none, since the
      // first attempt usually works without them.
      if done == 0 { @update_limits() }
      stride /= 2
      foresight += 1
    }
  }
}

// Takes the turns from `start` up to `end`. Each heeds only the clocks of the next `foresight`.
fn Layout.hurry(edit self, turns: [List<Size>], start: Size, end: Size, foresight: Size) {
  for clocks in turns[min(start + foresight, turns.size)..] {
    mark(clocks, :distant, edit @standings)
  }

  for turn in start..end {
    if turns.get(turn + foresight) is some(coming) { mark(coming, :near, edit @standings) }
    if turn % 2 == 0 {
      @low.pin(turns[turn], edit @high, edit @standings)
    } else {
      @high.pin(turns[turn], edit @low, edit @standings)
    }
  }
}

fn Layout.unpinned(self) -> List<Size> {
  List<Size>
    .filled_by(@standings.size, clock => clock)
    .filter(clock => @standings[clock] != :pinned)
}

fn Layout.update_limits(edit self) {
  rest = @unpinned()
  @low.update(rest, @high.search, edit @standings)
  @high.update(rest, @low.search, edit @standings)
}

// Nothing pins the rest, so any offsets that fit will do. The guide's do, if they're moved back
// until no pinned clock is behind them, and then raised to their limits.
fn Layout.pin_rest(edit self) {
  var shift = Offset(0)
  for clock, limit in @low.limits {
    if limit is some(offset) { shift = min(shift, offset - @low.search.guide[clock]) }
  }

  for clock in @unpinned() { @low.tighten(clock, @low.search.guide[clock] + shift) }
}

fn Side.pin(edit self, clocks: [Size], edit other: Side, edit standings: List<Standing>) {
  @update(clocks, other.search, edit standings)
  mark(clocks, :pinned, edit standings)
  for clock in clocks { other.limits[clock] = @limits[clock].map(ms => -ms) }
}

// Raises the clocks' limits by every chain from a pinned clock that avoids the distant ones.
fn Side.update(edit self, clocks: [Size], opposite: Guided, edit standings: List<Standing>) {
  // Works back to the pinned clocks, and opens those on the way.
  mark(clocks, :open, edit standings)
  opened = clocks + opposite.walk(clocks, (at, source) => {
    if standings[source] is :pinned and @limits[source] is some(offset) {
      bound = @search.bounds[at]
      @tighten(bound.later, offset + bound.gap)
    }

    if standings[source] is not :near { return false }
    standings[source] = :open
    true
  })

  @search.spread(opened, edit @limits, clock => standings[clock] is :open)
  mark(opened, :near, edit standings)
}

fn Side.tighten(edit self, clock: Size, least: Offset) {
  @limits[clock] = max(@limits[clock] else least, least)
}

// Whether no limit would move a pinned clock.
fn Side.has_room(self) -> Bool {
  not @search.bounds.any(bound => {
    @limits[bound.earlier] is some(start)
      and @limits[bound.later] is some(end)
      and end < start + bound.gap
  })
}

fn mark(clocks: [Size], standing: Standing, edit standings: List<Standing>) {
  for clock in clocks { standings[clock] = standing }
}
