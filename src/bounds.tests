import random

const clock_count = 4

type SmallClock = Int where 0 <= it < clock_count
type SmallGap = Int where -9 <= it <= 3
data SmallBound { earlier: SmallClock, later: SmallClock, gap: SmallGap }

fn widened(small: [SmallBound]) -> List<Bound> {
  small.map(each => Bound { earlier: each.earlier, later: each.later, gap: each.gap })
}

// The Floyd-Warshall algorithm: gaps[a][b] is the most that any chain of bounds puts b after a.
fn longest_gaps(bounds: [Bound]) -> List<List<Offset?>> {
  var gaps = List.filled(clock_count, List<Offset?>.filled(clock_count, none))
  for clock in 0..clock_count { gaps[clock][clock] = 0 }
  for bound in bounds {
    gaps[bound.earlier][bound.later] =
      max(gaps[bound.earlier][bound.later] else bound.gap, bound.gap)
  }

  for via in 0..clock_count {
    for a in 0..clock_count {
      for b in 0..clock_count {
        first = gaps[a][via] else continue
        second = gaps[via][b] else continue
        gaps[a][b] = max(gaps[a][b] else (first + second), first + second)
      }
    }
  }

  gaps
}

fn estimates_of(bounds: [Bound], clocks: Size, anchor: Anchor?) -> List<Estimate> {
  estimate(bounds, bounds.map(_ => true), clocks, anchor, solve(bounds, clocks, none))
}

fn conflict_by_search(bounds: [Bound], clocks: Size, start: Size?) -> Loop? {
  _ = solve(bounds, clocks, start) catch found { return found }
  none
}

fn expect_loop(bounds: [Bound], found: Loop) {
  steps = found.steps.map(at => bounds[at])
  for at, step in steps { expect step.later == steps[(at + 1) % steps.size].earlier }
  expect steps.sum(step => Int(step.gap)) > 0
  expect Set.of(steps.map(step => step.later)).size == steps.size
}

test "finds offsets that meet the bounds, or a loop that shows why there are none" (
  small: List<SmallBound>,
  reference: SmallClock?,
) {
  bounds = widened(small)
  searched = conflict_by_search(bounds, clock_count, reference)
  if conflict(bounds, clock_count) is some(found) {
    expect_loop(bounds, found)
    expect_loop(bounds, searched else panic("the search missed a loop"))
    return
  }

  expect searched is none
  anchor = reference.map(clock => Anchor { clock })
  offsets = estimates_of(bounds, clock_count, anchor).map(each => each.offset)
  for bound in bounds {
    expect offsets[bound.later] >= offsets[bound.earlier] + bound.gap
  }
}

test "the limits are exact, and the offset is halfway between them" (
  small: List<SmallBound>,
  reference: SmallClock,
  offset: Int,
) {
  var bounds = List<Bound>()
  for bound in widened(small) {
    if conflict(bounds + [bound], clock_count) is none { bounds.push(bound) }
  }

  gaps = longest_gaps(bounds)
  for clock, found in estimates_of(bounds, clock_count, Anchor { clock: reference, offset }) {
    expect found.low == gaps[reference][clock].map(gap => offset + gap)
    expect found.high == gaps[clock][reference].map(gap => offset - gap)
    if found.low is some(low) and found.high is some(high) {
      expect (high - found.offset) - (found.offset - low) is 0 | 1
      expect found.uncertainty() == high - found.offset
    } else {
      expect found.uncertainty() is none
    }
  }
}

test "a clock that's bounded on one side or by neither sits against its neighbor" {
  bounds = [
    Bound { earlier: 0, later: 1, gap: 100 },
    Bound { earlier: 2, later: 1, gap: 30 },
    Bound { earlier: 3, later: 0, gap: -7 },
  ]
  expect estimates_of(bounds, 4, Anchor { clock: 0 }) == [
    Estimate { offset: 0, low: 0, high: 0 },
    Estimate { offset: 100, low: 100, high: none },
    Estimate { offset: 70, low: none, high: none },
    Estimate { offset: 7, low: none, high: 7 },
  ]
}

test "a clock is limited by a chain through others that are pinned long after it" {
  // Clocks 1 to 39 are pinned one at a time, by a zigzag, and clock 40 in the first turn or the
  // third.
  zigzag = List.filled_by(39, at => if at % 2 == 0 {
    Bound { earlier: at, later: at + 1, gap: 0 }
  } else {
    Bound { earlier: at + 1, later: at, gap: 0 }
  })

  bounds = zigzag + [
    Bound { earlier: each(0, 2), later: 40, gap: 0 },
    Bound { earlier: 0, later: 39, gap: 5 },
    Bound { earlier: 39, later: 40, gap: 7 },
  ]
  can_pin = bounds.map(bound => bound.gap == 0)
  found = estimate(bounds, can_pin, 41, Anchor { clock: 0 }, solve(bounds, 41, none))
  expect found.map(each => each.offset) == List.filled(39, Offset(0)) + [5, 12]
}

test "a loop whose gaps add up to zero can be met, and one millisecond more can't" {
  there = Bound { earlier: 0, later: 1, gap: 5 }
  expect estimates_of([there, Bound { earlier: 1, later: 0, gap: -5 }], 2, Anchor {
    clock: 0,
  })[1].offset == 5

  expect conflict([there, Bound { earlier: 1, later: 0, gap: -4 }], 2) is not none
}

test "gaps may add up to more than an Int holds" {
  gap = Offset(Int.max_value())
  bounds = [Bound { earlier: 1, later: 2, gap }, Bound { earlier: 0, later: 1, gap }]
  expect estimates_of(bounds, 3, Anchor { clock: 0 }).map(each => each.offset) == [0, gap, 2 * gap]
}

test "a search that runs out of steps says so" {
  chain = List.filled_by(3, at => Bound { earlier: at, later: at + 1, gap: 10 })
  var offsets: List<Offset?> = [0, none, none, none], search = Search(chain, 4)
  expect search.spread([0], edit offsets, 2) is none
  expect offsets == [0, 10, 20, none]
}

// Pins the clocks that the known ones lead to at their lower limits, which sweeps find afresh.
fn pinned_early(bounds: [Bound], can_pin: [Bool], known: [Offset?]) -> List<Offset?> {
  var pinning = List<Bound>(), reached = copy known, lows = copy known
  for at, bound in bounds {
    if can_pin[at] { pinning.push(bound) }
  }

  expect sweep(pinning, edit reached) is none and sweep(bounds, edit lows) is none
  List<Offset?>.filled_by(known.size, clock => if reached[clock] is none {
    none
  } else {
    lows[clock]
  })
}

// Does that with time running forward and backward in turn.
fn pinned_by_sweeps(bounds: [Bound], can_pin: [Bool], known: [Offset?]) -> List<Offset?> {
  early = pinned_early(bounds, can_pin, known)
  late = negated(pinned_early(mirrored(bounds), can_pin, negated(early)))
  if late == known { late } else { pinned_by_sweeps(bounds, can_pin, late) }
}

// The last sweep of `lowest` would hide a search that stopped too soon, so this runs one by itself.
test "searches agree with sweeps on larger sets of bounds" {
  var rng = random.new(1), conflicts = 0
  for _ in 0..500 {
    count = Size(2 + rng.below(30))
    truth = List.filled_by(count, _ => rng.below(1000))
    bounds = List.filled_by(rng.below(4 * count), _ => {
      earlier = Size(rng.below(count))
      later = Size(rng.below(count))
      Bound { earlier, later, gap: truth[later] - truth[earlier] + 3 - rng.below(20) }
    })

    start = Size(rng.below(count))
    if conflict_by_search(bounds, count, start) is some(found) {
      expect_loop(bounds, found)
      conflicts += 1
      continue
    }

    expect conflict(bounds, count) is none
    known = List<Offset?>.filled_by(count, clock => if clock == start { 0 } else { none })
    var searched = copy known, swept = copy known, search = Search(bounds, count)
    expect search.spread([start], edit searched) is not none
    expect sweep(bounds, edit swept) is none and searched == swept

    guide = solve(bounds, count, Size(rng.below(count)))
    for bound in bounds {
      expect guide[bound.later] >= guide[bound.earlier] + bound.gap
    }

    var guided = copy known
    Guided(bounds, guide).spread([start], edit guided, _ => true)
    expect guided == swept

    can_pin = bounds.map(_ => rng.below(2) == 0)
    filled = fill_in(bounds, can_pin, guide, known)
    for clock, offset in pinned_by_sweeps(bounds, can_pin, known) {
      if offset is not none { expect filled[clock] == offset }
    }
  }

  expect 50 < conflicts < 400
}

// A zigzag takes a turn for each clock, and the other bounds join clocks whose turns are far apart.
test "many turns at once agree with one at a time" {
  var rng = random.new(2)
  for _ in 0..200 {
    count = Size(2 + rng.below(60))
    var bounds = List.filled_by(count - 1, at => {
      Bound { earlier: at + at % 2, later: at + 1 - at % 2, gap: -rng.below(20) }
    })

    for _ in 0..rng.below(2 * count) {
      bounds.push(Bound {
        earlier: Size(rng.below(count)),
        later: Size(rng.below(count)),
        gap: -rng.below(20),
      })
    }

    can_pin = List.filled_by(bounds.size, at => at < count - 1)
    var known = List<Offset?>.filled(count, none)
    known[rng.below(count)] = 0
    expect fill_in(bounds, can_pin, solve(bounds, count, none), known)
      == pinned_by_sweeps(bounds, can_pin, known).filter_map(each => each)
  }
}
