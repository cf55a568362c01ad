import random

const clock_count = 4

type SmallClock = Int where 0 <= it < clock_count
type SmallGap = Int where -9 <= it <= 3
data SmallBound { earlier: SmallClock, later: SmallClock, gap: SmallGap }

fn widened(small: [SmallBound]) -> List<Bound> {
  small.map(each => Bound { earlier: each.earlier, later: each.later, gap: each.gap })
}

// The Floyd-Warshall algorithm: gaps[a][b] is the most that any chain of bounds puts b after a.
fn longest_gaps(bounds: [Bound]) -> List<List<Offset?>> {
  var gaps = List.filled(clock_count, List<Offset?>.filled(clock_count, none))
  for clock in 0..clock_count { gaps[clock][clock] = 0 }
  for bound in bounds {
    gaps[bound.earlier][bound.later] =
      max(gaps[bound.earlier][bound.later] else bound.gap, bound.gap)
  }

  for via in 0..clock_count {
    for a in 0..clock_count {
      for b in 0..clock_count {
        first = gaps[a][via] else continue
        second = gaps[via][b] else continue
        gaps[a][b] = max(gaps[a][b] else (first + second), first + second)
      }
    }
  }

  gaps
}

fn estimates_of(bounds: [Bound], clocks: Size, anchor: Anchor?) -> List<Estimate> {
  estimate(bounds, clocks, anchor, solve(bounds, clocks, none))
}

fn conflict_by_search(bounds: [Bound], clocks: Size, start: Size?) -> Loop? {
  _ = solve(bounds, clocks, start) catch found { return found }
  none
}

fn expect_loop(bounds: [Bound], found: Loop) {
  steps = found.steps.map(at => bounds[at])
  for at, step in steps { expect step.later == steps[(at + 1) % steps.size].earlier }
  expect steps.sum(step => Int(step.gap)) > 0
  expect Set.of(steps.map(step => step.later)).size == steps.size
}

test "finds offsets that meet the bounds, or a loop that shows why there are none" (
  small: List<SmallBound>,
  reference: SmallClock?,
) {
  bounds = widened(small)
  searched = conflict_by_search(bounds, clock_count, reference)
  if conflict(bounds, clock_count) is some(found) {
    expect_loop(bounds, found)
    expect_loop(bounds, searched else panic("the search missed a loop"))
    return
  }

  expect searched is none
  anchor = reference.map(clock => Anchor { clock })
  offsets = estimates_of(bounds, clock_count, anchor).map(each => each.offset)
  for bound in bounds {
    expect offsets[bound.later] >= offsets[bound.earlier] + bound.gap
  }
}

test "the limits are exact, and the offset is halfway between them" (
  small: List<SmallBound>,
  reference: SmallClock,
  offset: Int,
) {
  var bounds = List<Bound>()
  for bound in widened(small) {
    if conflict(bounds + [bound], clock_count) is none { bounds.push(bound) }
  }

  gaps = longest_gaps(bounds)
  for clock, found in estimates_of(bounds, clock_count, Anchor { clock: reference, offset }) {
    expect found.low == gaps[reference][clock].map(gap => offset + gap)
    expect found.high == gaps[clock][reference].map(gap => offset - gap)
    if found.low is some(low) and found.high is some(high) {
      expect (high - found.offset) - (found.offset - low) is 0 | 1
      expect found.uncertainty() == high - found.offset
    } else {
      expect found.uncertainty() is none
    }
  }
}

test "a clock that's bounded on one side or by neither sits against its neighbor" {
  bounds = [
    Bound { earlier: 0, later: 1, gap: 100 },
    Bound { earlier: 2, later: 1, gap: 30 },
    Bound { earlier: 3, later: 0, gap: -7 },
  ]
  expect estimates_of(bounds, 4, Anchor { clock: 0 }) == [
    Estimate { offset: 0, low: 0, high: 0 },
    Estimate { offset: 100, low: 100, high: none },
    Estimate { offset: 70, low: none, high: none },
    Estimate { offset: 7, low: none, high: 7 },
  ]
}

test "a loop whose gaps add up to zero can be met, and one millisecond more can't" {
  there = Bound { earlier: 0, later: 1, gap: 5 }
  expect estimates_of([there, Bound { earlier: 1, later: 0, gap: -5 }], 2, Anchor {
    clock: 0,
  })[1].offset == 5

  expect conflict([there, Bound { earlier: 1, later: 0, gap: -4 }], 2) is not none
}

test "gaps may add up to more than an Int holds" {
  gap = Offset(Int.max_value())
  bounds = [Bound { earlier: 1, later: 2, gap }, Bound { earlier: 0, later: 1, gap }]
  expect estimates_of(bounds, 3, Anchor { clock: 0 }).map(each => each.offset) == [0, gap, 2 * gap]
}

// Fills in by sweeps alone, with time running forward and backward in turn.
fn filled_by_sweeps(bounds: [Bound], known: [Offset?]) -> List<Offset?> {
  var offsets = copy known
  expect raise(bounds, edit offsets) is none
  while offsets.find(none) is some(unknown) {
    var opposites = negated(offsets)
    expect raise(mirrored(bounds), edit opposites) is none
    if negated(opposites) == offsets { opposites[unknown] = 0 }
    offsets = negated(opposites)
    expect raise(bounds, edit offsets) is none
  }

  offsets
}

// The last sweep of `lowest` would hide a search that stopped too soon, so this runs one by itself.
test "searches agree with sweeps on larger sets of bounds" {
  var rng = random.new(1), conflicts = 0
  for _ in 0..500 {
    count = Size(2 + rng.below(30))
    truth = List.filled_by(count, _ => rng.below(1000))
    bounds = List.filled_by(rng.below(4 * count), _ => {
      earlier = Size(rng.below(count))
      later = Size(rng.below(count))
      Bound { earlier, later, gap: truth[later] - truth[earlier] + 3 - rng.below(20) }
    })

    start = Size(rng.below(count))
    if conflict_by_search(bounds, count, start) is some(found) {
      expect_loop(bounds, found)
      conflicts += 1
      continue
    }

    expect conflict(bounds, count) is none
    known = List<Offset?>.filled_by(count, clock => if clock == start { 0 } else { none })
    var searched = copy known, swept = copy known, search = Search(bounds, count)
    _ = search.spread([start], edit searched)
    expect raise(bounds, edit swept) is none and searched == swept

    guide = solve(bounds, count, Size(rng.below(count)))
    for bound in bounds {
      expect guide[bound.later] >= guide[bound.earlier] + bound.gap
    }

    var guided = copy known
    _ = Guided(bounds, guide).spread([start], edit guided)
    expect guided == swept
    expect fill_in(bounds, guide, known) == filled_by_sweeps(bounds, known).filter_map(each => each)
  }

  expect 50 < conflicts < 400
}
