const clock_count = 4

type SmallClock = Int where 0 <= it < clock_count
type SmallGap = Int where -9 <= it <= 3
data SmallBound { earlier: SmallClock, later: SmallClock, gap: SmallGap }

fn widened(small: [SmallBound]) -> List<Bound> {
  small.map(each => Bound { earlier: each.earlier, later: each.later, gap: each.gap })
}

fn meets_all(bounds: [Bound], offsets: [Offset?]) -> Bool {
  bounds.all(
    bound => offsets[bound.earlier] is some(earlier)
      and offsets[bound.later] is some(later)
      and later >= earlier + bound.gap
  )
}

test "finds offsets that meet the bounds, or a loop that shows why there are none" (
  small: List<SmallBound>,
) {
  bounds = widened(small)
  offsets = solve(bounds, clock_count) catch found {
    steps = found.steps.map(at => bounds[at])
    for at, step in steps { expect step.later == steps[(at + 1) % steps.size].earlier }
    expect steps.sum(step => Int(step.gap)) > 0
    expect Set.of(steps.map(step => step.later)).size == steps.size
    return
  }

  expect meets_all(bounds, offsets)
}

test "a loop whose gaps add up to zero can be met, and one millisecond more can't" {
  there = Bound { earlier: 0, later: 1, gap: 5 }
  expect solve([there, Bound { earlier: 1, later: 0, gap: -5 }], 2) == [0, 5]
  expect solve([there, Bound { earlier: 1, later: 0, gap: -4 }], 2) fails Loop { .. }
}

test "gaps may add up to more than an Int holds" {
  gap = Offset(Int.max_value())
  bounds = [Bound { earlier: 1, later: 2, gap }, Bound { earlier: 0, later: 1, gap }]
  expect solve(bounds, 3) == [0, gap, 2 * gap]
}
