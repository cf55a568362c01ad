// Raises offsets by following the bounds outward from some clocks. Unlike a sweep, it looks only at
// the bounds where something has changed, so it suits a million clocks in long chains.
//
// This is the Bellman-Ford algorithm with a queue, and with Tarjan's subtree disassembly.
part of bounds

// Clocks that lie side by side in memory are far quicker to visit, so this many in a row may jump
// the queue. Many more would waste time on offsets that are about to be outdated.
const longest_run = 32

// A place in the queue. `run` counts the neighbors that led straight to this clock.
data Visit { clock: Size, run: Int = 0 }

type Progress =
  | outside  // the search hasn't changed this clock
  | waiting  // it has been raised, and its bounds have yet to be followed
  | followed
  | outdated  // what raised it has since risen, so it's sure to be raised again

// Lists the bounds that start at each clock.
type Index {
  first: List<Size?>,  // for each clock, of the bounds that start at it
  next: List<Size?>,   // for each bound, of those that start at the same clock
}

fn Index.new(bounds: [Bound], clocks: Size) -> Index {
  var first = List<Size?>.filled(clocks, none), next = List<Size?>.filled(bounds.size, none)
  for at, bound in reverse bounds {
    next[at] = first[bound.earlier]
    first[bound.earlier] = at
  }

  Index { first, next }
}

type Search {
  bounds: [Bound],
  index: Index,
  raised_by: List<Size?>,
  progress: List<Progress>,
  is_queued: List<Bool>,
}

fn Search.new(bounds: [Bound], clocks: Size) -> Search {
  Search {
    bounds,
    index: Index(bounds, clocks),
    raised_by: List<Size?>.filled(clocks, none),
    progress: List<Progress>.filled(clocks, :outside),
    is_queued: List.filled(clocks, false),
  }
}

// The clocks that a search gave offsets to, and the most by which they break a bound on another.
data Spread { reached: List<Size>, excess: Offset }

// Whether the offsets have only risen, and no further than the bounds force them.
spec fn is_forced(bounds: [Bound], before: [Offset?], after: [Offset?]) -> Bool {
  after.size == before.size
    and (every clock in 0..before.size {
      if before[clock] is some(given) { after[clock] is some(raised) and raised >= given }
    })
    and every truth: Clocks {
      if truth.meets_all(bounds) and truth.is_above(before) { truth.is_above(after) }
    }
}

// Gives each unknown clock the least offset that chains of bounds from `starts` allow. Any other
// known clock is left alone. It fails if it finds a Loop. If it has followed `max_steps` bounds and
// isn't done, it gives up and returns none, with the offsets raised only part of the way.
fn Search.spread(
  edit self,
  starts: [Size],
  edit offsets: List<Offset?>,
  max_steps: Int = Int.max_value(),
) -> Spread? {
  claim @bounds == old @bounds
  claim is_forced(@bounds, old offsets, offsets)

  var queue = Deque<Visit>(), reached = List<Size>(), stack = List<Size>()
  var excess = Offset(0), steps_left = max_steps
  for clock in starts {
    @raised_by[clock] = none
    @schedule(Visit { clock }, edit queue)
  }

  while steps_left > 0 and queue.pop_front() is some(Visit { clock, run }) {
    invariant @bounds == old @bounds and is_forced(@bounds, old offsets, offsets)

    @is_queued[clock] = false
    if @progress[clock] is not :waiting { continue }

    @progress[clock] = :followed
    var next = @index.first[clock]
    while next is some(at) {
      next = @index.next[at]
      steps_left -= 1
      bound = @bounds[at]
      least = (offsets[bound.earlier] else panic("a search starts from known clocks")) + bound.gap
      if offsets[bound.later] is some(offset) {
        if offset >= least { continue }
        if @progress[bound.later] is :outside {
          excess = max(excess, least - offset)
          continue
        }

        @outdate(bound.later, edit stack)
      } else {
        reached.push(bound.later)
      }

      offsets[bound.later] = least
      @raised_by[bound.later] = at
      if @progress[clock] is :outdated {
        fail Loop { steps: loop_through(@bounds, @raised_by, clock) }
      }

      is_in_run = run < longest_run and (bound.later - clock).abs() == 1
      @schedule(Visit { clock: bound.later, run: if is_in_run { run + 1 } else { 0 } }, edit queue)
    }
  }

  if not queue.is_empty() { return none }

  for clock in starts { @progress[clock] = :outside }
  for clock in reached { @progress[clock] = :outside }
  Spread { reached, excess }
}

fn Search.schedule(edit self, visit: Visit, edit queue: Deque<Visit>) {
  @progress[visit.clock] = :waiting
  if replace(edit @is_queued[visit.clock], true) { return }
  if visit.run > 0 { queue.push_front(visit) } else { queue.push_back(visit) }
}

// Marks the clock and all that it raised, so that no time is spent on passing their offsets along.
// The stack is only lent, to save allocating one each time.
fn Search.outdate(edit self, root: Size, edit stack: List<Size>) {
  stack.push(root)
  while stack.pop() is some(clock) {
    if replace(edit @progress[clock], :outdated) is not :followed { continue }

    var next = @index.first[clock]
    while next is some(at) {
      next = @index.next[at]
      later = @bounds[at].later
      if @raised_by[later] == at and @progress[later] is not :outside { stack.push(later) }
    }
  }
}
