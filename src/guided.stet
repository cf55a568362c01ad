// Raises offsets along bounds that don't conflict, and follows each clock's bounds only once.
//
// This is Dijkstra's algorithm, with Johnson's potentials. The guide is any offsets that meet every
// bound, and a clock's *lead* is how far it's ahead of its guide. No bound passes on more lead than
// it was given, so the clock with the most can't be raised again.
part of bounds

type Guided { bounds: [Bound], index: Index, guide: [Offset] }

data Lead { clock: Size, amount: Offset }

fn is_greater(a: Lead, b: Lead) -> Bool { a.amount > b.amount }

fn Guided.new(bounds: [Bound], guide: [Offset]) -> Guided {
  Guided { bounds, index: Index(bounds, guide.size), guide }
}

// Raises the open clocks' offsets as far as chains of bounds from `starts`, through them, force.
fn Guided.spread(self, starts: [Size], edit offsets: List<Offset?>, is_open: fn(Size) -> Bool) {
  claim is_forced(@bounds, old offsets, offsets)

  leads = starts.filter_map(clock => Lead { clock, amount: try offsets[clock] - @guide[clock] })
  var heap = Heap.of(leads, is_greater)

  // Those with as much lead as the one that raised them needn't go through the heap.
  var level = List<Lead>()
  while (level.pop() else heap.pop(is_greater)) is some(lead) {
    if offsets[lead.clock] != @guide[lead.clock] + lead.amount { continue }

    var next = @index.first[lead.clock]
    while next is some(at) {
      next = @index.next[at]
      bound = @bounds[at]
      least = (offsets[bound.earlier] else panic("a clock with a lead is known")) + bound.gap
      if offsets[bound.later] is some(offset) and offset >= least { continue }
      if not is_open(bound.later) { continue }

      offsets[bound.later] = least
      raised = Lead { clock: bound.later, amount: least - @guide[bound.later] }
      if raised.amount == lead.amount { level.push(raised) } else { heap.push(raised, is_greater) }
    }
  }
}

// Asks whether to enter the clock at the end of each bound that leads from `starts`, or from a
// clock that was entered. `enters` is given the bound's index and that clock. Returns those
// entered.
fn Guided.walk(self, starts: [Size], enters: fn(Size, Size) -> Bool) -> List<Size> {
  var clocks = copy starts, done = 0
  while done < clocks.size {
    var next = @index.first[clocks[done]]
    while next is some(at) {
      next = @index.next[at]
      if enters(at, @bounds[at].later) { clocks.push(@bounds[at].later) }
    }

    done += 1
  }

  clocks.split_off(starts.size)
}
