// Raises offsets along bounds that don't conflict, and follows each clock's bounds only once.
//
// This is Dijkstra's algorithm, with Johnson's potentials. The guide is any offsets that meet every
// bound, and a clock's *lead* is how far it's ahead of its guide. No bound passes on more lead than
// it was given, so the clock with the most can't be raised again.
part of bounds

type Guided { bounds: [Bound], index: Index, guide: [Offset] }

data Lead { clock: Size, amount: Offset }

fn is_greater(a: Lead, b: Lead) -> Bool { a.amount > b.amount }

fn Guided.new(bounds: [Bound], guide: [Offset]) -> Guided {
  Guided { bounds, index: Index(bounds, guide.size), guide }
}

// Raises the offsets as far as chains of bounds from `starts` force them up, and returns the clocks
// that were unknown.
fn Guided.spread(self, starts: [Size], edit offsets: List<Offset?>) -> List<Size> {
  claim is_forced(@bounds, old offsets, offsets)

  leads = starts.filter_map(clock => Lead { clock, amount: try offsets[clock] - @guide[clock] })
  var heap = Heap.of(leads, is_greater), reached = List<Size>()

  // Those with as much lead as the one that raised them needn't go through the heap.
  var level = List<Lead>()
  while (level.pop() else heap.pop(is_greater)) is some(lead) {
    invariant is_forced(@bounds, old offsets, offsets)

    if offsets[lead.clock] != @guide[lead.clock] + lead.amount { continue }

    var next = @index.first[lead.clock]
    while next is some(at) {
      next = @index.next[at]
      bound = @bounds[at]
      least = (offsets[bound.earlier] else panic("a clock with a lead is known")) + bound.gap
      if offsets[bound.later] is some(offset) and offset >= least { continue }
      if offsets[bound.later] is none { reached.push(bound.later) }

      offsets[bound.later] = least
      raised = Lead { clock: bound.later, amount: least - @guide[bound.later] }
      if raised.amount == lead.amount { level.push(raised) } else { heap.push(raised, is_greater) }
    }
  }

  reached
}
