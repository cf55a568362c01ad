// Puts the lines of all the logs in one order.
import graph
import ./bounds { Offset }
import ./links { Link }
import ./messages { Message }
import ./trial { Line }

part proofs/order

// Each link ends at or before the line where the next starts, and the last leads back to the first.
pub data Circle { links: List<Link> }

// Whether the line `after` receives what `before` sent, or is the next one in its log.
pub spec fn is_cause(lines: [Line], messages: [Message], before: Size, after: Size) -> Bool {
  after < lines.size
    and before < lines.size
    and (messages.has(Message { send: before, receive: after })
      or (after == before + 1 and lines[before].log == lines[after].log))
}

// Whether the line `after` receives what `before` sent, or is anywhere below it in its log.
pub spec fn must_precede(lines: [Line], messages: [Message], before: Size, after: Size) -> Bool {
  after < lines.size
    and before < lines.size
    and (messages.has(Message { send: before, receive: after })
      or (before < after and lines[before].log == lines[after].log))
}

// A place in one order for each line.
pub spec data Ranking { places: List<Int> }

pub spec fn Ranking.of(self, at: Int) -> Int { @places.get(at) else 0 }

// Whether it has each receipt after its send, and each log's lines in their order.
pub spec fn Ranking.fits(self, lines: [Line], messages: [Message]) -> Bool {
  every before in 0..lines.size {
    every after in 0..lines.size {
      if must_precede(lines, messages, before, after) { @of(before) < @of(after) }
    }
  }
}

// Whether `to` is the line `from`, or is below it in its log.
spec fn is_at_or_below(lines: [Line], from: Int, to: Int) -> Bool {
  0 <= from <= to < lines.size and lines[from].log == lines[to].log
}

// Whether the links are real, each leads down a log to the next, and the last leads to the first.
pub spec fn is_circle(lines: [Line], messages: [Message], steps: [Link]) -> Bool {
  steps.size > 0
    and (every link in steps { link.is_within(lines) and link.is_real(lines, messages) })
    and (every at in 1..steps.size { is_at_or_below(lines, steps[at - 1].after, steps[at].before) })
    and is_at_or_below(lines, steps[steps.size - 1].after, steps[0].before)
}

// Whether each line has a merged time, which is no earlier than those of its causes.
pub spec fn keeps_causes(lines: [Line], messages: [Message], times: [Offset]) -> Bool {
  times.size == lines.size and every before in 0..lines.size {
    every after in 0..lines.size {
      if is_cause(lines, messages, before, after) { times[before] <= times[after] }
    }
  }
}

// Returns the lines' indexes in order of merged time. Times alone can't order the lines of one
// millisecond, so a tie goes by an order that has every cause first.
pub fn by_time(lines: [Line], messages: [Message], times: [Offset]) -> List<Size> {
  proved require trial.is_in_order(lines)
  proved require keeps_causes(lines, messages, times)
  claim if succeeds {
    result.size == lines.size and every at in 0..lines.size { result.count_of(at) == 1 }
  }

  claim if succeeds {
    every at in result { at < lines.size }
  }

  claim if succeeds {
    every j in 0..result.size {
      every i in 0..j {
        times[result[i]] <= times[result[j]]
          and not must_precede(lines, messages, result[j], result[i])
      }
    }
  }

  claim if fails circle { is_circle(lines, messages, circle.links) }
  claim if fails {
    every ranking: Ranking { not ranking.fits(lines, messages) }
  }

  ranks = causal_ranks(lines, messages)
  keys = List.filled_by(lines.size, at => (times[at], ranks[at]))
  prove every before in 0..lines.size {
    every after in 0..lines.size {
      if must_precede(lines, messages, before, after) { keys[before] < keys[after] }
    }
  } by {
    down_the_log(lines, keys, before, after)
  }

  var order = List<Size>.filled_by(lines.size, at => at)
  order.sort_by(at => keys[at])
  order
}

// Whether any order at all has each line after its causes.
pub fn is_possible(lines: [Line], messages: [Message]) -> Bool {
  claim if not result {
    every ranking: Ranking { not ranking.fits(lines, messages) }
  }

  _ = causal_ranks(lines, messages) catch _ { return false }
  true
}

// Ranks each line after the one above it in its log, and each receipt after its send.
fn causal_ranks(lines: [Line], messages: [Message]) -> List<Size> {
  claim if succeeds { result.size == lines.size }
  claim if succeeds {
    every before in 0..lines.size {
      every after in 0..lines.size {
        if is_cause(lines, messages, before, after) { result[before] < result[after] }
      }
    }
  }

  claim if fails circle { is_circle(lines, messages, circle.links) }

  var causes = List<(Int, Int)>()
  for at in 1..lines.size {
    if lines[at - 1].log == lines[at].log { causes.push((at, at - 1)) }
  }

  for message in messages { causes.push((message.receive, message.send)) }

  prove every before in 0..lines.size {
    every after in 0..lines.size {
      if is_cause(lines, messages, before, after) { causes.has((after, before)) }
    }
  }

  network = graph.Graph.from_edges(lines.size, causes)
    else panic("a trial that fits in memory has fewer than 2^30 lines and messages")
  order = network.reverse_toposort() catch cycle {
    circle = circle_of(lines, cycle.nodes.reversed())
    if not circle.is_real(lines, messages) { panic("a cycle of causes is a circle of links") }
    fail circle
  }

  var ranks = List<Size>.filled(lines.size, 0)
  for rank, at in reverse order {
    invariant every i in rank..order.size {
      ranks[order[i]] <= i and order[ranks[order[i]]] == order[i]
    }

    ranks[at] = rank
  }

  // A line's rank is its first place in the order, and its causes have places before that one.
  prove every at in 0..lines.size { ranks[at] < order.size and order[ranks[at]] == at }
  prove every cause in causes { ranks[cause.1] < ranks[cause.0] }

  ranks
}

// Leaves out the steps that only go down a stretch.
fn circle_of(lines: [Line], path: [u32]) -> Circle {
  var links = List<Link>()
  for step, start in path {
    before = Size(start)
    after = Size(path[(step + 1) % path.size])
    if after != before + 1 or lines[before].log != lines[after].log {
      links.push(Link { kind: :message, before, after })
    } else if lines[before].stretch != lines[after].stretch {
      links.push(Link { kind: :reboot, before, after })
    }
  }

  Circle { links }
}

// graph claims nothing about the cycle that it finds, so this checks it before the logs are blamed.
fn Circle.is_real(self, lines: [Line], messages: [Message]) -> Bool {
  claim result == is_circle(lines, messages, @links)

  last = @links.last() else return false
  known = Set.of(links.all(lines, messages))
  if not @links.all(link => known.has(link) and max(link.before, link.after) < lines.size) {
    return false
  }

  for at in 1..@links.size {
    if not leads_down(lines, @links[at - 1], @links[at]) { return false }
  }

  leads_down(lines, last, @links[0])
}

fn leads_down(lines: [Line], link: Link, next: Link) -> Bool {
  link.after <= next.before and lines[link.after].log == lines[next.before].log
}
