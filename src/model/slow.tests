// The slow model, which works out what a world's logs allow. It shares no code with the command.
import ./world { World }

// With drift, the model counts half-millionths of a ms, so that halfway points are whole numbers.
pub const units_per_ms = 2_000_000

// The rows of each two sends of one identifier by different stretches, in either order.
pub fn clashes(world: World) -> List<(Size, Size)> {
  tries = List.filled_by(world.sends.size, message => (Size(message), world.sends[message]))
    + world.resends
  tries.flat_map(((message, row)) => {
    tries
      .filter(
        ((same, other)) => same == message and world.rows[other].stretch != world.rows[row].stretch
      )
      .map(((_, other)) => (row, other))
  })
}

// The stretches that chains of messages join to this one, and itself.
pub fn group_of(world: World, stretch: Size) -> Set<Size> {
  var group = Set.of([stretch])
  for _ in world.stretches {
    for (send, receive) in world.messages() {
      ends = [world.rows[send].stretch, world.rows[receive].stretch]
      if ends.any(end => group.has(end)) { group.extend(ends) }
    }
  }

  group
}

pub fn in_log_order(world: World) -> List<Size> {
  List<Size>.filled_by(world.stretches.size, at => at).sorted_by(at => world.stretches[at].robot)
}

pub fn reference_of(world: World, wanted: Size?) -> Size? {
  wanted else in_log_order(world)
    .filter(at => group_of(world, at).size > 1)
    .min_by(at => -group_of(world, at).size)
}

pub fn is_cause(world: World, messages: [(Size, Size)], a: Size, b: Size) -> Bool {
  (a < b and world.rows[a].robot == world.rows[b].robot) or messages.has((a, b))
}

pub fn has_circle(world: World, messages: [(Size, Size)]) -> Bool {
  // Takes any row that waits for no other, until there's none.
  var left = List<Size>.filled_by(world.rows.size, at => at)
  while left.find_where(at => not left.any(other => is_cause(world, messages, other, at)))
      is some(free) {
    _ = left.remove(free)
  }

  not left.is_empty()
}

// gaps[a][b] is the least that b can have started after a, by the Floyd-Warshall algorithm.
pub fn gaps(world: World, messages: [(Size, Size)]) -> List<List<Int?>> {
  count = world.stretches.size
  var gaps = List.filled(count, List<Int?>.filled(count, none))
  for a in 0..count { gaps[a][a] = 0 }
  for (send, receive) in messages {
    widen(
      edit gaps[world.rows[send].stretch][world.rows[receive].stretch],
      world.rows[send].time - world.rows[receive].time,
    )
  }

  for row in world.rows {
    for later in row.stretch + 1..count {
      if world.stretches[later].robot == row.robot {
        widen(edit gaps[row.stretch][later], row.time)
      }
    }
  }

  for via in 0..count {
    for a in 0..count {
      for b in 0..count {
        if gaps[a][via] is some(first) and gaps[via][b] is some(second) {
          widen(edit gaps[a][b], first + second)
        }
      }
    }
  }

  gaps
}

fn widen(edit gap: Int?, least: Int) { gap = max(gap else least, least) }

pub fn do_times_fit(world: World, messages: [(Size, Size)]) -> Bool {
  for a, gaps in gaps(world, messages) {
    if gaps[a] != 0 { return false }
  }

  true
}

pub fn is_contradictory(world: World, messages: [(Size, Size)]) -> Bool {
  not do_times_fit(world, messages) or has_circle(world, messages)
}

// The stretch and the `t` of each row, and then of each startup.
pub fn points(world: World) -> List<(Size, Int)> {
  world.rows.map(row => (row.stretch, row.time))
    + List.filled_by(world.stretches.size, at => (Size(at), 0))
}

// How far the offset may change between two points of one stretch.
pub fn leeway(a: (Size, Int), b: (Size, Int), reference: Size?, ppm: Int) -> Int {
  if a.0 == reference { 0 } else { (a.1 - b.1).abs() * ppm * units_per_ms / 1_000_000 }
}

// delays[a][b] is the least merged time from point a to point b. It returns none if no clocks fit.
pub fn delays(world: World, reference: Size?, ppm: Int) -> List<List<Int?>>? {
  points = points(world)
  var delays = points.map(a => points.map(b => {
    if a.0 == b.0 {
      some((b.1 - a.1) * units_per_ms - leeway(a, b, reference, ppm))
    } else {
      none
    }
  }))

  for (send, receive) in world.messages() { widen(edit delays[send][receive], 0) }
  for at, row in world.rows {
    for later in row.stretch + 1..world.stretches.size {
      if world.stretches[later].robot == row.robot {
        widen(edit delays[at][world.rows.size + later], 0)
      }
    }
  }

  for via in 0..points.size {
    for a in 0..points.size {
      first = delays[a][via] else continue
      for b in 0..points.size {
        if delays[via][b] is some(second) { widen(edit delays[a][b], first + second) }
      }

      if delays[a][a] != 0 { return none }
    }
  }

  delays
}

// Each merged point's time: halfway between its limits, or else as near as it can be to where its
// messages would take no time. Those who heard from the pinned stretches go as early as they can,
// then those who sent to them go as late as they can, and so on. Halfway is rounded down to a
// multiple of `grain`.
pub fn exact_times(world: World, delays: [List<Int?>], origin: Size, grain: Int = 1) -> List<Int?> {
  stretches = points(world).map(point => point.0)
  all = List<Size>.filled_by(stretches.size, at => at)
  group = group_of(world, stretches[origin])
  var times = List<Int?>.filled_by(all.size, at => {
    if not group.has(stretches[at]) { return none }
    (try delays[origin][at] - try delays[at][origin]).floor_div(2 * grain) * grain
  })

  routes = world.messages().map(((send, receive)) => (stretches[send], stretches[receive]))
  var pinned = Set.of(all.filter(at => times[at] is not none).map(at => stretches[at]))
  var is_forward = true
  while pinned.size < group.size {
    for _ in world.stretches {
      for (from, to) in routes {
        if pinned.has(if is_forward { from } else { to }) { pinned.extend([from, to]) }
      }
    }

    times = all.map(at => {
      if times[at] is not none or not pinned.has(stretches[at]) { return times[at] }
      if is_forward {
        all.filter_map(from => try times[from] + try delays[from][at]).max()
      } else {
        all.filter_map(to => try times[to] - try delays[at][to]).min()
      }
    })

    is_forward = not is_forward
  }

  times
}

// Whether what really happened is among the things that this drift allows.
pub fn keeps_to(world: World, reference: Size?, ppm: Int) -> Bool {
  points = points(world)
  offsets =
    world.rows.map(row => row.true_time - row.time) + world.stretches.map(each => each.start)
  for a in 0..points.size {
    for b in 0..a {
      change = (offsets[a] - offsets[b]).abs() * units_per_ms
      if points[a].0 == points[b].0 and change > leeway(points[a], points[b], reference, ppm) {
        return false
      }
    }
  }

  world.is_honest
}

// When the row `zero` was really written, or else when the reference started.
pub fn true_zero(world: World, reference: Size, zero: Size?) -> Int {
  if zero is some(at) { world.rows[at].true_time } else { world.stretches[reference].start }
}
