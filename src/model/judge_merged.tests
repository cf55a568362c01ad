// Judges a merged log by the slow model, and by what really happened.
import ./slow { units_per_ms }
import ./world { World }

pub fn judge_merged_log(world: World, output: Str, reference: Size?, ppm: Int?, zero: Size?) {
  placed = if reference is some(at) { slow.group_of(world, at) } else { Set<Size>() }

  var lines = output.lines()
  if zero is some(at) {
    row = world.rows[at]
    expect lines.remove(1)
      == "# Time 0 is line {row.number} of {world.stretches[row.stretch].name}."
    expect lines.any(line => line.starts_with("at=0 uncertainty=0 ") and world.row_of(line) == at)
  }

  merged = lines.filter(line => line.starts_with("at="))
  order = merged.map(line => world.row_of(line))
  unplaced = lines.filter(line => line.starts_with("stretch=") and line.contains(" | "))
  all_rows = List<Size>.filled_by(world.rows.size, at => at)
  expect order.sorted() == all_rows.filter(at => placed.has(world.rows[at].stretch))
  expect unplaced.map(line => world.row_of(line))
    == all_rows
      .filter(at => not placed.has(world.rows[at].stretch))
      .sorted_by(at => world.rows[at].robot)

  expect merged.map(line => value_of(line, "at") else panic("no time")).is_sorted()
  messages = world.messages()
  for position, row in order {
    expect not order[position..].any(later => slow.is_cause(world, messages, later, row))
  }

  if reference is some(origin) {
    others = if ppm is some(most) { " The others may drift by {most} ppm." } else { "" }
    expect lines[0].ends_with(" on the clock of {world.stretches[origin].name}.{others}")
    for position, stretch in slow.in_log_order(world) {
      numbers = world.rows.filter(row => row.stretch == stretch).map(row => row.number)
      start =
        "stretch={world.stretches[stretch].name} lines={numbers[0]}-{numbers[numbers.size - 1]} "
      expect lines[position + 1].strip_prefix(start) is some(rest)
        and (rest == "unplaced") == not placed.has(stretch)
    }

    if ppm is some(most) {
      judge_drifting_stretches(world, lines, origin, most, zero)
    } else {
      for stretch in placed { judge_stretch(world, lines, origin, stretch, zero) }
      judge_pinning(world, merged, origin, zero)
    }
  }
}

fn judge_stretch(world: World, lines: [Str], reference: Size, stretch: Size, zero: Size?) {
  name = world.stretches[stretch].name
  summary =
    lines.first_where(line => line.starts_with("stretch={name} lines=")) else panic("no {name}")
  offset = value_of(summary, "offset") else panic("no offset")
  gaps = slow.gaps(world, world.messages())
  (origin, uptime) = slow.points(world)[zero else (world.rows.size + reference)]
  low = gaps[origin][stretch].map(gap => gap - uptime)
  high = gaps[stretch][origin].map(gap => -gap - uptime)
  uncertainty = if low is some(a) and high is some(b) { max(offset - a, b - offset) } else { none }
  expect value_of(summary, "min") == low and value_of(summary, "max") == high
  expect value_of(summary, "uncertainty") == uncertainty
  expect (low else offset) <= offset <= (high else offset)
  if low is some(a) and high is some(b) { expect (b - offset) - (offset - a) is 0 | 1 }

  truth = world.stretches[stretch].start - slow.true_zero(world, reference, zero)
  if world.is_honest and world.is_steady { expect (low else truth) <= truth <= (high else truth) }

  for line in lines.filter(line => line.starts_with("at=") and line.contains("={name} ")) {
    expect value_of(line, "at") == world.rows[world.row_of(line)].time + offset
    expect value_of(line, "uncertainty") == uncertainty
  }
}

fn judge_pinning(world: World, merged: [Str], reference: Size, zero: Size?) {
  delays = slow.delays(world, reference, 0) else panic("logs that no clocks fit were merged")
  times = slow.exact_times(world, delays, zero else Size(world.rows.size + reference), units_per_ms)
  for line in merged {
    expect value_of(line, "at").map(ms => ms * units_per_ms) == times[world.row_of(line)]
  }
}

fn judge_drifting_stretches(world: World, lines: [Str], reference: Size, ppm: Int, zero: Size?) {
  delays = slow.delays(world, reference, ppm) else panic("logs that no clocks fit were merged")
  origin = zero else Size(world.rows.size + reference)
  times = slow.exact_times(world, delays, origin)
  is_truth_allowed = slow.keeps_to(world, reference, ppm)
  for stretch in slow.group_of(world, reference) {
    name = world.stretches[stretch].name
    var offsets = List<Int>(), lows = List<Int?>(), highs = List<Int?>(), errors = List<Int?>()
    for line in lines.filter(line => line.starts_with("at=") and line.contains("={name} ")) {
      index = world.row_of(line)
      row = world.rows[index]
      at = value_of(line, "at") else panic("no time")
      exact = times[index] else panic("a merged line has a time")
      expect -units_per_ms < 2 * (exact - at * units_per_ms) <= units_per_ms

      earliest = delays[origin][index]
      latest = delays[index][origin].map(delay => -delay)
      error = if earliest is some(a) and latest is some(b) {
        some(max(at * units_per_ms - a, b - at * units_per_ms).ceil_div(units_per_ms))
      } else {
        none
      }

      expect line.starts_with("at={at} uncertainty={limit_text(error)} ")
      if is_truth_allowed and error is some(most) {
        expect (row.true_time - slow.true_zero(world, reference, zero) - at).abs() <= most
      }

      offsets.push(at - row.time)
      lows.push(earliest.map(time => time.floor_div(units_per_ms) - row.time))
      highs.push(latest.map(time => time.ceil_div(units_per_ms) - row.time))
      errors.push(error)
    }

    low = if lows.has(none) { none } else { lows.filter_map(ms => ms).min() }
    high = if highs.has(none) { none } else { highs.filter_map(ms => ms).max() }
    error = if errors.has(none) { none } else { errors.filter_map(ms => ms).max() }
    summary =
      lines.first_where(line => line.starts_with("stretch={name} lines=")) else panic("no {name}")
    expect summary.ends_with(
      " first_offset={offsets[0]} last_offset={offsets[offsets.size - 1]} "
        + "min={limit_text(low)} max={limit_text(high)} uncertainty={limit_text(error)}"
    )
  }
}

pub fn value_of(line: Str, key: Str) -> Int? {
  (try line.words().filter_map(word => word.strip_prefix("{key}=")).first()).to_int()
}

fn limit_text(ms: Int?) -> Text { ms.map(known => "{known}") else "unbounded" }
