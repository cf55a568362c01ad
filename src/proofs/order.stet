// Lemmas about the order of lines.
part of order

proof fn down_the_log(lines: [Line], keys: [(Offset, Size)], before: Int, after: Int) {
  require trial.is_in_order(lines), keys.size == lines.size
  require every at in 1..lines.size {
    if lines[at - 1].log == lines[at].log { keys[at - 1] < keys[at] }
  }

  claim if 0 <= before < after < lines.size {
    lines[before].log <= lines[after].log
      and if lines[before].log == lines[after].log { keys[before] < keys[after] }
  }

  decreases after - before

  if 0 <= before < after - 1 { down_the_log(lines, keys, before, after - 1) }
}

// A ranking that fitted would put the circle's first line after itself.
proof fn no_order_fits(lines: [Line], messages: [Message], steps: [Link], ranking: Ranking) {
  about is_circle(lines, messages, steps), ranking.fits(lines, messages)
  claim if is_circle(lines, messages, steps) { not ranking.fits(lines, messages) }

  if is_circle(lines, messages, steps) and ranking.fits(lines, messages) {
    // Each link ends later than the first one began, and so the last can't lead back to it.
    prove every at in 0..steps.size { ranking.of(steps[0].before) < ranking.of(steps[at].after) }
  }
}

pub proof fn possible_offsets_keep_causes(
  lines: [Line],
  messages: [Message],
  times: [Offset],
  clocks: bounds.Clocks,
) {
  require trial.is_in_order(lines), links.is_possible(lines, messages, clocks)
  require times.size == lines.size
  require every at, line in lines { times[at] == line.time + clocks.of(line.stretch) }
  claim keeps_causes(lines, messages, times)
}
