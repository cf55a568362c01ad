// Bounds the offsets of clocks that don't drift. Each stretch then has one offset, and `bounds`
// takes each for a clock.
import ./bounds { Anchor, Clocks, Estimate, Offset }
import ./links { Conflict, Link, are_among }
import ./messages { Message }
import ./order
import ./trial { Line, Trial }

part fixed_rules

// Returns none if some offsets fit all the links. `bounds.solve` would find a loop too, but not
// always the same one, so using it here would change which contradictions are shown.
pub fn conflict(trial: Trial, links: [Link]) -> Conflict? {
  claim if result is some(found) {
    are_among(trial.lines, links, found.steps) and no_offsets_fit(trial.lines, found.steps)
  }

  all = links.map(link => link.bound(trial.lines))
  found = try bounds.conflict(all, trial.stretches.size)
  Conflict { steps: found.steps.map(at => links[at]), miss_ms: found.miss(all) }
}

// Returns each stretch's estimate, and each line's merged time. Unplaced stretches are solved too,
// since one may stand between two placed ones in its log. The tightest links must have no conflict.
pub fn estimate(
  trial: Trial,
  messages: [Message],
  tightest: [Link],
  reference: Size?,
  zero: Size?,
) -> (List<Estimate>, List<Offset>) {
  proved require every truth: Clocks {
    links.is_possible(trial.lines, messages, truth)
      == every link in tightest { link.is_met(trial.lines, truth) }
  }

  claim if zero is some(at) { result.1.get(at) == 0 }
  claim result.0.size == trial.stretches.size
  claim are_times_offset(trial.lines, result.0, result.1)
  claim order.keeps_causes(trial.lines, messages, result.1)

  claim if reference is some(first) {
    every truth: Clocks {
      if links.is_possible(trial.lines, messages, truth)
          and starts_at_zero(trial.lines, first, zero, truth) {
        truth.is_within(result.0)
      }
    }
  }

  claim if reference is some(first) {
    are_limits_tight(trial.lines, messages, first, zero, result.0)
  }

  lines = trial.lines
  count = trial.stretches.size
  strongest = tightest.map(link => link.bound(lines))
  prove every truth: Clocks {
    truth.meets_all(strongest) == links.is_possible(lines, messages, truth)
  }

  // Moving the reference's times wouldn't do, since it isn't known just when `zero` was on that
  // clock.
  anchor = match zero {
    some(at) => some(Anchor { clock: lines[at].stretch, offset: -lines[at].time })
    none => reference.map(clock => Anchor { clock })
  }

  // `conflict` has found no loop, but gives no offsets. So this runs only for the guide.
  guide = bounds.solve(strongest, count, reference) catch _ { panic("there were no conflicts") }

  // A reboot pins nothing, unless it stands for a message between the same two stretches.
  routes = Set.of(messages.map(each => (lines[each.send].stretch, lines[each.receive].stretch)))
  can_pin = tightest.map(link => routes.has(link.route(lines)))
  estimates = bounds.estimate(strongest, can_pin, count, anchor, guide)
  times = lines.map(line => line.time + estimates[line.stretch].offset)

  // The chosen offsets meet the bounds too, so they're among those that the logs allow.
  spec offsets = estimates.map(each => each.offset)
  spec chosen = Clocks { offsets: offsets.map(offset => offset + 0) }
  prove chosen.meets_all(strongest)

  // Any such offsets put each line no earlier than its causes.
  proof order.possible_offsets_keep_causes(lines, messages, times, chosen)

  (estimates, times)
}
