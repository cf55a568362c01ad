// Aligns a trial's clocks and merges its lines, or finds the messages that contradict each other.
import ./bounds { Clocks, Estimate, Offset }
import ./conflicts
import ./drift { Allowance, Ppm }
import ./fixed
import ./groups { has_partner }
import ./links { Conflict, Link }
import ./messages { Message }
import ./order
import ./placement { LoneReference, follows_chains, is_joined, is_right_reference }
import ./trial { Trial }

pub data Alignment {
  reference: Size?,  // the stretch whose clock the merged log uses
  zero: Size?,       // the line that merged times count from, if that was given
  estimates: Estimates,
  times: List<Offset>,    // the merged time of each line, though an unplaced one's says little
  is_placed: List<Bool>,  // for each stretch
  merged: List<Size>,     // the indexes of lines
  unplaced: List<Size>,   // the same, in the order of their logs
}

pub type Estimates = fixed(by_stretch: List<Estimate>) | drifting(Ppm, by_line: List<Estimate>)

pub fn Estimates.items(self) -> [Estimate] {
  match self {
    :fixed(items) | :drifting(_, items) => items
  }
}

// Which of the items is the estimate for the line `at`.
pub fn Estimates.index_of_line(self, trial: Trial, at: Size) -> Size {
  match self {
    :fixed(_) => trial.lines[at].stretch
    :drifting(_, _) => at
  }
}

pub type Contradiction =
  | timing(Ppm?, List<Conflict>)  // no clocks fit, with this drift or else with fixed offsets
  | order(List<Link>)             // a circle of links whose times fit, but which no order does

// The line that was asked for as time 0 wouldn't be merged.
pub data UnplacedZero { line: Size }

pub fn align(
  trial: Trial,
  messages: [Message],
  wanted_reference: Size?,
  ppm: Ppm? = none,
  zero: Size? = none,
) -> Alignment {
  // No message is received before it's sent, and no robot's line passes an earlier one.
  claim if succeeds {
    every j in 0..result.merged.size {
      every i in 0..j {
        not order.must_precede(trial.lines, messages, result.merged[j], result.merged[i])
      }
    }
  }

  // Merged times never go back, so the same holds of them.
  claim if succeeds {
    every j in 0..result.merged.size {
      every i in 0..j {
        result.times[result.merged[i]] <= result.times[result.merged[j]]
      }
    }
  }

  // The line that time counts from is merged, at 0.
  claim if succeeds and zero is some(at) { result.merged.has(at) and result.times[at] == 0 }

  // With fixed offsets, every stretch has an estimate, so the two claims below leave none out.
  claim if succeeds and ppm is none {
    result.estimates is :fixed(by_stretch)
      and by_stretch.size == trial.stretches.size
      and fixed.are_times_offset(trial.lines, by_stretch, result.times)
  }

  // However the clocks really stood, each offset is within its limits.
  claim if succeeds and result.estimates is :fixed(by_stretch) and result.reference is some(first) {
    every truth: Clocks {
      if links.is_possible(trial.lines, messages, truth)
          and fixed.starts_at_zero(trial.lines, first, zero, truth) {
        truth.is_within(by_stretch)
      }
    }
  }

  // No narrower limits are sure: the clocks could have stood anywhere between them.
  claim if succeeds and result.estimates is :fixed(by_stretch) and result.reference is some(first) {
    fixed.are_limits_tight(trial.lines, messages, first, zero, by_stretch)
  }

  // With drift, each line's true time is within its uncertainty, and no smaller number is sure.
  claim if succeeds and ppm is some(most) {
    result.estimates is :drifting(shown, by_line)
      and shown == most
      and if result.reference is not none {
        Allowance { ppm: most, reference: result.reference }.are_lines_honest(
          trial.lines, messages, zero, by_line, result.times,
        )
      }
  }

  claim if succeeds { result.zero == zero }

  // Each line is either merged or unplaced, once.
  claim if succeeds {
    every at in 0..trial.lines.size {
      result.merged.count_of(at) + result.unplaced.count_of(at) == 1
    }
  }

  // A stretch is placed just if a chain of messages joins it to the reference.
  claim if succeeds {
    follows_chains(trial, messages, result.reference, result.is_placed)
  }

  // A line is merged or unplaced as its stretch is, and the unplaced ones keep their logs' order.
  claim if succeeds {
    (every at in result.merged {
      at < trial.lines.size and result.is_placed[trial.lines[at].stretch]
    })
      and every at in result.unplaced {
        at < trial.lines.size and not result.is_placed[trial.lines[at].stretch]
      }
  }

  claim if succeeds {
    every j in 0..result.unplaced.size {
      every i in 0..j { result.unplaced[i] < result.unplaced[j] }
    }
  }

  // A receipt is never merged without its send, nor a send without its receipts.
  claim if succeeds {
    every message in messages {
      result.merged.has(message.send) == result.merged.has(message.receive)
    }
  }

  // The reference is the one that was asked for, or else the best. Only a lone one is refused.
  claim if succeeds {
    is_right_reference(trial, messages, wanted_reference, result.reference)
  }

  claim (fails LoneReference { .. })
    == (wanted_reference is some(stretch) and not has_partner(trial.lines, messages, stretch))

  // Time 0 is refused only if its line is unplaced, and then even if the logs contradict each
  // other.
  claim if fails UnplacedZero { line } {
    zero == line and any reference: Size? {
      is_right_reference(trial, messages, wanted_reference, reference)
        and not is_joined(trial.lines, messages, reference, line)
    }
  }

  claim if fails Contradiction(_) and zero is some(at) {
    any reference: Size? {
      is_right_reference(trial, messages, wanted_reference, reference)
        and is_joined(trial.lines, messages, reference, at)
    }
  }

  // Some conflict is shown, and each is made of the logs' own messages and reboots.
  claim if fails Contradiction.timing(most, found) {
    most == ppm
      and found.size > 0
      and every conflict in found { links.are_real(trial.lines, messages, conflict.steps) }
  }

  // No two that are shown share a message, however many received it.
  claim if fails Contradiction.timing(_, found) { conflicts.are_separate(found) }

  // Logs that real clocks could have written are never blamed for their times, and each conflict is
  // enough by itself.
  claim if fails Contradiction.timing(_, found) and ppm is none {
    (every truth: Clocks { not links.is_possible(trial.lines, messages, truth) })
      and every conflict in found { fixed.no_offsets_fit(trial.lines, conflict.steps) }
  }

  // The same holds of clocks that drift, against the reference that would have been used.
  claim if fails Contradiction.timing(_, found) and ppm is some(most) {
    any reference: Size? {
      allowance = Allowance { ppm: most, reference }
      is_right_reference(trial, messages, wanted_reference, reference)
        and allowance.is_too_small(trial.lines, messages)
        and every conflict in found { allowance.no_clocks_fit(trial.lines, conflict.steps) }
    }
  }

  // Logs are blamed for their order only if no order fits them, and the links shown are a circle.
  claim if fails Contradiction.order(steps) {
    order.is_circle(trial.lines, messages, steps)
      and every ranking: order.Ranking { not ranking.fits(trial.lines, messages) }
  }

  lines = trial.lines
  (reference, is_placed) = placement.choose_reference(trial, messages, wanted_reference)
  if zero is some(at) and not is_placed[lines[at].stretch] { fail UnplacedZero { line: at } }

  (estimates, times) = match ppm {
    none => estimate_fixed(trial, messages, reference, zero)
    some(most) => estimate_drifting(trial, messages, Allowance { ppm: most, reference }, zero)
  }

  by_time = order.by_time(lines, messages, times) catch circle {
    fail Contradiction.order(circle.links)
  }

  merged = by_time.filter(at => is_placed[lines[at].stretch])
  unplaced =
    List<Size>.filled_by(lines.size, at => at).filter(at => not is_placed[lines[at].stretch])

  // This step only makes the proof quicker.
  prove every at, line in lines {
    merged.count_of(at) == (if is_placed[line.stretch] { 1 } else { 0 })
      and unplaced.count_of(at) == (if is_placed[line.stretch] { 0 } else { 1 })
  }

  Alignment { reference, zero, estimates, times, is_placed, merged, unplaced }
}

// The least drift with which `align` merges the logs, or none if there's no such drift.
pub fn least_drift(trial: Trial, messages: [Message], wanted_reference: Size?) -> Ppm? {
  // Each drift that's passed over is too small, unless no order fits the logs at all.
  claim if succeeds {
    (result is none and every ranking: order.Ranking { not ranking.fits(trial.lines, messages) })
      or any reference: Size? {
        is_right_reference(trial, messages, wanted_reference, reference) and every ppm: Ppm {
          if ppm < (result else (drift.max_ppm + 1)) {
            Allowance { ppm, reference }.is_too_small(trial.lines, messages)
          }
        }
      }
  }

  (reference, _) = placement.choose_reference(trial, messages, wanted_reference)

  // No drift mends a contradiction of order, and one may be hidden behind those of times.
  if not order.is_possible(trial.lines, messages) { return none }
  drift.least_ppm(trial, messages, reference)
}

// Returns each stretch's estimate, and each line's merged time.
fn estimate_fixed(
  trial: Trial,
  messages: [Message],
  reference: Size?,
  zero: Size?,
) -> (Estimates, List<Offset>) {
  all = links.all(trial.lines, messages)
  tightest = links.tightest(trial.lines, all)
  found = conflicts.collect(trial, :fixed, all, tightest)
  if not found.is_empty() { fail Contradiction.timing(none, found) }

  (by_stretch, times) = fixed.estimate(trial, messages, tightest, reference, zero)
  (:fixed(by_stretch), times)
}

// Returns each line's estimate and its merged time.
fn estimate_drifting(
  trial: Trial,
  messages: [Message],
  allowance: Allowance,
  zero: Size?,
) -> (Estimates, List<Offset>) {
  all = links.all(trial.lines, messages)
  guide = allowance.solve(trial, all) catch _ {
    found = conflicts.collect(trial, :drifting(allowance), all, all)
    if found.is_empty() { panic("the same search finds the same conflict") }
    fail Contradiction.timing(allowance.ppm, found)
  }

  (by_line, times) = allowance.estimate(trial, messages, guide, zero)
  (:drifting(allowance.ppm, by_line), times)
}
