// Says what clocks with fixed offsets can do, for the claims. Here a `Clocks` has each stretch's
// true offset, in ms.
part of fixed

// Whether each line's merged time is its own time plus its stretch's offset.
pub spec fn are_times_offset(lines: [Line], estimates: [Estimate], times: [Offset]) -> Bool {
  times.size == lines.size and every at, line in lines {
    estimates.get(line.stretch) is some(estimate) and times[at] == line.time + estimate.offset
  }
}

// Whether these offsets put time 0 at the line `zero`, or else at the reference's startup.
pub spec fn starts_at_zero(lines: [Line], reference: Int, zero: Size?, truth: Clocks) -> Bool {
  at = zero else return truth.of(reference) == 0
  lines.get(at) is some(line) and line.time + truth.of(line.stretch) == 0
}

// Whether each stretch could have had any offset between its limits.
pub spec fn are_limits_tight(
  lines: [Line],
  messages: [Message],
  reference: Int,
  zero: Size?,
  estimates: [Estimate],
) -> Bool {
  opaque

  every stretch in 0..estimates.size {
    every offset: Offset {
      if estimates[stretch].allows(offset) {
        any truth: Clocks {
          links.is_possible(lines, messages, truth)
            and starts_at_zero(lines, reference, zero, truth)
            and truth.of(stretch) == offset
        }
      }
    }
  }
}

// Whether all fixed offsets break one of the steps.
pub spec fn no_offsets_fit(lines: [Line], steps: [Link]) -> Bool {
  every truth: Clocks {
    any link in steps { not link.is_met(lines, truth) }
  }
}
