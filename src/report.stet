// Writes what the command prints. A log's own line always follows " | ", byte for byte.
import json
import ./align { Alignment, Contradiction }
import ./bounds { Bound, Estimate, Offset }
import ./drift { Ppm }
import ./links { Conflict, Link }
import ./trial { CutLine, Log, Trial }

const plain_bytes =
  ascii_set_where(byte => byte > ' ' and byte != '"' and byte != '|' and byte != 127)

pub fn merged_log<E>(trial: Trial, alignment: Alignment, add: fn([u8]) fails E) {
  names = stretch_names(trial)
  if alignment.reference is some(reference) {
    clock = "in ms on the clock of {names[reference]}"
    add(match alignment.estimates {
      :fixed(_) => "# Stretches. A line's merged time is t + offset, {clock}.\n"
      :drifting(ppm, _) =>
        "# Stretches. Merged times are {clock}. The others may drift by {ppm} ppm.\n"
    })

    if alignment.zero is some(at) {
      line = trial.lines[at]
      add("# Time 0 is line {line.number} of {names[line.stretch]}.\n")
    }

    add_stretches(trial, alignment, names, add)
    add("\n# Merged log\n")
    add_merged_lines(trial, alignment, names, add)
  } else {
    add("# Nothing is merged, since no message joins two stretches.\n")
  }

  if not alignment.unplaced.is_empty() {
    add("\n# Unplaced. No chain of messages joins these to the merged log.\n")
    for at in alignment.unplaced { add(quoted_line(trial, names, at)) }
  }
}

fn add_stretches<E>(trial: Trial, alignment: Alignment, names: [Text], add: fn([u8]) fails E) {
  for at, stretch in trial.stretches {
    first = trial.lines[stretch.first].number
    last = trial.lines[stretch.last].number
    add("stretch={names[at]} lines={first}-{last} ")
    if not alignment.is_placed[at] {
      add("unplaced\n")
      continue
    }

    match alignment.estimates {
      :fixed(by_stretch) => add("offset={by_stretch[at].offset} {range([by_stretch[at]])}\n")
      :drifting(_, by_line) => {
        own = by_line[stretch.first..=stretch.last]
        add("first_offset={own[0].offset} last_offset={own[own.size - 1].offset} {range(own)}\n")
      }
    }
  }
}

// The widest limits and the largest uncertainty in one stretch. All its lines have a limit or none
// do.
fn range(estimates: [Estimate]) -> Text {
  low = estimates.filter_map(each => each.low).min()
  high = estimates.filter_map(each => each.high).max()
  uncertainty = estimates.filter_map(each => each.uncertainty()).max()
  "min={limit(low)} max={limit(high)} uncertainty={limit(uncertainty)}"
}

fn add_merged_lines<E>(trial: Trial, alignment: Alignment, names: [Text], add: fn([u8]) fails E) {
  // Many lines may share an estimate, so each is put into words only once.
  uncertainties = alignment.estimates.items().map(estimate => limit(estimate.uncertainty()))
  for at in alignment.merged {
    uncertainty = uncertainties[alignment.estimates.index_of_line(trial, at)]
    add("at={alignment.times[at]} uncertainty={uncertainty} ")
    add(quoted_line(trial, names, at))
  }
}

pub fn cut_lines<E>(logs: [Log], cuts: [CutLine], add: fn([u8]) fails E) {
  if cuts.is_empty() { return }

  add("\n# Cut short. These last lines can't be read.\n")
  for cut in cuts {
    add(concat(["log={printed_name(logs[cut.log].name)} line={cut.number} | ", cut.text, "\n"]))
  }
}

pub fn contradiction<E>(trial: Trial, found: Contradiction, add: fn([u8]) fails E) {
  names = stretch_names(trial)
  match found {
    :timing(ppm, conflicts) => {
      for conflict in conflicts { add_conflict(trial, conflict, ppm, names, add) }
      add("# There may be other contradictions behind these.\n")
    }
    :order(steps) => {
      add("# Contradiction. Each of these comes before the next, and the last before the first.\n")
      add_steps(trial, steps, names, add)
    }
  }
}

pub fn least_drift(least: Ppm?) -> Text {
  ppm = least else return "# No drift up to {drift.max_ppm} fits these logs.\n"
  "# These logs fit with --drift {ppm}.\n"
}

fn add_steps<E>(trial: Trial, steps: [Link], names: [Text], add: fn([u8]) fails E) {
  for link in steps {
    add("# A {link.kind.name}:\n")
    add_link(trial, link, names, add)
  }
}

fn add_conflict<E>(
  trial: Trial,
  conflict: Conflict,
  ppm: Ppm?,
  names: [Text],
  add: fn([u8]) fails E,
) {
  clocks = ppm.map(most => "clocks that drift by {most} ppm") else "offsets"
  add("# Contradiction. No {clocks} fit all of these, and they miss by {conflict.miss_ms} ms.\n")
  if ppm is none {
    for link in conflict.steps {
      add("# This {link.kind.name} says that {meaning(link.bound(trial.lines), names)}:\n")
      add_link(trial, link, names, add)
    }
  } else {
    add_steps(trial, conflict.steps, names, add)
  }

  add("\n")
}

// A stretch's offset is the time of its startup, which is easier to think about.
fn meaning(bound: Bound, names: [Text]) -> Text {
  earlier = names[bound.earlier]
  later = names[bound.later]
  if bound.earlier == bound.later { return "it arrived {bound.gap} ms before it left" }
  if bound.gap < 0 {
    return "{earlier} started at most {-bound.gap} ms after {later}"
  }

  "{later} started at least {bound.gap} ms after {earlier}"
}

fn add_link<E>(trial: Trial, link: Link, names: [Text], add: fn([u8]) fails E) {
  add(quoted_line(trial, names, link.before))
  add(quoted_line(trial, names, link.after))
}

fn quoted_line(trial: Trial, names: [Text], at: Size) -> List<u8> {
  line = trial.lines[at]
  concat(["stretch={names[line.stretch]} line={line.number} | ", line.text, "\n"])
}

fn limit(ms: Offset?) -> Text {
  if ms is some(known) { "{known}" } else { "unbounded" }
}

fn stretch_names(trial: Trial) -> List<Text> {
  trial.stretches.map(stretch => printed_name(stretch.name))
}

// A file's name may have spaces, or even a line break.
fn printed_name(name: Text) -> Text {
  is_plain = name.bytes.all(byte => byte > 127 or plain_bytes.has(byte))
  if is_plain { name } else { json.encode(name) }
}
