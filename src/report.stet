// Writes what the command prints. A log's own line always follows " | ", byte for byte.
import json
import ./align { Alignment }
import ./bounds { Offset }
import ./order
import ./trial { Trial }

const plain_bytes =
  ascii_set_where(byte => byte > ' ' and byte != '"' and byte != '|' and byte != 127)

pub fn merged_log<E>(trial: Trial, alignment: Alignment, add: fn([u8]) fails E) {
  names = stretch_names(trial)
  if alignment.reference is some(reference) {
    add(
      "# Stretches. A line's merged time is t + offset, in ms on the clock of {names[reference]}.\n"
    )
    add_stretches(trial, alignment, names, add)
    add("\n# Merged log\n")
    add_merged_lines(trial, alignment, names, add)
  } else {
    add("# Nothing is merged, since no message joins two stretches.\n")
  }

  if not alignment.unplaced.is_empty() {
    add("\n# Unplaced. No chain of messages joins these to the merged log.\n")
    for at in alignment.unplaced { add(quoted_line(trial, names, at)) }
  }
}

fn add_stretches<E>(trial: Trial, alignment: Alignment, names: [Text], add: fn([u8]) fails E) {
  for at, stretch in trial.stretches {
    add(
      "stretch={names[at]} lines={trial.lines[stretch.first].number}-{trial.lines[stretch.last].number} "
    )
    if alignment.is_placed[at] {
      estimate = alignment.estimates[at]
      add("offset={estimate.offset} min={limit(estimate.low)} max={limit(estimate.high)} ")
      add("uncertainty={limit(estimate.uncertainty())}\n")
    } else {
      add("unplaced\n")
    }
  }
}

fn add_merged_lines<E>(trial: Trial, alignment: Alignment, names: [Text], add: fn([u8]) fails E) {
  offsets = alignment.estimates.map(estimate => estimate.offset)
  uncertainties = alignment.estimates.map(estimate => limit(estimate.uncertainty()))
  for at in alignment.merged {
    line = trial.lines[at]
    add("at={order.merged_time(line, offsets)} uncertainty={uncertainties[line.stretch]} ")
    add(quoted_line(trial, names, at))
  }
}

fn quoted_line(trial: Trial, names: [Text], at: Size) -> List<u8> {
  line = trial.lines[at]
  concat(["stretch={names[line.stretch]} line={line.number} | ", line.text, "\n"])
}

fn limit(ms: Offset?) -> Text {
  if ms is some(known) { "{known}" } else { "unbounded" }
}

// A file's name may have spaces, or even a line break.
fn stretch_names(trial: Trial) -> List<Text> {
  trial.stretches.map(stretch => {
    is_plain = stretch.name.bytes.all(byte => byte > 127 or plain_bytes.has(byte))
    if is_plain { stretch.name } else { json.encode(stretch.name) }
  })
}
