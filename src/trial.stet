// Reads the logs of one trial, and splits them at reboots.
import ./fields { Event, Fields, Uptime }

const byte_order_mark = "\u{feff}"

// All that one robot, or the base station, wrote.
pub data Log { name: Text, contents: List<u8> }

pub data Line {
  log: Size,
  number: Size,  // counted from 1 in its file
  stretch: Size,
  time: Uptime,
  event: Event,
  text: [u8],
}

// The lines between two reboots, which share one clock. `first` and `last` index the trial's lines.
pub data Stretch { name: Text, first: Size, last: Size }

// The lines and the stretches are in the order of the logs, and then of each log's file.
pub type Trial { pub readonly lines: List<Line>, pub readonly stretches: List<Stretch> }
  claim is_in_order(@lines)
  claim every line in @lines { line.stretch < @stretches.size }

// Each log's lines are together, and time never goes back within a stretch.
pub spec fn is_in_order(lines: [Line]) -> Bool {
  every at in 1..lines.size {
    lines[at - 1].log <= lines[at].log
      and if lines[at - 1].stretch == lines[at].stretch { lines[at - 1].time <= lines[at].time }
  }
}

pub data BadLine { log: Size, number: Size, problem: fields.Problem }

pub fn Trial.read(logs: [Log]) -> Trial {
  var lines = List<Line>(), stretches = List<Stretch>()
  for log, source in logs {
    var number = 0, startups = 0
    contents = source.contents.strip_prefix(byte_order_mark) else source.contents[..]
    for raw in contents.split('\n') {
      invariant if lines.last() is some(line) {
        line.log <= log and line.stretch == stretches.size - 1
      }

      number += 1
      text = raw.strip_suffix("\r") else raw
      parsed = fields.parse(text) catch problem { fail BadLine { log, number, problem } }
      found = parsed else continue
      if starts_stretch(lines.last(), log, found) {
        startups += 1
        name = "{source.name}#{startups}"
        stretches.push(Stretch { name, first: lines.size, last: lines.size })
      }

      stretch = stretches.size - 1
      stretches[stretch].last = lines.size
      lines.push(Line { log, number, stretch, time: found.time, event: found.event, text })
    }
  }

  Trial { lines, stretches }
}

fn starts_stretch(previous: read Line?, log: Size, next: Fields) -> Bool {
  line = previous else return true
  line.log != log or next.time < line.time or next.event is :boot
}
