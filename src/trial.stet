// Reads the logs of one trial, and splits them at reboots.
import ./fields { Event, Fields, Uptime }

const byte_order_mark = "\u{feff}"

// All that one robot, or the base station, wrote.
pub data Log { name: Text, contents: List<u8> }

pub data Line {
  log: Size,
  number: Size,  // counted from 1 in its file
  stretch: Size,
  time: Uptime,
  event: Event,
  text: [u8],
}

// The lines between two reboots, which share one clock. `first` and `last` index the trial's lines.
pub data Stretch { name: Text, first: Size, last: Size }

// A log's last line, which stops too soon to be read. It's in no stretch, and bounds nothing.
pub data CutLine { log: Size, number: Size, text: [u8] }

// Each list is in the order of the logs, and then of each log's file.
pub type Trial {
  pub readonly lines: List<Line>,
  pub readonly stretches: List<Stretch>,
  pub readonly cut_lines: List<CutLine>,
}
  claim is_in_order(@lines)
  claim every line in @lines { line.stretch < @stretches.size }
  claim are_reboots_clear(@lines)
  claim are_startups_whole(@lines)

// Each log's lines are together, and time never goes back within a stretch.
pub spec fn is_in_order(lines: [Line]) -> Bool {
  every at in 1..lines.size {
    lines[at - 1].log <= lines[at].log
      and if lines[at - 1].stretch == lines[at].stretch { lines[at - 1].time <= lines[at].time }
  }
}

// A line that's only out of order never makes a reboot: each one shows as a boot line, or as a step
// back of more than a hundredth.
spec fn are_reboots_clear(lines: [Line]) -> Bool {
  opaque

  every at in 1..lines.size {
    if lines[at - 1].log == lines[at].log and lines[at - 1].stretch != lines[at].stretch {
      lines[at].event is :boot or 100 * lines[at].time < 99 * lines[at - 1].time
    }
  }
}

// A boot line shares its clock with the next line of its log, unless that's a boot line too.
spec fn are_startups_whole(lines: [Line]) -> Bool {
  opaque

  every at in 1..lines.size {
    if lines[at - 1].log == lines[at].log and lines[at - 1].event is :boot {
      lines[at].event is :boot or lines[at - 1].stretch == lines[at].stretch
    }
  }
}

pub data BadLine { log: Size, number: Size, problem: Problem }

pub type Problem = unreadable(fields.Problem) | out_of_order | joined_lines

pub fn Problem.message(self) -> Text {
  match self {
    :unreadable(reason) => reason.message
    :out_of_order =>
      "t= steps back a little, so the line is out of order. A real reboot needs event=boot"
    :joined_lines => "t= steps back after this event=boot, so it may be two lines joined"
  }
}

// Why a log's line is in no stretch.
pub table NoLine | message: Str {
  before_start   | "is before the log's first line, which is 1"
  skipped        | "is blank or a comment"
  cut_short      | "is cut short, so it isn't merged"
  past_end       | "is past the log's end"
}

pub fn Trial.read(logs: [Log]) -> Trial {
  // No line is lost, but for blanks, comments and those that are cut short.
  claim if succeeds {
    every log in 0..logs.size {
      every number in 1..=rows_of(logs[log]).size { is_kept(logs, result.lines, log, number) }
    }
  }

  // None is made up or changed, and none is repeated or moved.
  claim if succeeds {
    every line in result.lines { is_copied(logs, line) }
  }

  claim if succeeds { are_in_file_order(result.lines) }

  // Each line that's cut short is set aside, once and unchanged, and no other line is.
  claim if succeeds { are_set_aside(logs, logs.size, result.cut_lines) }
  claim if succeeds {
    every line in result.lines { not is_cut_short(logs, line.log, line.number) }
  }

  // Every other line has the time and the event that its own text gives.
  claim if succeeds {
    every line in result.lines { is_parsed(line) }
  }

  // A new stretch starts at each reboot and with each log, and nowhere else.
  claim if succeeds { are_split_at_reboots(result.lines) }
  claim if succeeds { are_ends_right(result.lines, result.stretches) }

  // The logs are refused just if a line is bad, and the first such line is the one that's named.
  claim if succeeds { are_logs_good_before(logs, logs.size) }
  claim if fails bad {
    are_logs_good_before(logs, bad.log)
      and any reached: Size { is_first_refusal(logs, bad, reached) }
  }

  // A flat battery doesn't stop the merge.
  claim if fails bad { not is_cut_short(logs, bad.log, bad.number) }

  var lines = List<Line>(), stretches = List<Stretch>(), cut_lines = List<CutLine>()
  for log, source in logs {
    invariant stretches.size == if lines.last() is some(line) { line.stretch + 1 } else { 0 }

    // The earlier logs have no bad line, and those that are cut short have been set aside.
    invariant are_logs_good_before(logs, log)
    invariant are_set_aside(logs, log, cut_lines)

    var number = 0, startups = 0
    contents = source.body()
    for raw in contents.split('\n') {
      invariant 0 <= number <= rows_of(source).size
        and _rest.remaining() == rows_of(source)[number..]
      invariant every line in lines {
        line.log < log or (line.log == log and line.number <= number)
      }

      invariant every done in 1..=number { is_kept(logs, lines, log, done) }
      invariant every line in lines { is_copied(logs, line) and is_parsed(line) }
      invariant are_split_at_reboots(lines)
      invariant are_ends_right(lines, stretches)
      invariant are_set_aside(
        logs,
        if number == rows_of(source).size { log + 1 } else { log },
        cut_lines,
      )
      invariant every done in 1..=number { refusal_at(logs, log, done) is none }
      invariant latest_number(logs, log, number)
        == if lines.last() is some(line) and line.log == log { line.number } else { 0 }

      number += 1
      text = raw.strip_suffix("\r") else raw
      parsed = fields.parse(text) catch reason {
        is_last = number == contents.split('\n').count()
        if not is_last or raw.has('\r') {
          bad = BadLine { log, number, problem: :unreadable(reason) }
          prove is_first_refusal(logs, bad, number)
          fail bad
        }

        cut_lines.push(CutLine { log, number, text })
        continue
      }

      found = parsed else continue
      is_startup = starts_stretch(lines.last(), log, number, found) catch bad {
        prove is_first_refusal(logs, bad, number)
        fail bad
      }

      if is_startup {
        startups += 1
        name = "{source.name}#{startups}"
        stretches.push(Stretch { name, first: lines.size, last: lines.size })
      }

      stretch = stretches.size - 1
      stretches[stretch].last = lines.size
      lines.push(Line { log, number, stretch, time: found.time, event: found.event, text })
    }
  }

  Trial { lines, stretches, cut_lines }
}

// Returns the index of the line with this number. `logs` are those that the trial was read from.
pub fn Trial.find_line(self, logs: [Log], log: Size, number: Size) -> Size {
  claim succeeds == any line in @lines { line.log == log and line.number == number }
  claim if succeeds {
    @lines.get(result) is some(line) and line.log == log and line.number == number
  }

  if @lines.find_where(line => line.log == log and line.number == number) is some(at) { return at }
  if number == 0 { fail NoLine.before_start }
  if number > logs[log].line_count() { fail NoLine.past_end }
  if @cut_lines.any(cut => cut.log == log and cut.number == number) { fail NoLine.cut_short }
  fail NoLine.skipped
}

fn Log.body(self) -> [u8] { @contents.strip_prefix(byte_order_mark) else @contents[..] }

// The last LF ends a line, and doesn't start another.
fn Log.line_count(self) -> Int {
  body = @body()
  body.count(byte => byte == '\n') + if body.is_empty() or body.ends_with("\n") { 0 } else { 1 }
}

// Whether `next`, which is line `number` of the log, is on a new clock. It fails if `t` steps back
// in a way that can't be taken for a reboot.
fn starts_stretch(previous: read Line?, log: Size, number: Size, next: Fields) -> Bool {
  above = previous else return true
  if above.log != log or next.event is :boot { return true }

  step_back = above.time - next.time
  if step_back <= 0 { return false }

  // Two threads may log a little out of order, while a reboot takes the time back much further.
  if step_back <= above.time / 100 { fail BadLine { log, number, problem: :out_of_order } }

  // A cut line that runs into the next startup's has the old clock's time and the new one's event.
  if above.event is :boot {
    fail BadLine { log, number: above.number, problem: :joined_lines }
  }

  true
}

// The lines of a log's file, each with any CR that comes before its LF.
spec fn rows_of(log: Log) -> [[u8]] {
  (log.contents.strip_prefix(byte_order_mark) else log.contents[..]).parts('\n')
}

// The text of the line with this number, or none if there's no such line.
spec fn text_at(logs: [Log], log: Int, number: Int) -> [u8]? {
  row = try rows_of(try logs.get(log)).get(number - 1)
  row.strip_suffix("\r") else row
}

// Whether the line with this number can't be read, has no LF after it, and has no CR in it.
spec fn is_cut_short(logs: [Log], log: Int, number: Int) -> Bool {
  source = logs.get(log) else return false
  rows = rows_of(source)
  row = rows.get(number - 1) else return false
  number == rows.size and not row.has('\r') and fields.parse(row) fails _
}

// Whether these are just the lines that are cut short in the logs before `end`, in order.
spec fn are_set_aside(logs: [Log], end: Int, cuts: [CutLine]) -> Bool {
  (every cut in cuts {
    cut.log < end
      and is_cut_short(logs, cut.log, cut.number)
      and text_at(logs, cut.log, cut.number) == cut.text
  })
    and (every at in 1..cuts.size { cuts[at - 1].log < cuts[at].log })
    and every log, source in logs {
      if log < end and is_cut_short(logs, log, rows_of(source).size) {
        any cut in cuts { cut.log == log }
      }
    }
}

spec fn fields_at(logs: [Log], log: Int, number: Int) -> Fields? {
  text = try text_at(logs, log, number)
  if fields.parse(text) returns some(found) { found } else { none }
}

// The number of the last line that has a time, among the log's first `count`, or else 0.
spec fn latest_number(logs: [Log], log: Int, count: Int) -> Int {
  if count <= 0 { return 0 }
  if fields_at(logs, log, count) is none { latest_number(logs, log, count - 1) } else { count }
}

// Which line has to be refused once the one with this number is read, and why.
spec fn refusal_at(logs: [Log], log: Int, number: Int) -> (Int, Problem)? {
  text = try text_at(logs, log, number)
  if is_cut_short(logs, log, number) { return none }
  if fields.parse(text) fails reason { return (number, :unreadable(reason)) }

  found = try fields_at(logs, log, number)
  number_above = latest_number(logs, log, number - 1)
  above = try fields_at(logs, log, number_above)
  if found.event is :boot or found.time >= above.time { return none }
  if 100 * found.time >= 99 * above.time { return (number, :out_of_order) }
  if above.event is :boot { (number_above, :joined_lines) } else { none }
}

// Whether the log is good until the line `reached` is read, and then has to be refused in this way.
spec fn is_first_refusal(logs: [Log], bad: BadLine, reached: Int) -> Bool {
  refusal_at(logs, bad.log, reached) == (bad.number, bad.problem)
    and every number in 1..reached { refusal_at(logs, bad.log, number) is none }
}

spec fn are_logs_good_before(logs: [Log], end: Int) -> Bool {
  every log, source in logs {
    if log < end {
      every number in 1..=rows_of(source).size { refusal_at(logs, log, number) is none }
    }
  }
}

// Whether a new clock starts between these two lines.
spec fn is_break(above: Line, line: Line) -> Bool {
  above.log != line.log or line.time < above.time or line.event is :boot
}

spec fn are_split_at_reboots(lines: [Line]) -> Bool {
  (if lines.size > 0 { lines[0].stretch == 0 }) and every at in 1..lines.size {
    lines[at].stretch
      == lines[at - 1].stretch + if is_break(lines[at - 1], lines[at]) { 1 } else { 0 }
  }
}

// Whether each stretch's `first` and `last` are the first and the last of its lines.
spec fn are_ends_right(lines: [Line], stretches: [Stretch]) -> Bool {
  (every at, line in lines {
    stretches.get(line.stretch) is some(stretch) and stretch.first <= at <= stretch.last
  })
    and every at, stretch in stretches {
      stretch.first <= stretch.last < lines.size
        and lines[stretch.first].stretch == at
        and lines[stretch.last].stretch == at
    }
}

spec fn is_copied(logs: [Log], line: Line) -> Bool {
  opaque

  text_at(logs, line.log, line.number) == line.text
}

spec fn is_parsed(line: Line) -> Bool {
  opaque

  fields.parse(line.text) returns some(found)
    and found.time == line.time
    and found.event == line.event
}

spec fn are_in_file_order(lines: [Line]) -> Bool {
  every at in 1..lines.size {
    (lines[at - 1].log, lines[at - 1].number) < (lines[at].log, lines[at].number)
  }
}

// Whether the line with this number is among those that were read, or needn't be.
spec fn is_kept(logs: [Log], lines: [Line], log: Int, number: Int) -> Bool {
  text = text_at(logs, log, number) else return true
  fields.is_blank_or_comment(text)
    or is_cut_short(logs, log, number)
    or any line in lines { line.log == log and line.number == number }
}
