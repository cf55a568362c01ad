// clock-align [--reference STRETCH] [--drift PPM] [--zero LOG:LINE] LOG...
import cli
import io
import system
import ./align
import ./drift
import ./messages
import ./placement
import ./report
import ./trial { Line, Trial }

// Merges logs whose times count from different startups, using the messages between them.
//
// Each LOG is one robot's or the base station's, with lines such as `t=1200 event=send id=m7`.
// t is milliseconds since startup. event=send and event=recv are matched by id. A reboot is an
// event=boot line, or a step back in t of more than a hundredth. A smaller step back is refused.
//
// Exits with 0 if the logs fit together, 1 if they contradict each other, 2 for bad input, and 3 if
// output was lost.
data Options {
  logs: LogFiles,
  reference: Text?,    // use this stretch's clock for the merged log, as in base.log#2
  drift: drift.Ppm?,   // let the other clocks gain or lose up to PPM parts in a million on that one
  zero: cli.AnyText?,  // count time from this line of this log, as in amy.log:57
}

type LogFiles = List<cli.File> where it.size > 0

Options is cli.Cli {
  logs as "LOG",
  reference as "--reference STRETCH",
  drift as "--drift PPM",
  zero as "--zero LOG:LINE"
}

// Each holds the message for the user.
type Failure = contradiction(Text) | bad_input(Text)

// What --zero names. `text` is its value as it was typed.
data ChosenLine { log: Size, number: Size, text: Text }

fn parse_zero(files: [cli.File], text: Str) -> ChosenLine {
  (name, digits) = text.cut_last(':')
  number = digits?.parse_size_clamped()
    else fail Failure.bad_input("--zero: write LOG:LINE, with LINE in digits, as in amy.log:57")

  log = files.find_where(file => file.text() == name) else fail Failure.bad_input(
    "--zero: there's no log {name}. Write its name just as it is on the command line"
  )

  ChosenLine { log, number, text }
}

fn read_logs(files: [cli.File]) -> List<trial.Log> {
  {
    refuse_repeats(files)
    files.map(file => trial.Log { name: file.text(), contents: io.read(file.path()) })
  } catch io.Error(e) {
    fail Failure.bad_input(e.unquoted())
  }
}

// One file can have several paths, and would pass for as many robots.
fn refuse_repeats(files: [cli.File]) {
  var names = Map<(Int, Int), Text>()
  for file in files {
    name = file.text()
    stat = io.stat(file.path()) else fail io.error(file.path(), :missing)
    if names.get((stat.device, stat.inode)) is some(first) {
      fail Failure.bad_input(
        if name == first { "{name} is named twice" } else { "{name} is the same file as {first}" }
      )
    }

    names[(stat.device, stat.inode)] = name
  }
}

fn location(logs: [trial.Log], line: Line) -> Text { "{logs[line.log].name}:{line.number}" }

fn warn_of_short_logs(logs: [trial.Log], parsed: Trial) {
  var has_lines = Set.of(parsed.stretches.map(stretch => parsed.lines[stretch.first].log))
  for cut in parsed.cut_lines {
    has_lines.add(cut.log)
    place = "{logs[cut.log].name}:{cut.number}"
    say("warning: {place}: the last line is cut short, so it isn't merged")
  }

  for at, log in logs {
    if not has_lines.has(at) { say("warning: {log.name} has no lines") }
  }
}

fn match_messages(logs: [trial.Log], lines: [Line]) -> List<messages.Message> {
  traffic = messages.match_up(lines) catch reused {
    first = location(logs, lines[reused.first])
    second = location(logs, lines[reused.second])
    fail Failure.bad_input("{second}: this id was also sent by another stretch, at {first}")
  }

  if traffic.sent_again.first() is some(at) {
    count = traffic.sent_again.size.with_noun("identifier was", "identifiers were")
    place = location(logs, lines[at])
    say("warning: {count} sent again, starting at {place}. Receipts are matched to the first send")
  }

  if traffic.never_sent.first() is some(at) {
    count = traffic.never_sent.size.with_noun("receipt has", "receipts have")
    say("warning: {count} no send in these logs, starting at {location(logs, lines[at])}")
  }

  traffic.messages
}

fn find_stretch(trial: Trial, name: Str) -> Size {
  trial.stretches.find_where(stretch => stretch.name == name) else fail Failure.bad_input(
    "--reference: there's no stretch {name}. Write LOG#1, LOG#2 and so on"
  )
}

fn find_zero(logs: [trial.Log], parsed: Trial, chosen: ChosenLine) -> Size {
  parsed.find_line(logs, chosen.log, chosen.number) catch reason {
    fail Failure.bad_input("--zero: {chosen.text} {reason.message}")
  }
}

// If the logs contradict each other, it prints how, and fails.
fn merge(
  parsed: Trial,
  matched: [messages.Message],
  reference: Size?,
  ppm: drift.Ppm?,
  zero: Size?,
) -> align.Alignment {
  align.align(parsed, matched, reference, ppm, zero) catch align.Contradiction(found) {
    io.with_stdout(add => report.contradiction(parsed, found, add))
    message = "the logs contradict each other, so nothing was merged"
    if ppm is none {
      fail Failure.contradiction("{message}. If the clocks drift, try --drift PPM")
    }

    io.write_stdout(report.least_drift(align.least_drift(parsed, matched, reference)))
    fail Failure.contradiction(message)
  }
}

fn run(options: Options) {
  chosen = options.zero.map(value => parse_zero(options.logs, value.text()))
  logs = read_logs(options.logs)
  parsed = Trial.read(logs) catch bad {
    fail Failure.bad_input("{logs[bad.log].name}:{bad.number}: {bad.problem.message()}")
  }

  warn_of_short_logs(logs, parsed)
  matched = match_messages(logs, parsed.lines)
  reference = options.reference.map(name => find_stretch(parsed, name))
  zero = chosen.map(line => find_zero(logs, parsed, line))
  alignment = merge(parsed, matched, reference, options.drift, zero) catch e {
    match e {
      placement.LoneReference(lone) => {
        name = parsed.stretches[lone.stretch].name
        fail Failure.bad_input("--reference: {name} exchanged no message with another stretch")
      }
      align.UnplacedZero(unplaced) => {
        place = location(logs, parsed.lines[unplaced.line])
        fail Failure.bad_input("--zero: {place} is unplaced, so it has no merged time")
      }
      else => fail e
    }
  }

  io.with_stdout(add => {
    report.merged_log(parsed, alignment, add)
    report.cut_lines(logs, parsed.cut_lines, add)
  })
}

// Prints on standard error, with any control characters escaped.
fn say(message: Str) { Log.line("clock-align: {system.unquoted_line(message)}") }

fn stop(exit_code: u8, message: Str) -> u8 {
  say(message)
  exit_code
}

fn main() -> u8 {
  options = cli.read<Options>("clock-align") catch e { return cli.report(e) }
  run(options) catch e {
    return match e {
      Failure(:contradiction(message)) => stop(1, message)
      Failure(:bad_input(message)) => stop(2, message)
      io.Error(lost) => stop(3, "the output is incomplete: {lost.text()}")
    }
  }

  0
}
