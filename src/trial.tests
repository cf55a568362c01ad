import ./samples { logs_of }

// Gives each stretch's name and the numbers of its first and last lines.
fn stretches_of(texts: [Str]) -> Text {
  logs = logs_of(texts)
  trial = Trial.read(logs)
  trial.stretches
    .map(each => "{each.name}:{trial.lines[each.first].number}-{trial.lines[each.last].number}")
    .join(" ")
}

test "a log is split where its time goes back, but not at a tie" {
  expect stretches_of(["t=5\nt=5\nt=9\nt=8\nt=20\nt=0\n"]) == "a#1:1-3 a#2:4-5 a#3:6-6"
}

test "a step back of up to a hundredth is out of order, and a longer one is a reboot" {
  most = Int.max_value()
  (above, least) = each((100, 99), (199, 198), (200, 198), (10000, 9900), (most, most - most / 100))
  expect stretches_of(["t={above}\nt={each(least, above - 1)}"]) fails BadLine {
    log: 0,
    number: 2,
    problem: :out_of_order,
  }

  expect stretches_of(["t={above}\nt={least - 1}"]) == "a#1:1-1 a#2:2-2"
}

test "a boot line, a log's first line and a step back from under 100 ms are never out of order" {
  expect stretches_of(["t=10000\nt=9999 event=boot", "t=9998", "t=99\nt=98"])
    == "a#1:1-1 a#2:2-2 b#1:1-1 c#1:1-1 c#2:2-2"
}

test "a boot line is refused if the next steps back by more than a hundredth" {
  start = "t=5\nt=10000 event=boot\n\n# note\n"
  expect stretches_of(["{start}t={each(0, 9899)}\noops\n"]) fails BadLine {
    log: 0,
    number: 2,
    problem: :joined_lines,
  }

  expect stretches_of(["{start}t=9900"]) fails BadLine { log: 0, number: 5, problem: :out_of_order }
}

test "a boot line isn't refused for another, a cut line, a later reboot or the next log" {
  boot = "t=500 event=boot"
  expect stretches_of([
    "{boot}\nt=3 event=boot",
    "{boot}\nt=3 a=\"",
    "{boot}\nt=500\nt=3",
    boot,
    "t=3",
  ]) == "a#1:1-1 a#2:2-2 b#1:1-1 c#1:1-2 c#2:3-3 d#1:1-1 e#1:1-1"
}

test "a boot line starts one stretch, whatever its time" {
  expect stretches_of(["t=1 event=boot\nt=2\nt=7 event=boot\nt=1 event=boot"])
    == "a#1:1-2 a#2:3-3 a#3:4-4"
}

test "two logs never share a stretch, and an empty one has none" {
  expect stretches_of(["t=1", "", "# nothing\n\n", "t=2"]) == "a#1:1-1 d#1:1-1"
}

test "a line keeps its text and number, without its line ending or a byte-order mark" {
  logs = logs_of(["\u{feff}t=1 a \r\n\r\n# note\n  t=2"])
  lines = Trial.read(logs).lines
  expect lines.map(line => "{line.number}:{line.text.utf8_lossy()}") == ["1:t=1 a ", "4:  t=2"]
}

test "a bad line is named" {
  expect stretches_of(["t=1", "t=1\n\noops\n"]) fails BadLine {
    log: 1,
    number: 3,
    problem: :unreadable(:no_time),
  }
}

test "a line that's cut short keeps its text and number, and is in no stretch" {
  logs = logs_of(["t=1\r\n\r\noops", "\u{feff} t= ", "t=1\n# not"])
  trial = Trial.read(logs)
  expect trial.stretches.map(stretch => stretch.name) == ["a#1", "c#1"]
  expect trial.cut_lines
    == [CutLine { log: 0, number: 3, text: "oops" }, CutLine { log: 1, number: 1, text: " t= " }]
}

table Row      | text: Str             | has_time: Bool {
  note         | "t=7 battery=80"      | true
  quoted       | "t=7 reply=\"OK\r\""  | true
  send         | "t=7 event=send id=x" | true
  time_last    | "battery=80 t=7"      | true
  blank        | " "                   | false
  comment      | "# note"              | false
  switched_off | "# t=9 event=boot"    | false
}

table Ending | text: Str {
  lf         | "\n"
  cr_lf      | "\r\n"
  cr_cr_lf   | "\r\r\n"
  lf_cr      | "\n\r"
  cr         | "\r"
}

test "however its lines end, a log is read whole or refused" (rows: List<(Row, Ending)>) {
  logs = logs_of([rows.map(((row, ending)) => "{row.text}{ending.text}").join("")])
  trial = Trial.read(logs) catch _ {
    expect rows.any(((_, ending)) => ending == :cr)
    return
  }

  written = rows.map(((row, _)) => row).filter(row => row.has_time)
  expect trial.lines.size == written.size
  for at, line in trial.lines {
    expect line.time == 7 and line.event == if written[at] == :send { :send("x") } else { :other }
  }
}

test "wherever a power cut joins two lines, they're refused, or there are still two startups" {
  line = each("t=20900 battery=low volts=10.2", `t=20900 note="a b" event=send id=x`, "a=1 t=20900")
  gap = each("", "\n# note\n")
  for size in 0..=line.size {
    logs = logs_of(["t=20030\n{line[..size]}t=0 event=boot\n{gap}t=5020\n"])
    trial = Trial.read(logs) catch bad {
      expect bad.number == 2
      continue
    }

    expect trial.lines.map(each => (each.stretch, each.time)) == [(0, 20030), (1, 0), (1, 5020)]
  }
}

fn find_in(texts: [Str], log: Size, number: Size) -> Size {
  logs = logs_of(texts)
  Trial.read(logs).find_line(logs, log, number)
}

test "a line is found by its number in its own file, or else the reason is given" {
  texts = ["t=1\nt=2\nt=3\nt=4\nt=5\nt=6", "# b\nt=5\n\nt=1\nt="]
  expect find_in(texts, 0, 6) == 5 and find_in(texts, 1, 2) == 6 and find_in(texts, 1, 4) == 7
  expect find_in(texts, 1, 0) fails NoLine.before_start
  expect find_in(texts, 1, each(1, 3)) fails NoLine.skipped
  expect find_in(texts, 1, 5) fails NoLine.cut_short
  expect find_in(texts, 1, 6) fails NoLine.past_end
}

test "no blank line follows a log's last LF" {
  expect find_in([each("t=1", "t=1\n", "t=1\r\n")], 0, 2) fails NoLine.past_end
  expect find_in([each("t=1\n\n", "t=1\n ", "t=1\n#")], 0, 2) fails NoLine.skipped
  expect find_in([each("", "\u{feff}")], 0, 1) fails NoLine.past_end
}
