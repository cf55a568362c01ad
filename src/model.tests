// Acts out small trials, runs the command on their logs, and judges what it prints by a slow model.
// The model knows what really happened, and shares no code with the command.
import random
import server/scenarios { CommandResult, run_command, write_file }
import ./main

const robot_count = 3

// Each log starts with lines that aren't printed, but still count toward the line numbers.
const preambles: List<List<Text>> = [[], ["# t=9 event=boot"], ["", " #"]]

// Last lines that can't be read. Most would change the result if they were believed.
const stumps: List<Text> = [
  "t=",
  "event=boot",
  "t=0 event=send id=",
  `t=0 event=boot note="`,
  `t=0 event=recv id=m0 note="lo`,
  `t=9000 event=send id=m0 note="lo`,
]

type Stump = Int where 0 <= it < stumps.size
type Robot = Int where 0 <= it < robot_count
type Pause = Int where 0 <= it <= 5

type Step =
  | wait(Pause)
  | idle  // a long wait
  | note(Robot)
  | send(Robot)
  | receive(Robot, age: Pause)  // one of the last few messages
  | retry(Robot, age: Pause)    // one of the last few that it has sent since it started up
  | reuse(Robot, age: Pause)    // it sends one of the last few identifiers, whoever sent that
  | reboot(Robot, Pause, is_marked: Bool)
  | jump(Robot, Pause)  // a fault: the clock skips ahead
  | foresee(Robot)      // a fault: it receives the next message to be sent
  | slip(Robot, Pause)  // a fault: a line is stamped a little earlier than the one above
  | cut(Robot, Stump)   // its log will end in the middle of a line

data Row { robot: Robot, number: Int, stretch: Size, time: Int, text: Text }
data TrueStretch { robot: Robot, name: Text, start: Int }

data World {
  now: Int = 0,
  rows: List<Row> = [],
  stretches: List<TrueStretch> = [],
  sends: List<Size> = [],  // the row of each message's first try
  resends: List<(Size, Size)> = [],  // a message and a row
  receipts: List<(Size, Size)> = [],  // a message and a row
  out_of_order: List<Size> = [],  // rows
  last_stumps: List<Stump?> = List.filled(robot_count, none),  // for each robot
  clock_starts: List<Int> = [-7, -3, 0],
  is_honest: Bool = true,
}

fn World.write(edit self, robot: Robot, rest: Str, is_startup: Bool = false) {
  own = @rows.filter(row => row.robot == robot)
  if is_startup or own.is_empty() {
    name = "r{robot}#{@stretches.count(each => each.robot == robot) + 1}"
    @stretches.push(TrueStretch { robot, name, start: @clock_starts[robot] })
  }

  stretch = @stretches.find_last_where(each => each.robot == robot) else panic("it has started")
  time = @now - @clock_starts[robot]
  number = preambles[robot].size + own.size + 1
  @rows.push(Row { robot, number, stretch, time, text: "t={time}{rest}" })
}

fn World.receive(edit self, robot: Robot, message: Size) {
  @receipts.push((message, @rows.size))
  @write(robot, " event=recv id=m{message}")
}

fn World.send_again(edit self, robot: Robot, message: Size) {
  @resends.push((message, @rows.size))
  @write(robot, " event=send id=m{message}")
}

// A slip of more than a hundredth passes for a reboot.
fn World.slip(edit self, robot: Robot, ms: Int) {
  above = @rows.last_where(row => row.robot == robot)?.time else return
  if ms > above { return }

  is_slight = ms * 100 <= above
  if is_slight { @out_of_order.push(@rows.size) }
  @clock_starts[robot] = @now - (above - ms)
  @is_honest = false
  @write(robot, " note=late", not is_slight)
}

fn World.act(edit self, step: Step) {
  match step {
    :wait(pause) => @now += pause
    :idle => @now += 100
    :note(robot) => @write(robot, " note=hello")
    :send(robot) => {
      @write(robot, " event=send id=m{@sends.size}")
      @sends.push(@rows.size - 1)
    }
    :receive(robot, age) => if not @sends.is_empty() {
      @receive(robot, @sends.size - 1 - age % @sends.size)
    }
    :retry(robot, age) => {
      current = @stretches.find_last_where(each => each.robot == robot)
      own = List<Size>
        .filled_by(@sends.size, message => message)
        .filter(message => @rows[@sends[message]].stretch == current)
      if not own.is_empty() { @send_again(robot, own[own.size - 1 - age % own.size]) }
    }
    :reuse(robot, age) => if not @sends.is_empty() {
      @send_again(robot, @sends.size - 1 - age % @sends.size)
    }
    :reboot(robot, pause, is_marked) => {
      steps_back = @rows.last_where(row => row.robot == robot) is some(last) and pause < last.time
      @clock_starts[robot] = @now
      @now += pause
      @write(robot, if is_marked or not steps_back { " event=boot" } else { "" }, true)
    }
    :jump(robot, pause) => {
      @clock_starts[robot] -= pause
      @is_honest = false
    }
    :foresee(robot) => {
      @receive(robot, @sends.size)
      @is_honest = false
    }
    :slip(robot, pause) => @slip(robot, pause + 1)
    :cut(robot, stump) => @last_stumps[robot] = stump
  }
}

// The rows of each send and its receipt.
fn World.messages(self) -> List<(Size, Size)> {
  @receipts.filter_map(((message, row)) => @sends.get(message).map(send => (send, row)))
}

// The rows of each two sends of one identifier by different stretches, in either order.
fn World.clashes(self) -> List<(Size, Size)> {
  tries = List.filled_by(@sends.size, message => (Size(message), @sends[message])) + @resends
  tries.flat_map(((message, row)) => {
    tries
      .filter(((same, other)) => same == message and @rows[other].stretch != @rows[row].stretch)
      .map(((_, other)) => (row, other))
  })
}

// gaps[a][b] is the least that b can have started after a, by the Floyd-Warshall algorithm.
fn World.gaps(self, messages: [(Size, Size)]) -> List<List<Int?>> {
  count = @stretches.size
  var gaps = List.filled(count, List<Int?>.filled(count, none))
  for a in 0..count { gaps[a][a] = 0 }
  for (send, receive) in messages {
    widen(
      edit gaps[@rows[send].stretch][@rows[receive].stretch],
      @rows[send].time - @rows[receive].time,
    )
  }

  for row in @rows {
    for later in row.stretch + 1..count {
      if @stretches[later].robot == row.robot { widen(edit gaps[row.stretch][later], row.time) }
    }
  }

  for via in 0..count {
    for a in 0..count {
      for b in 0..count {
        if gaps[a][via] is some(first) and gaps[via][b] is some(second) {
          widen(edit gaps[a][b], first + second)
        }
      }
    }
  }

  gaps
}

fn widen(edit gap: Int?, least: Int) { gap = max(gap else least, least) }

fn World.do_times_fit(self, messages: [(Size, Size)]) -> Bool {
  for a, gaps in @gaps(messages) {
    if gaps[a] != 0 { return false }
  }

  true
}

fn World.is_contradictory(self, messages: [(Size, Size)]) -> Bool {
  if not @do_times_fit(messages) { return true }

  // Takes any row that waits for no other, until there's none.
  var left = List<Size>.filled_by(@rows.size, at => at)
  while left.find_where(at => not left.any(other => @is_cause(messages, other, at))) is some(free) {
    _ = left.remove(free)
  }

  not left.is_empty()
}

fn World.is_cause(self, messages: [(Size, Size)], a: Size, b: Size) -> Bool {
  (a < b and @rows[a].robot == @rows[b].robot) or messages.has((a, b))
}

// The stretches that chains of messages join to this one, and itself.
fn World.group(self, stretch: Size) -> Set<Size> {
  var group = Set.of([stretch])
  for _ in @stretches {
    for (send, receive) in @messages() {
      ends = [@rows[send].stretch, @rows[receive].stretch]
      if ends.any(end => group.has(end)) { group.extend(ends) }
    }
  }

  group
}

// The row that a printed line quotes.
fn World.row_of(self, line: Str) -> Size {
  @rows.find_where(
    row => line.ends_with("stretch={@stretches[row.stretch].name} line={row.number} | {row.text}")
  ) else panic("no log has the line {line}")
}

fn value_of(line: Str, key: Str) -> Int? {
  (try line.words().filter_map(word => word.strip_prefix("{key}=")).first()).to_int()
}

// One step of a contradiction: the words of its heading, and the two rows that it quotes.
data Evidence { words: List<Text>, is_message: Bool, before: Size, after: Size }

// Reads the steps below a contradiction's first line, and expects each to be in the logs.
fn World.evidence_in(self, block: Str) -> List<Evidence> {
  lines = block.lines()[1..].filter(line => not line.is_empty())
  expect lines.size > 0 and lines.size % 3 == 0
  lines.chunks(3).list().map(step => {
    words = step[0].trim_suffix(":").words().map(word => copy word)
    before = @row_of(step[1])
    after = @row_of(step[2])
    if words[2] == "message" {
      expect @messages().has((before, after))
    } else {
      expect words[2] == "reboot" and @rows[before].stretch != @rows[after].stretch
      expect @rows[before].robot == @rows[after].robot
      expect @rows[before].number + 1 == @rows[after].number
    }

    Evidence { words, is_message: words[2] == "message", before, after }
  })
}

// Reads a heading as a person would. It says that the second stretch started at least so many ms
// after the first.
fn World.statement_in(self, step: Evidence) -> (Text, Text, Int) {
  own = @stretches[@rows[step.before].stretch].name
  match step.words[5..].map(word => word[..]) {
    [a, "started", "at", "least", ms, "ms", "after", b] => (b, a, whole_number(ms))
    [a, "started", "at", "most", ms, "ms", "after", b] => (a, b, -whole_number(ms))
    ["it", "arrived", ms, "ms", "before", "it", "left"] => (own, own, whole_number(ms))
    else => panic("can't read {step.words}")
  }
}

fn whole_number(digits: Str) -> Int {
  digits.parse_digits(10) else panic("{digits} isn't a number")
}

// Each heading follows from its two lines, and together they put a stretch after itself.
fn World.judge_loop(self, first_line: Str, steps: [Evidence]) {
  statements = steps.map(step => @statement_in(step))
  for at, step in steps {
    (earlier, later, least) = statements[at]
    expect earlier == @stretches[@rows[step.before].stretch].name
    expect later == @stretches[@rows[step.after].stretch].name
    expect least
      == @rows[step.before].time - if step.is_message { @rows[step.after].time } else { 0 }
    expect later == statements[(at + 1) % steps.size].0
  }

  miss = statements.sum(statement => statement.2)
  expect miss > 0 and first_line == "No offsets fit all of these, and they miss by {miss} ms."
}

// Each step ends at the line where the next one starts, or above it in the same log.
fn World.judge_circle(self, first_line: Str, steps: [Evidence]) {
  expect first_line == "Each of these comes before the next, and the last before the first."
  for at, step in steps {
    next = steps[(at + 1) % steps.size].before
    expect @rows[step.after].robot == @rows[next].robot and step.after <= next
  }
}

fn World.judge_contradictions(self, output: Str) -> Verdict {
  is_of_order = @do_times_fit(@messages())
  ending = if is_of_order { "" } else { "# There may be other contradictions behind these.\n" }
  body = output.strip_suffix(ending) else panic("it doesn't say that there may be others")
  blocks = body.split_text("# Contradiction. ").list()
  expect blocks[0] == "" and 1 <= blocks.size - 1 <= if is_of_order { 1 } else { 10 }

  var seen = Set<(Size, Size)>()
  for block in blocks[1..] {
    steps = @evidence_in(block)
    first_line = block.lines()[0]
    if is_of_order { @judge_circle(first_line, steps) } else { @judge_loop(first_line, steps) }

    // Each contradiction has to stand without the messages that aren't shown, and share none.
    shown = steps.filter(step => step.is_message).map(step => (step.before, step.after))
    expect @is_contradictory(shown)
    for message in shown { expect seen.add(message) }
  }

  if is_of_order { :circle } else { :loops(blocks.size - 1) }
}

fn World.judge_merged_log(self, output: Str, wanted: Size?) {
  in_log_order =
    List<Size>.filled_by(@stretches.size, at => at).sorted_by(at => @stretches[at].robot)
  best = in_log_order.filter(at => @group(at).size > 1).min_by(at => -@group(at).size)
  reference = wanted else best
  placed = if reference is some(at) { @group(at) } else { Set<Size>() }

  lines = output.lines()
  merged = lines.filter(line => line.starts_with("at="))
  order = merged.map(line => @row_of(line))
  unplaced = lines.filter(line => line.starts_with("stretch=") and line.contains(" | "))
  all_rows = List<Size>.filled_by(@rows.size, at => at)
  expect order.sorted() == all_rows.filter(at => placed.has(@rows[at].stretch))
  expect unplaced.map(line => @row_of(line))
    == all_rows.filter(at => not placed.has(@rows[at].stretch)).sorted_by(at => @rows[at].robot)

  expect merged.map(line => value_of(line, "at") else panic("no time")).is_sorted()
  messages = @messages()
  for position, row in order {
    expect not order[position..].any(later => @is_cause(messages, later, row))
  }

  if reference is some(origin) {
    expect lines[0].ends_with(" on the clock of {@stretches[origin].name}.")
    for position, stretch in in_log_order {
      numbers = @rows.filter(row => row.stretch == stretch).map(row => row.number)
      start = "stretch={@stretches[stretch].name} lines={numbers[0]}-{numbers[numbers.size - 1]} "
      expect lines[position + 1].strip_prefix(start) is some(rest)
        and (rest == "unplaced") == not placed.has(stretch)
    }

    for stretch in placed { @judge_stretch(lines, origin, stretch) }
  }
}

fn World.judge_stretch(self, lines: [Str], reference: Size, stretch: Size) {
  name = @stretches[stretch].name
  summary =
    lines.first_where(line => line.starts_with("stretch={name} lines=")) else panic("no {name}")
  offset = value_of(summary, "offset") else panic("no offset")
  gaps = @gaps(@messages())
  low = gaps[reference][stretch]
  high = gaps[stretch][reference].map(gap => -gap)
  uncertainty = if low is some(a) and high is some(b) { max(offset - a, b - offset) } else { none }
  expect value_of(summary, "min") == low and value_of(summary, "max") == high
  expect value_of(summary, "uncertainty") == uncertainty
  expect (low else offset) <= offset <= (high else offset)
  if low is some(a) and high is some(b) { expect (b - offset) - (offset - a) is 0 | 1 }

  truth = @stretches[stretch].start - @stretches[reference].start
  if @is_honest { expect (low else truth) <= truth <= (high else truth) }

  for line in lines.filter(line => line.starts_with("at=") and line.contains("={name} ")) {
    expect value_of(line, "at") == @rows[@row_of(line)].time + offset
    expect value_of(line, "uncertainty") == uncertainty
  }
}

fn expect_refusal(outcome: CommandResult, reason: Str) {
  expect outcome.exit_code == 2 and outcome.stdout == ""
  expect outcome.stderr.ends_with("clock-align: {reason}\n")
}

fn World.place(self, row: Size) -> Text { "r{@rows[row].robot}:{@rows[row].number}" }

type Verdict = merged | loops(Int) | circle | lone_reference | reused_id | out_of_order

// The lines of the robot's file.
fn World.log(self, robot: Robot) -> List<Text> {
  var lines = preambles[robot] + @rows.filter(row => row.robot == robot).map(row => row.text)
  if @last_stumps[robot] is some(stump) { lines.push(stumps[stump]) }
  lines
}

fn World.cut_section(self) -> Text {
  var rows = ""
  for robot in 0..robot_count {
    stump = @last_stumps[robot] else continue
    rows.add("log=r{robot} line={@log(robot).size} | {stumps[stump]}\n")
  }

  if rows.is_empty() { "" } else { "\n# Cut short. These last lines can't be read.\n{rows}" }
}

fn World.warnings(self) -> Text {
  var warnings = List<Text>()
  for robot in 0..robot_count {
    if @last_stumps[robot] is not none {
      warnings.push("r{robot}:{@log(robot).size}: the last line is cut short, so it isn't merged")
    }
  }

  for robot in 0..robot_count {
    if @log(robot) == preambles[robot] { warnings.push("r{robot} has no lines") }
  }

  if @resends.map(((_, row)) => row).min_by(row => @rows[row].robot) is some(first) {
    ids = Set.of(@resends.map(((message, _)) => message))
    count = if ids.size == 1 { "1 identifier was" } else { "{ids.size} identifiers were" }
    warnings.push(
      "{count} sent again, starting at {@place(first)}. Receipts are matched to the first send"
    )
  }

  unsent = @receipts.filter(((message, _)) => message >= @sends.size).map(((_, row)) => row)
  if unsent.min_by(row => @rows[row].robot) is some(first) {
    count = if unsent.size == 1 { "1 receipt has" } else { "{unsent.size} receipts have" }
    warnings.push("{count} no send in these logs, starting at {@place(first)}")
  }

  warnings.map(warning => "clock-align: warning: {warning}\n").join("")
}

fn World.judge(self, outcome: CommandResult, wanted: Size?) -> Verdict {
  if @out_of_order.min_by(row => @rows[row].robot) is some(row) {
    reason = "t= steps back a little, so the line is out of order. A real reboot needs event=boot"
    expect_refusal(outcome, "{@place(row)}: {reason}")
    return :out_of_order
  }

  // The clash that's named is the first to be complete, as the logs are read in turn.
  first_clash = @clashes()
    .filter(((a, b)) => (@rows[a].robot, a) < (@rows[b].robot, b))
    .min_by(((a, b)) => (@rows[b].robot, b, @rows[a].robot, a))
  if first_clash is some((a, b)) {
    expect_refusal(outcome, "{@place(b)}: this id was also sent by another stretch, at {@place(a)}")
    return :reused_id
  }

  if wanted is some(stretch) and @group(stretch).size == 1 {
    name = @stretches[stretch].name
    expect_refusal(outcome, "--reference: {name} exchanged no message with another stretch")
    return :lone_reference
  }

  if @is_contradictory(@messages()) {
    expect outcome.exit_code == 1 and not @is_honest
    expect outcome.stderr.starts_with(@warnings())
    return @judge_contradictions(outcome.stdout)
  }

  expect outcome.exit_code == 0 and outcome.stderr == @warnings()
  rest = outcome.stdout.strip_suffix(@cut_section()) else panic("a line that's cut short is lost")
  expect not rest.contains("# Cut short")
  @judge_merged_log(rest, wanted)
  :merged
}

// Runs the command with no option, and then with the stretch that `choice` picks as the reference.
// Returns the verdict of each run.
fn try_trial(steps: [Step], choice: u8) -> List<Verdict> {
  var world = World {}
  for step in steps { world.act(step) }
  for robot in 0..robot_count { write_file("r{robot}", world.log(robot).join("\n")) }

  plain = world.judge(run_command("r0 r1 r2"), none)
  if world.stretches.is_empty() { return [plain] }

  wanted = Size(Int(choice) % world.stretches.size)
  [plain, world.judge(run_command("r0 r1 r2 --reference {world.stretches[wanted].name}"), wanted)]
}

test "the output agrees with the model" (steps: List<Step>, choice: u8) with scenarios {
  scenarios.run(main.main, autostart: false, () => { _ = try_trial(steps, choice) })
}

// Generated lists tend to be short or full of faults, so these are long, with few.
test "long and busy trials agree with the model" with scenarios {
  set_time_limit(120s)
  scenarios.run(main.main, autostart: false, () => {
    var rng = random.new(1)
    verdicts = List.filled_by(300, turn => {
      try_trial(List.filled_by(50, _ => random_step(edit rng)), u8.wrap(turn))
    })

    expect 100 < verdicts.count(runs => runs[0] == :merged) < 270
    expect verdicts.count(runs => runs[1] == :merged) > 100
    expect verdicts.count(runs => runs[1] == :lone_reference) > 10
    expect verdicts.count(runs => runs[0] == :reused_id) > 10
  })
}

// With this many faults, most trials have a contradiction, and some have several. Where no time
// passes, it can only be one of order.
test "faulty trials agree with the model" with scenarios {
  set_time_limit(120s)
  scenarios.run(main.main, autostart: false, () => {
    var rng = random.new(2)
    verdicts = List.filled_by(200, turn => {
      var steps = List.filled_by(40, _ => random_fault(edit rng) else random_step(edit rng))
      if turn % 4 == 0 { steps = steps.filter_map(without_delay) }
      try_trial(steps, u8.wrap(turn))[0]
    })

    expect verdicts.count(verdict => verdict == :loops(1)) > 20
    expect verdicts.count(verdict => verdict is :loops(count) and count > 1) > 20
    expect verdicts.count(verdict => verdict == :circle) > 20
  })
}

// Uptimes of a few hundred ms put these slips on both sides of a hundredth.
test "trials with lines out of order agree with the model" with scenarios {
  set_time_limit(120s)
  scenarios.run(main.main, autostart: false, () => {
    var rng = random.new(3)
    verdicts = List.filled_by(100, turn => {
      steps = List<Step>.filled_by(30, _ => match rng.below(10) {
        0 => :slip(Robot(rng.below(robot_count)), Pause(rng.below(6)))
        1 | 2 => :idle
        else => random_step(edit rng)
      })

      try_trial(steps, u8.wrap(turn))[0]
    })

    expect 20 < verdicts.count(verdict => verdict == :out_of_order) < 80
  })
}

fn without_delay(step: Step) -> Step? {
  match step {
    :wait(_) | :jump(_, _) => none
    :reboot(robot, _, is_marked) => :reboot(robot, 0, is_marked)
    else => step
  }
}

fn random_fault(edit rng: random.Rng) -> Step? {
  robot = Robot(rng.below(robot_count))
  match rng.below(12) {
    0 => :jump(robot, Pause(rng.below(6)))
    1 => :foresee(robot)
    else => none
  }
}

fn random_step(edit rng: random.Rng) -> Step {
  robot = Robot(rng.below(robot_count))
  pause = Pause(rng.below(6))
  match rng.below(100) {
    0 => :jump(robot, pause)
    1 => :foresee(robot)
    2..=11 => :reboot(robot, pause, rng.below(2) == 0)
    12..=29 => :wait(pause)
    30..=54 => :send(robot)
    55..=62 => :retry(robot, pause / 3)
    63 if pause < 2 => :reuse(robot, pause)
    64 => :cut(robot, pause)
    else => :receive(robot, pause / 3)
  }
}
