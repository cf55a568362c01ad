// Acts out small trials, runs the command on their logs, and judges what it prints by a slow model.
// The model knows what really happened, and shares no code with the command.
import random
import server/scenarios { CommandResult, run_command, write_file }
import ./main
import ./model/generators {
  one_way_steps, random_fault, random_step, wandering_steps, without_delay,
}
import ./model/slow { units_per_ms }
import ./model/world { Pause, Robot, Step, World, preambles, robot_count, stumps }

const ppms = [0, 1, 999, 12_500, 33_333, 50_000, 99_999, 100_000]

fn value_of(line: Str, key: Str) -> Int? {
  (try line.words().filter_map(word => word.strip_prefix("{key}=")).first()).to_int()
}

// One step of a contradiction: the words of its heading, and the two rows that it quotes.
data Evidence { words: List<Text>, is_message: Bool, before: Size, after: Size }

// Reads the steps below a contradiction's first line, and expects each to be in the logs.
fn World.evidence_in(self, block: Str) -> List<Evidence> {
  lines = block.lines()[1..].filter(line => not line.is_empty())
  expect lines.size > 0 and lines.size % 3 == 0
  lines.chunks(3).list().map(step => {
    words = step[0].trim_suffix(":").words().map(word => copy word)
    before = @row_of(step[1])
    after = @row_of(step[2])
    if words[2] == "message" {
      expect @messages().has((before, after))
    } else {
      expect words[2] == "reboot" and @rows[before].stretch != @rows[after].stretch
      expect @rows[before].robot == @rows[after].robot
      expect @rows[before].number + 1 == @rows[after].number
    }

    Evidence { words, is_message: words[2] == "message", before, after }
  })
}

// Reads a heading as a person would. It says that the second stretch started at least so many ms
// after the first.
fn World.statement_in(self, step: Evidence) -> (Text, Text, Int) {
  own = @stretches[@rows[step.before].stretch].name
  match step.words[5..].map(word => word[..]) {
    [a, "started", "at", "least", ms, "ms", "after", b] => (b, a, whole_number(ms))
    [a, "started", "at", "most", ms, "ms", "after", b] => (a, b, -whole_number(ms))
    ["it", "arrived", ms, "ms", "before", "it", "left"] => (own, own, whole_number(ms))
    else => panic("can't read {step.words}")
  }
}

fn whole_number(digits: Str) -> Int {
  digits.parse_digits(10) else panic("{digits} isn't a number")
}

// Each heading follows from its two lines, and together they put a stretch after itself.
fn World.judge_loop(self, first_line: Str, steps: [Evidence]) {
  statements = steps.map(step => @statement_in(step))
  for at, step in steps {
    (earlier, later, least) = statements[at]
    expect earlier == @stretches[@rows[step.before].stretch].name
    expect later == @stretches[@rows[step.after].stretch].name
    expect least
      == @rows[step.before].time - if step.is_message { @rows[step.after].time } else { 0 }
    expect later == statements[(at + 1) % steps.size].0
  }

  miss = statements.sum(statement => statement.2)
  expect miss > 0 and first_line == "No offsets fit all of these, and they miss by {miss} ms."
}

// Each step ends at the line where the next one starts, or above it in the same log.
fn World.judge_circle(self, first_line: Str, steps: [Evidence]) {
  expect first_line == "Each of these comes before the next, and the last before the first."
  for at, step in steps {
    next = steps[(at + 1) % steps.size].before
    expect @rows[step.after].robot == @rows[next].robot and step.after <= next
  }
}

fn World.judge_contradictions(
  self,
  output: Str,
  is_of_order: Bool,
  reference: Size?,
  ppm: Int?,
) -> Verdict {
  ending = if is_of_order { "" } else { "# There may be other contradictions behind these.\n" }
  body = output.strip_suffix(ending) else panic("it doesn't say that there may be others")
  blocks = body.split_text("# Contradiction. ").list()
  expect blocks[0] == "" and 1 <= blocks.size - 1 <= if is_of_order { 1 } else { 10 }

  var sends = Set<Size>()
  for block in blocks[1..] {
    steps = @evidence_in(block)
    first_line = block.lines()[0]
    if is_of_order {
      @judge_circle(first_line, steps)
    } else if ppm is some(most) {
      @judge_drifting_loop(first_line, steps, reference, most)
    } else {
      @judge_loop(first_line, steps)
    }

    // Each contradiction has to stand without the messages that aren't shown, and share none.
    shown = steps.filter(step => step.is_message).map(step => (step.before, step.after))
    expect slow.is_contradictory(self, shown)
    for (send, _) in shown { expect sends.add(send) }
  }

  if is_of_order { :circle } else { :loops(blocks.size - 1) }
}

fn World.judge_merged_log(self, output: Str, reference: Size?, ppm: Int?, zero: Size?) {
  placed = if reference is some(at) { slow.group_of(self, at) } else { Set<Size>() }

  var lines = output.lines()
  if zero is some(at) {
    row = @rows[at]
    expect lines.remove(1) == "# Time 0 is line {row.number} of {@stretches[row.stretch].name}."
    expect lines.any(line => line.starts_with("at=0 uncertainty=0 ") and @row_of(line) == at)
  }

  merged = lines.filter(line => line.starts_with("at="))
  order = merged.map(line => @row_of(line))
  unplaced = lines.filter(line => line.starts_with("stretch=") and line.contains(" | "))
  all_rows = List<Size>.filled_by(@rows.size, at => at)
  expect order.sorted() == all_rows.filter(at => placed.has(@rows[at].stretch))
  expect unplaced.map(line => @row_of(line))
    == all_rows.filter(at => not placed.has(@rows[at].stretch)).sorted_by(at => @rows[at].robot)

  expect merged.map(line => value_of(line, "at") else panic("no time")).is_sorted()
  messages = @messages()
  for position, row in order {
    expect not order[position..].any(later => slow.is_cause(self, messages, later, row))
  }

  if reference is some(origin) {
    others = if ppm is some(most) { " The others may drift by {most} ppm." } else { "" }
    expect lines[0].ends_with(" on the clock of {@stretches[origin].name}.{others}")
    for position, stretch in slow.in_log_order(self) {
      numbers = @rows.filter(row => row.stretch == stretch).map(row => row.number)
      start = "stretch={@stretches[stretch].name} lines={numbers[0]}-{numbers[numbers.size - 1]} "
      expect lines[position + 1].strip_prefix(start) is some(rest)
        and (rest == "unplaced") == not placed.has(stretch)
    }

    if ppm is some(most) {
      @judge_drifting_stretches(lines, origin, most, zero)
    } else {
      for stretch in placed { @judge_stretch(lines, origin, stretch, zero) }
      @judge_pinning(merged, origin, zero)
    }
  }
}

fn World.judge_stretch(self, lines: [Str], reference: Size, stretch: Size, zero: Size?) {
  name = @stretches[stretch].name
  summary =
    lines.first_where(line => line.starts_with("stretch={name} lines=")) else panic("no {name}")
  offset = value_of(summary, "offset") else panic("no offset")
  gaps = slow.gaps(self, @messages())
  (origin, uptime) = slow.points(self)[zero else (@rows.size + reference)]
  low = gaps[origin][stretch].map(gap => gap - uptime)
  high = gaps[stretch][origin].map(gap => -gap - uptime)
  uncertainty = if low is some(a) and high is some(b) { max(offset - a, b - offset) } else { none }
  expect value_of(summary, "min") == low and value_of(summary, "max") == high
  expect value_of(summary, "uncertainty") == uncertainty
  expect (low else offset) <= offset <= (high else offset)
  if low is some(a) and high is some(b) { expect (b - offset) - (offset - a) is 0 | 1 }

  truth = @stretches[stretch].start - slow.true_zero(self, reference, zero)
  if @is_honest and @is_steady { expect (low else truth) <= truth <= (high else truth) }

  for line in lines.filter(line => line.starts_with("at=") and line.contains("={name} ")) {
    expect value_of(line, "at") == @rows[@row_of(line)].time + offset
    expect value_of(line, "uncertainty") == uncertainty
  }
}

fn World.judge_pinning(self, merged: [Str], reference: Size, zero: Size?) {
  delays = slow.delays(self, reference, 0) else panic("logs that no clocks fit were merged")
  times = slow.exact_times(self, delays, zero else Size(@rows.size + reference), units_per_ms)
  for line in merged {
    expect value_of(line, "at").map(ms => ms * units_per_ms) == times[@row_of(line)]
  }
}

fn limit_text(ms: Int?) -> Text { ms.map(known => "{known}") else "unbounded" }

fn World.judge_drifting_stretches(self, lines: [Str], reference: Size, ppm: Int, zero: Size?) {
  delays = slow.delays(self, reference, ppm) else panic("logs that no clocks fit were merged")
  origin = zero else Size(@rows.size + reference)
  times = slow.exact_times(self, delays, origin)
  is_truth_allowed = slow.keeps_to(self, reference, ppm)
  for stretch in slow.group_of(self, reference) {
    name = @stretches[stretch].name
    var offsets = List<Int>(), lows = List<Int?>(), highs = List<Int?>(), errors = List<Int?>()
    for line in lines.filter(line => line.starts_with("at=") and line.contains("={name} ")) {
      index = @row_of(line)
      row = @rows[index]
      at = value_of(line, "at") else panic("no time")
      exact = times[index] else panic("a merged line has a time")
      expect -units_per_ms < 2 * (exact - at * units_per_ms) <= units_per_ms

      earliest = delays[origin][index]
      latest = delays[index][origin].map(delay => -delay)
      error = if earliest is some(a) and latest is some(b) {
        some(max(at * units_per_ms - a, b - at * units_per_ms).ceil_div(units_per_ms))
      } else {
        none
      }

      expect line.starts_with("at={at} uncertainty={limit_text(error)} ")
      if is_truth_allowed and error is some(most) {
        expect (row.true_time - slow.true_zero(self, reference, zero) - at).abs() <= most
      }

      offsets.push(at - row.time)
      lows.push(earliest.map(time => time.floor_div(units_per_ms) - row.time))
      highs.push(latest.map(time => time.ceil_div(units_per_ms) - row.time))
      errors.push(error)
    }

    low = if lows.has(none) { none } else { lows.filter_map(ms => ms).min() }
    high = if highs.has(none) { none } else { highs.filter_map(ms => ms).max() }
    error = if errors.has(none) { none } else { errors.filter_map(ms => ms).max() }
    summary =
      lines.first_where(line => line.starts_with("stretch={name} lines=")) else panic("no {name}")
    expect summary.ends_with(
      " first_offset={offsets[0]} last_offset={offsets[offsets.size - 1]} "
        + "min={limit_text(low)} max={limit_text(high)} uncertainty={limit_text(error)}"
    )
  }
}

// Each step ends in the stretch where the next starts, and a trip round them ends before it began.
fn World.judge_drifting_loop(self, first_line: Str, steps: [Evidence], reference: Size?, ppm: Int) {
  points = slow.points(self)
  var miss = 0
  for at, step in steps {
    expect step.words.size == 3 and step.words[1] == "A"
    arrival = if step.is_message { points[step.after] } else { (@rows[step.after].stretch, 0) }
    departure = points[steps[(at + 1) % steps.size].before]
    expect arrival.0 == departure.0
    miss += (departure.1 - arrival.1) * units_per_ms
      - slow.leeway(arrival, departure, reference, ppm)
  }

  expect steps.find_min_by(step => (@rows[step.before].robot, step.before)) == 0
  expect miss > 0
    and first_line
      == "No clocks that drift by {ppm} ppm fit all of these, "
        + "and they miss by {miss.ceil_div(units_per_ms)} ms."
}

// Judges the last line of a contradiction, and returns what's above it.
fn World.judge_least_drift(self, output: Str, reference: Size?) -> Text {
  has_circle = slow.has_circle(self, @messages())
  if output.strip_suffix("# No drift up to 100000 fits these logs.\n") is some(rest) {
    expect has_circle or slow.delays(self, reference, 100_000) is none
    return rest
  }

  (rest, some(ending)) = output.cut_text("# These logs fit with --drift ")
    else panic("it doesn't say what drift would fit")
  least = whole_number(ending.strip_suffix(".\n") else panic("that isn't the last line"))
  expect least <= 100_000 and not has_circle
  expect slow.delays(self, reference, least) is not none
    and slow.delays(self, reference, least - 1) is none
  rest
}

fn expect_refusal(outcome: CommandResult, reason: Str) {
  expect outcome.exit_code == 2 and outcome.stdout == ""
  expect outcome.stderr.ends_with("clock-align: {reason}\n")
}

type Verdict =
  | merged
  | loops(Int)
  | circle
  | lone_reference
  | unplaced_zero
  | reused_id
  | out_of_order
  | joined_lines

fn World.cut_section(self) -> Text {
  var rows = ""
  for robot in 0..robot_count {
    stump = @last_stumps[robot] else continue
    rows.add("log=r{robot} line={@log(robot).size} | {stumps[stump]}\n")
  }

  if rows.is_empty() { "" } else { "\n# Cut short. These last lines can't be read.\n{rows}" }
}

fn World.warnings(self) -> Text {
  var warnings = List<Text>()
  for robot in 0..robot_count {
    if @last_stumps[robot] is not none {
      warnings.push("r{robot}:{@log(robot).size}: the last line is cut short, so it isn't merged")
    }
  }

  for robot in 0..robot_count {
    if @log(robot) == preambles[robot] { warnings.push("r{robot} has no lines") }
  }

  if @resends.map(((_, row)) => row).min_by(row => @rows[row].robot) is some(first) {
    ids = Set.of(@resends.map(((message, _)) => message))
    count = if ids.size == 1 { "1 identifier was" } else { "{ids.size} identifiers were" }
    warnings.push(
      "{count} sent again, starting at {@place(first)}. Receipts are matched to the first send"
    )
  }

  unsent = @receipts.filter(((message, _)) => message >= @sends.size).map(((_, row)) => row)
  if unsent.min_by(row => @rows[row].robot) is some(first) {
    count = if unsent.size == 1 { "1 receipt has" } else { "{unsent.size} receipts have" }
    warnings.push("{count} no send in these logs, starting at {@place(first)}")
  }

  warnings.map(warning => "clock-align: warning: {warning}\n").join("")
}

fn World.judge(
  self,
  outcome: CommandResult,
  wanted: Size?,
  ppm: Int? = none,
  zero: Size? = none,
) -> Verdict {
  if (@out_of_order + @lone_boots).min_by(row => (@rows[row].robot, row)) is some(row) {
    if @lone_boots.has(row) {
      reason = "t= steps back after this event=boot, so it may be two lines joined"
      expect_refusal(outcome, "{@place(row)}: {reason}")
      return :joined_lines
    }

    reason = "t= steps back a little, so the line is out of order. A real reboot needs event=boot"
    expect_refusal(outcome, "{@place(row)}: {reason}")
    return :out_of_order
  }

  // The clash that's named is the first to be complete, as the logs are read in turn.
  first_clash = slow.clashes(self)
    .filter(((a, b)) => (@rows[a].robot, a) < (@rows[b].robot, b))
    .min_by(((a, b)) => (@rows[b].robot, b, @rows[a].robot, a))
  if first_clash is some((a, b)) {
    expect_refusal(outcome, "{@place(b)}: this id was also sent by another stretch, at {@place(a)}")
    return :reused_id
  }

  if wanted is some(stretch) and slow.group_of(self, stretch).size == 1 {
    name = @stretches[stretch].name
    expect_refusal(outcome, "--reference: {name} exchanged no message with another stretch")
    return :lone_reference
  }

  reference = slow.reference_of(self, wanted)
  if zero is some(row)
      and not (reference is some(first) and slow.group_of(self, first).has(@rows[row].stretch)) {
    expect_refusal(outcome, "--zero: {@place(row)} is unplaced, so it has no merged time")
    return :unplaced_zero
  }

  do_times_fit = match ppm {
    none => slow.do_times_fit(self, @messages())
    some(most) => slow.delays(self, reference, most) is not none
  }

  if not do_times_fit or slow.has_circle(self, @messages()) {
    expect outcome.exit_code == 1 and not slow.keeps_to(self, reference, ppm else 0)
    expect outcome.stderr.starts_with(@warnings())
    expect outcome.stderr.contains("--drift") == (ppm is none)
    shown = if ppm is none { outcome.stdout } else { @judge_least_drift(outcome.stdout, reference) }
    return @judge_contradictions(shown, do_times_fit, reference, ppm)
  }

  expect outcome.exit_code == 0 and outcome.stderr == @warnings()
  rest = outcome.stdout.strip_suffix(@cut_section()) else panic("a line that's cut short is lost")
  expect not rest.contains("# Cut short")
  @judge_merged_log(rest, reference, ppm, zero)
  :merged
}

fn act_out(steps: [Step]) -> World {
  var world = World {}
  for step in steps { world.act(step) }
  for robot in 0..robot_count { write_file("r{robot}", world.log(robot).join("\n")) }
  world
}

// Runs the command with no reference, and then with the stretch that `choice` picks as that.
// Returns the verdict of each run.
fn try_trial(steps: [Step], choice: u8, ppm: Int? = none) -> List<Verdict> {
  world = act_out(steps)
  command = if ppm is some(most) { "r0 r1 r2 --drift {most}" } else { "r0 r1 r2" }
  plain = world.judge(run_command(command), none, ppm)
  if world.stretches.is_empty() { return [plain] }

  wanted = Size(Int(choice) % world.stretches.size)
  [
    plain,
    world.judge(run_command("{command} --reference {world.stretches[wanted].name}"), wanted, ppm),
  ]
}

test "the output agrees with the model" (steps: List<Step>, choice: u8) with scenarios {
  scenarios.run(main.main, autostart: false, () => { _ = try_trial(steps, choice) })
}

// Generated lists tend to be short or full of faults, so these are long, with few.
test "long and busy trials agree with the model" with scenarios {
  set_time_limit(120s)
  scenarios.run(main.main, autostart: false, () => {
    var rng = random.new(1)
    verdicts = List.filled_by(300, turn => {
      try_trial(List.filled_by(50, _ => random_step(edit rng)), u8.wrap(turn))
    })

    expect 100 < verdicts.count(runs => runs[0] == :merged) < 270
    expect verdicts.count(runs => runs[1] == :merged) > 100
    expect verdicts.count(runs => runs[1] == :lone_reference) > 10
    expect verdicts.count(runs => runs[0] == :reused_id) > 10
  })
}

// With this many faults, most trials have a contradiction, and some have several. Where no time
// passes, it can only be one of order.
test "faulty trials agree with the model" with scenarios {
  set_time_limit(120s)
  scenarios.run(main.main, autostart: false, () => {
    var rng = random.new(2)
    verdicts = List.filled_by(200, turn => {
      var steps = List.filled_by(40, _ => random_fault(edit rng) else random_step(edit rng))
      if turn % 4 == 0 { steps = steps.filter_map(without_delay) }
      try_trial(steps, u8.wrap(turn))[0]
    })

    expect verdicts.count(verdict => verdict == :loops(1)) > 20
    expect verdicts.count(verdict => verdict is :loops(count) and count > 1) > 20
    expect verdicts.count(verdict => verdict == :circle) > 20
  })
}

// Uptimes of a few hundred ms put these slips on both sides of a hundredth.
test "trials with lines out of order agree with the model" with scenarios {
  set_time_limit(120s)
  scenarios.run(main.main, autostart: false, () => {
    var rng = random.new(3)
    verdicts = List.filled_by(100, turn => {
      steps = List<Step>.filled_by(30, _ => match rng.below(10) {
        0 => :slip(Robot(rng.below(robot_count)), Pause(rng.below(6)))
        1 | 2 => :idle
        else => random_step(edit rng)
      })

      try_trial(steps, u8.wrap(turn))[0]
    })

    expect 20 < verdicts.count(verdict => verdict == :out_of_order) < 80
  })
}

test "the output with --drift agrees with the model" (steps: List<Step>, choice: u8, pick: u8)
    with scenarios {
  ppm = ppms[Int(pick) % ppms.size]
  scenarios.run(main.main, autostart: false, () => { _ = try_trial(steps, choice, ppm) })
}

test "trials whose clocks wander agree with the model" with scenarios {
  set_time_limit(120s)
  scenarios.run(main.main, autostart: false, () => {
    var rng = random.new(4)
    verdicts = List.filled_by(600, turn => {
      var steps = wandering_steps(edit rng, 45)
      if turn % 3 == 0 { steps = steps.map(step => random_fault(edit rng) else step) }
      if turn % 10 == 0 {
        steps = (steps + [:foresee(1), :send(1)]).filter_map(without_delay)
      }

      try_trial(steps, u8.wrap(turn), ppms[rng.below(ppms.size)])
    })

    expect verdicts.count(runs => runs[0] == :merged) > 150
    expect verdicts.count(runs => runs[1] == :merged) > 150
    expect verdicts.count(runs => runs[0] == :loops(1)) > 10
    expect verdicts.count(runs => runs[0] is :loops(count) and count > 1) > 5
    expect verdicts.count(runs => runs[0] == :circle) > 5
  })
}

// Runs the command with the row that `choice` picks as time 0, and half the time with a reference.
fn try_zero(steps: [Step], choice: u16, ppm: Int?) -> Verdict {
  world = act_out(steps + [:note(0)])
  zero = Size(Int(choice) / 2 % world.rows.size)
  wanted = if choice % 2 == 0 { none } else { some(Size(Int(choice) / 64 % world.stretches.size)) }
  var command = if ppm is some(most) { "r0 r1 r2 --drift {most}" } else { "r0 r1 r2" }
  if wanted is some(stretch) { command.add(" --reference {world.stretches[stretch].name}") }

  outcome = run_command("{command} --zero {world.place(zero)}")
  verdict = world.judge(outcome, wanted, ppm, zero)
  if verdict is :loops(_) | :circle { expect outcome == run_command(command) }
  verdict
}

test "the output with --zero agrees with the model" (steps: List<Step>, choice: u16, pick: u8?)
    with scenarios {
  ppm = pick.map(at => ppms[Int(at) % ppms.size])
  scenarios.run(main.main, autostart: false, () => { _ = try_zero(steps, choice, ppm) })
}

test "long trials with --zero agree with the model" with scenarios {
  set_time_limit(120s)
  has_drift = each(false, true)
  scenarios.run(main.main, autostart: false, () => {
    var rng = random.new(6)
    verdicts = List.filled_by(400, turn => {
      var steps = if has_drift {
        wandering_steps(edit rng, 45)
      } else {
        List.filled_by(45, _ => random_step(edit rng))
      }

      if turn % 10 == 0 {
        steps = (steps + [:foresee(1), :send(1)]).filter_map(without_delay)
      }

      ppm = if has_drift { some(ppms[rng.below(ppms.size)]) } else { none }
      try_zero(steps, u16(rng.below(65536)), ppm)
    })

    expect verdicts.count(verdict => verdict == :merged) > 100
    expect verdicts.count(verdict => verdict == :unplaced_zero) > 10
    expect verdicts.count(verdict => verdict is :loops(_)) > 10
    expect verdicts.count(verdict => verdict == :circle) > 10
  })
}

test "--drift 0 changes only the table of a merged log" with scenarios {
  set_time_limit(120s)
  zero = each("", " --zero r1:3")
  scenarios.run(main.main, autostart: false, () => {
    var rng = random.new(5)
    for _ in 0..200 {
      _ = act_out(List.filled_by(rng.below(50), _ => random_step(edit rng)))
      plain = run_command("r0 r1 r2{zero}")
      drifting = run_command("r0 r1 r2{zero} --drift 0")
      expect drifting.exit_code == plain.exit_code
      if plain.exit_code == 0 {
        expect drifting.stdout.cut_text("\n\n").1 == plain.stdout.cut_text("\n\n").1
      }
    }
  })
}

// Nobody replies, so only one stretch has both limits, and nothing keeps any from its true place.
test "one-way messages that took no time are shown so, however long the reboots took"
    with scenarios {
  set_time_limit(120s)
  ppm = each<Int?>(none, 1)
  scenarios.run(main.main, autostart: false, () => {
    var rng = random.new(7), judged = 0
    for _ in 0..100 {
      world = act_out(one_way_steps(edit rng))
      row = Size(rng.below(world.rows.size))
      drift = ppm.map(most => " --drift {most}") else ""
      name = world.stretches[world.rows[row].stretch].name
      for option in ["", " --zero {world.place(row)}", " --reference {name}"] {
        output = run_command("r0 r1 r2{drift}{option}").stdout
        merged = output.lines().filter(line => line.starts_with("at="))
        times = Map.of(merged, line => (world.row_of(line), value_of(line, "at")))
        for (send, receive) in world.messages() {
          expect times.get(send) == times.get(receive)
          if times.has(send) { judged += 1 }
        }
      }
    }

    expect judged > 1000
  })
}
