// Judges the contradictions that are shown, by the logs and the slow model.
import ./slow { units_per_ms }
import ./world { World }

// One step of a contradiction: the words of its heading, and the two rows that it quotes.
data Evidence { words: List<Text>, is_message: Bool, before: Size, after: Size }

// Returns how many are shown.
pub fn judge_contradictions(
  world: World,
  output: Str,
  is_of_order: Bool,
  reference: Size?,
  ppm: Int?,
) -> Int {
  ending = if is_of_order { "" } else { "# There may be other contradictions behind these.\n" }
  body = output.strip_suffix(ending) else panic("it doesn't say that there may be others")
  blocks = body.split_text("# Contradiction. ").list()
  expect blocks[0] == "" and 1 <= blocks.size - 1 <= if is_of_order { 1 } else { 10 }

  var sends = Set<Size>()
  for block in blocks[1..] {
    steps = evidence_in(world, block)
    first_line = block.lines()[0]
    if is_of_order {
      judge_circle(world, first_line, steps)
    } else if ppm is some(most) {
      judge_drifting_loop(world, first_line, steps, reference, most)
    } else {
      judge_loop(world, first_line, steps)
    }

    // Each contradiction has to stand without the messages that aren't shown, and share none.
    shown = steps.filter(step => step.is_message).map(step => (step.before, step.after))
    expect slow.is_contradictory(world, shown)
    for (send, _) in shown { expect sends.add(send) }
  }

  blocks.size - 1
}

// Reads the steps below a contradiction's first line, and expects each to be in the logs.
fn evidence_in(world: World, block: Str) -> List<Evidence> {
  lines = block.lines()[1..].filter(line => not line.is_empty())
  expect lines.size > 0 and lines.size % 3 == 0
  lines.chunks(3).list().map(step => {
    words = step[0].trim_suffix(":").words().map(word => copy word)
    before = world.row_of(step[1])
    after = world.row_of(step[2])
    if words[2] == "message" {
      expect world.messages().has((before, after))
    } else {
      expect words[2] == "reboot" and world.rows[before].stretch != world.rows[after].stretch
      expect world.rows[before].robot == world.rows[after].robot
      expect world.rows[before].number + 1 == world.rows[after].number
    }

    Evidence { words, is_message: words[2] == "message", before, after }
  })
}

// Each heading follows from its two lines, and together they put a stretch after itself.
fn judge_loop(world: World, first_line: Str, steps: [Evidence]) {
  statements = steps.map(step => statement_in(world, step))
  for at, step in steps {
    (earlier, later, least) = statements[at]
    expect earlier == world.stretches[world.rows[step.before].stretch].name
    expect later == world.stretches[world.rows[step.after].stretch].name
    expect least
      == world.rows[step.before].time
        - if step.is_message { world.rows[step.after].time } else { 0 }
    expect later == statements[(at + 1) % steps.size].0
  }

  miss = statements.sum(statement => statement.2)
  expect miss > 0 and first_line == "No offsets fit all of these, and they miss by {miss} ms."
}

// Reads a heading as a person would. It says that the second stretch started at least so many ms
// after the first.
fn statement_in(world: World, step: Evidence) -> (Text, Text, Int) {
  own = world.stretches[world.rows[step.before].stretch].name
  match step.words[5..].map(word => word[..]) {
    [a, "started", "at", "least", ms, "ms", "after", b] => (b, a, whole_number(ms))
    [a, "started", "at", "most", ms, "ms", "after", b] => (a, b, -whole_number(ms))
    ["it", "arrived", ms, "ms", "before", "it", "left"] => (own, own, whole_number(ms))
    else => panic("can't read {step.words}")
  }
}

// Each step ends in the stretch where the next starts, and a trip round them ends before it began.
fn judge_drifting_loop(
  world: World,
  first_line: Str,
  steps: [Evidence],
  reference: Size?,
  ppm: Int,
) {
  points = slow.points(world)
  var miss = 0
  for at, step in steps {
    expect step.words.size == 3 and step.words[1] == "A"
    arrival = if step.is_message { points[step.after] } else { (world.rows[step.after].stretch, 0) }
    departure = points[steps[(at + 1) % steps.size].before]
    expect arrival.0 == departure.0
    miss += (departure.1 - arrival.1) * units_per_ms
      - slow.leeway(arrival, departure, reference, ppm)
  }

  expect steps.find_min_by(step => (world.rows[step.before].robot, step.before)) == 0
  expect miss > 0
    and first_line
      == "No clocks that drift by {ppm} ppm fit all of these, "
        + "and they miss by {miss.ceil_div(units_per_ms)} ms."
}

// Each step ends at the line where the next one starts, or above it in the same log.
fn judge_circle(world: World, first_line: Str, steps: [Evidence]) {
  expect first_line == "Each of these comes before the next, and the last before the first."
  for at, step in steps {
    next = steps[(at + 1) % steps.size].before
    expect world.rows[step.after].robot == world.rows[next].robot and step.after <= next
  }
}

// Judges the last line of a contradiction, and returns what's above it.
pub fn judge_least_drift(world: World, output: Str, reference: Size?) -> Text {
  has_circle = slow.has_circle(world, world.messages())
  if output.strip_suffix("# No drift up to 100000 fits these logs.\n") is some(rest) {
    expect has_circle or slow.delays(world, reference, 100_000) is none
    return rest
  }

  (rest, some(ending)) = output.cut_text("# These logs fit with --drift ")
    else panic("it doesn't say what drift would fit")
  least = whole_number(ending.strip_suffix(".\n") else panic("that isn't the last line"))
  expect least <= 100_000 and not has_circle
  expect slow.delays(world, reference, least) is not none
    and slow.delays(world, reference, least - 1) is none
  rest
}

fn whole_number(digits: Str) -> Int {
  digits.parse_digits(10) else panic("{digits} isn't a number")
}
