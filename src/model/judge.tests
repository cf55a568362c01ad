// Works out how a run of the command should end, and judges all that it printed.
import server/scenarios { CommandResult }
import ./judge_contradictions { judge_contradictions, judge_least_drift }
import ./judge_merged { judge_merged_log }
import ./slow
import ./world { World, preambles, robot_count, stumps }

pub type Verdict =
  | merged
  | loops(Int)
  | circle
  | lone_reference
  | unplaced_zero
  | reused_id
  | out_of_order
  | joined_lines

pub fn judge_run(
  world: World,
  outcome: CommandResult,
  wanted: Size?,
  ppm: Int? = none,
  zero: Size? = none,
) -> Verdict {
  if (world.out_of_order + world.lone_boots).min_by(row => (world.rows[row].robot, row))
      is some(row) {
    if world.lone_boots.has(row) {
      reason = "t= steps back after this event=boot, so it may be two lines joined"
      expect_refusal(outcome, "{world.place(row)}: {reason}")
      return :joined_lines
    }

    reason = "t= steps back a little, so the line is out of order. A real reboot needs event=boot"
    expect_refusal(outcome, "{world.place(row)}: {reason}")
    return :out_of_order
  }

  // The clash that's named is the first to be complete, as the logs are read in turn.
  first_clash = slow.clashes(world)
    .filter(((a, b)) => (world.rows[a].robot, a) < (world.rows[b].robot, b))
    .min_by(((a, b)) => (world.rows[b].robot, b, world.rows[a].robot, a))
  if first_clash is some((a, b)) {
    expect_refusal(
      outcome,
      "{world.place(b)}: this id was also sent by another stretch, at {world.place(a)}",
    )
    return :reused_id
  }

  if wanted is some(stretch) and slow.group_of(world, stretch).size == 1 {
    name = world.stretches[stretch].name
    expect_refusal(outcome, "--reference: {name} exchanged no message with another stretch")
    return :lone_reference
  }

  reference = slow.reference_of(world, wanted)
  if zero is some(row)
      and not (reference is some(first)
        and slow.group_of(world, first).has(world.rows[row].stretch)) {
    expect_refusal(outcome, "--zero: {world.place(row)} is unplaced, so it has no merged time")
    return :unplaced_zero
  }

  do_times_fit = match ppm {
    none => slow.do_times_fit(world, world.messages())
    some(most) => slow.delays(world, reference, most) is not none
  }

  if not do_times_fit or slow.has_circle(world, world.messages()) {
    expect outcome.exit_code == 1 and not slow.keeps_to(world, reference, ppm else 0)
    expect outcome.stderr.starts_with(warnings(world))
    expect outcome.stderr.contains("--drift") == (ppm is none)
    shown = if ppm is none {
      outcome.stdout
    } else {
      judge_least_drift(world, outcome.stdout, reference)
    }

    count = judge_contradictions(world, shown, do_times_fit, reference, ppm)
    return if do_times_fit { :circle } else { :loops(count) }
  }

  expect outcome.exit_code == 0 and outcome.stderr == warnings(world)
  rest =
    outcome.stdout.strip_suffix(cut_section(world)) else panic("a line that's cut short is lost")
  expect not rest.contains("# Cut short")
  judge_merged_log(world, rest, reference, ppm, zero)
  :merged
}

fn expect_refusal(outcome: CommandResult, reason: Str) {
  expect outcome.exit_code == 2 and outcome.stdout == ""
  expect outcome.stderr.ends_with("clock-align: {reason}\n")
}

fn cut_section(world: World) -> Text {
  var rows = ""
  for robot in 0..robot_count {
    stump = world.last_stumps[robot] else continue
    rows.add("log=r{robot} line={world.log(robot).size} | {stumps[stump]}\n")
  }

  if rows.is_empty() { "" } else { "\n# Cut short. These last lines can't be read.\n{rows}" }
}

fn warnings(world: World) -> Text {
  var warnings = List<Text>()
  for robot in 0..robot_count {
    if world.last_stumps[robot] is not none {
      warnings.push(
        "r{robot}:{world.log(robot).size}: the last line is cut short, so it isn't merged"
      )
    }
  }

  for robot in 0..robot_count {
    if world.log(robot) == preambles[robot] { warnings.push("r{robot} has no lines") }
  }

  if world.resends.map(((_, row)) => row).min_by(row => world.rows[row].robot) is some(first) {
    ids = Set.of(world.resends.map(((message, _)) => message))
    count = if ids.size == 1 { "1 identifier was" } else { "{ids.size} identifiers were" }
    warnings.push(
      "{count} sent again, starting at {world.place(first)}. Receipts are matched to the first send"
    )
  }

  unsent =
    world.receipts.filter(((message, _)) => message >= world.sends.size).map(((_, row)) => row)
  if unsent.min_by(row => world.rows[row].robot) is some(first) {
    count = if unsent.size == 1 { "1 receipt has" } else { "{unsent.size} receipts have" }
    warnings.push("{count} no send in these logs, starting at {world.place(first)}")
  }

  warnings.map(warning => "clock-align: warning: {warning}\n").join("")
}
