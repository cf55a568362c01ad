// Acts out small trials, runs the command on their logs, and judges what it prints by a slow model.
// The model knows what really happened, and shares no code with the command.
import random
import server/scenarios { run_command, write_file }
import ./main
import ./model/generators {
  one_way_steps, random_fault, random_step, wandering_steps, without_delay,
}
import ./model/judge { Verdict, judge_run }
import ./model/judge_merged { value_of }
import ./model/world { Pause, Robot, Step, World, robot_count }

const ppms = [0, 1, 999, 12_500, 33_333, 50_000, 99_999, 100_000]

fn act_out(steps: [Step]) -> World {
  var world = World {}
  for step in steps { world.act(step) }
  for robot in 0..robot_count { write_file("r{robot}", world.log(robot).join("\n")) }
  world
}

// Runs the command with no reference, and then with the stretch that `choice` picks as that.
// Returns the verdict of each run.
fn try_trial(steps: [Step], choice: u8, ppm: Int? = none) -> List<Verdict> {
  world = act_out(steps)
  command = if ppm is some(most) { "r0 r1 r2 --drift {most}" } else { "r0 r1 r2" }
  plain = judge_run(world, run_command(command), none, ppm)
  if world.stretches.is_empty() { return [plain] }

  wanted = Size(Int(choice) % world.stretches.size)
  [
    plain,
    judge_run(
      world,
      run_command("{command} --reference {world.stretches[wanted].name}"),
      wanted,
      ppm,
    ),
  ]
}

// Runs the command with the row that `choice` picks as time 0, and half the time with a reference.
fn try_zero(steps: [Step], choice: u16, ppm: Int?) -> Verdict {
  world = act_out(steps + [:note(0)])
  zero = Size(Int(choice) / 2 % world.rows.size)
  wanted = if choice % 2 == 0 { none } else { some(Size(Int(choice) / 64 % world.stretches.size)) }
  var command = if ppm is some(most) { "r0 r1 r2 --drift {most}" } else { "r0 r1 r2" }
  if wanted is some(stretch) { command.add(" --reference {world.stretches[stretch].name}") }

  outcome = run_command("{command} --zero {world.place(zero)}")
  verdict = judge_run(world, outcome, wanted, ppm, zero)
  if verdict is :loops(_) | :circle { expect outcome == run_command(command) }
  verdict
}

test "the output agrees with the model" (steps: List<Step>, choice: u8) with scenarios {
  scenarios.run(main.main, autostart: false, () => { _ = try_trial(steps, choice) })
}

// Generated lists tend to be short or full of faults, so these are long, with few.
test "long and busy trials agree with the model" with scenarios {
  set_time_limit(120s)
  scenarios.run(main.main, autostart: false, () => {
    var rng = random.new(1)
    verdicts = List.filled_by(300, turn => {
      try_trial(List.filled_by(50, _ => random_step(edit rng)), u8.wrap(turn))
    })

    expect 100 < verdicts.count(runs => runs[0] == :merged) < 270
    expect verdicts.count(runs => runs[1] == :merged) > 100
    expect verdicts.count(runs => runs[1] == :lone_reference) > 10
    expect verdicts.count(runs => runs[0] == :reused_id) > 10
  })
}

// With this many faults, most trials have a contradiction, and some have several. Where no time
// passes, it can only be one of order.
test "faulty trials agree with the model" with scenarios {
  set_time_limit(120s)
  scenarios.run(main.main, autostart: false, () => {
    var rng = random.new(2)
    verdicts = List.filled_by(200, turn => {
      var steps = List.filled_by(40, _ => random_fault(edit rng) else random_step(edit rng))
      if turn % 4 == 0 { steps = steps.filter_map(without_delay) }
      try_trial(steps, u8.wrap(turn))[0]
    })

    expect verdicts.count(verdict => verdict == :loops(1)) > 20
    expect verdicts.count(verdict => verdict is :loops(count) and count > 1) > 20
    expect verdicts.count(verdict => verdict == :circle) > 20
  })
}

// Uptimes of a few hundred ms put these slips on both sides of a hundredth.
test "trials with lines out of order agree with the model" with scenarios {
  set_time_limit(120s)
  scenarios.run(main.main, autostart: false, () => {
    var rng = random.new(3)
    verdicts = List.filled_by(100, turn => {
      steps = List<Step>.filled_by(30, _ => match rng.below(10) {
        0 => :slip(Robot(rng.below(robot_count)), Pause(rng.below(6)))
        1 | 2 => :idle
        else => random_step(edit rng)
      })

      try_trial(steps, u8.wrap(turn))[0]
    })

    expect 20 < verdicts.count(verdict => verdict == :out_of_order) < 80
  })
}

test "the output with --drift agrees with the model" (steps: List<Step>, choice: u8, pick: u8)
    with scenarios {
  ppm = ppms[Int(pick) % ppms.size]
  scenarios.run(main.main, autostart: false, () => { _ = try_trial(steps, choice, ppm) })
}

test "trials whose clocks wander agree with the model" with scenarios {
  set_time_limit(120s)
  scenarios.run(main.main, autostart: false, () => {
    var rng = random.new(4)
    verdicts = List.filled_by(600, turn => {
      var steps = wandering_steps(edit rng, 45)
      if turn % 3 == 0 { steps = steps.map(step => random_fault(edit rng) else step) }
      if turn % 10 == 0 {
        steps = (steps + [:foresee(1), :send(1)]).filter_map(without_delay)
      }

      try_trial(steps, u8.wrap(turn), ppms[rng.below(ppms.size)])
    })

    expect verdicts.count(runs => runs[0] == :merged) > 150
    expect verdicts.count(runs => runs[1] == :merged) > 150
    expect verdicts.count(runs => runs[0] == :loops(1)) > 10
    expect verdicts.count(runs => runs[0] is :loops(count) and count > 1) > 5
    expect verdicts.count(runs => runs[0] == :circle) > 5
  })
}

test "the output with --zero agrees with the model" (steps: List<Step>, choice: u16, pick: u8?)
    with scenarios {
  ppm = pick.map(at => ppms[Int(at) % ppms.size])
  scenarios.run(main.main, autostart: false, () => { _ = try_zero(steps, choice, ppm) })
}

test "long trials with --zero agree with the model" with scenarios {
  set_time_limit(120s)
  has_drift = each(false, true)
  scenarios.run(main.main, autostart: false, () => {
    var rng = random.new(6)
    verdicts = List.filled_by(400, turn => {
      var steps = if has_drift {
        wandering_steps(edit rng, 45)
      } else {
        List.filled_by(45, _ => random_step(edit rng))
      }

      if turn % 10 == 0 {
        steps = (steps + [:foresee(1), :send(1)]).filter_map(without_delay)
      }

      ppm = if has_drift { some(ppms[rng.below(ppms.size)]) } else { none }
      try_zero(steps, u16(rng.below(65536)), ppm)
    })

    expect verdicts.count(verdict => verdict == :merged) > 100
    expect verdicts.count(verdict => verdict == :unplaced_zero) > 10
    expect verdicts.count(verdict => verdict is :loops(_)) > 10
    expect verdicts.count(verdict => verdict == :circle) > 10
  })
}

test "--drift 0 changes only the table of a merged log" with scenarios {
  set_time_limit(120s)
  zero = each("", " --zero r1:3")
  scenarios.run(main.main, autostart: false, () => {
    var rng = random.new(5)
    for _ in 0..200 {
      _ = act_out(List.filled_by(rng.below(50), _ => random_step(edit rng)))
      plain = run_command("r0 r1 r2{zero}")
      drifting = run_command("r0 r1 r2{zero} --drift 0")
      expect drifting.exit_code == plain.exit_code
      if plain.exit_code == 0 {
        expect drifting.stdout.cut_text("\n\n").1 == plain.stdout.cut_text("\n\n").1
      }
    }
  })
}

// Nobody replies, so only one stretch has both limits, and nothing keeps any from its true place.
test "one-way messages that took no time are shown so, however long the reboots took"
    with scenarios {
  set_time_limit(120s)
  ppm = each<Int?>(none, 1)
  scenarios.run(main.main, autostart: false, () => {
    var rng = random.new(7), judged = 0
    for _ in 0..100 {
      world = act_out(one_way_steps(edit rng))
      row = Size(rng.below(world.rows.size))
      drift = ppm.map(most => " --drift {most}") else ""
      name = world.stretches[world.rows[row].stretch].name
      for option in ["", " --zero {world.place(row)}", " --reference {name}"] {
        output = run_command("r0 r1 r2{drift}{option}").stdout
        merged = output.lines().filter(line => line.starts_with("at="))
        times = Map.of(merged, line => (world.row_of(line), value_of(line, "at")))
        for (send, receive) in world.messages() {
          expect times.get(send) == times.get(receive)
          if times.has(send) { judged += 1 }
        }
      }
    }

    expect judged > 1000
  })
}
