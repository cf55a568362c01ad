// Makes up steps for long trials.
import random
import ./world { Pause, Robot, Step, robot_count }

pub fn random_step(edit rng: random.Rng) -> Step {
  robot = Robot(rng.below(robot_count))
  pause = Pause(rng.below(6))
  match rng.below(100) {
    0 => :jump(robot, pause)
    1 => :foresee(robot)
    2..=11 => :reboot(robot, pause, rng.below(2) == 0)
    12..=29 => :wait(pause)
    30..=54 => :send(robot)
    55..=62 => :retry(robot, pause / 3)
    63 if pause < 2 => :reuse(robot, pause)
    64 => :cut(robot, pause)
    else => :receive(robot, pause / 3)
  }
}

pub fn random_fault(edit rng: random.Rng) -> Step? {
  robot = Robot(rng.below(robot_count))
  match rng.below(12) {
    0 => :jump(robot, Pause(rng.below(6)))
    1 => :foresee(robot)
    else => none
  }
}

// The first robot's clock is steady, so the truth can often be compared with what's printed.
pub fn wandering_steps(edit rng: random.Rng, count: Size) -> List<Step> {
  List<Step>.filled_by(count, _ => {
    if rng.below(5) == 0 {
      :wander(Robot(1 + rng.below(2)), rng.below(4) > 0)
    } else {
      random_step(edit rng)
    }
  })
}

// The first robot only sends, or else only listens.
pub fn one_way_steps(edit rng: random.Rng) -> List<Step> {
  is_outward = rng.below(2) == 0
  var steps = List<Step>()
  for _ in 0..12 {
    other = Robot(1 + rng.below(2))
    (from, to) = if is_outward { (Robot(0), other) } else { (other, Robot(0)) }
    steps += [:send(from), :receive(to, 0), :idle]
    if rng.below(2) == 0 { steps.push(:reboot(Robot(rng.below(robot_count)), 0, true)) }
  }

  steps
}

pub fn without_delay(step: Step) -> Step? {
  match step {
    :wait(_) | :wander(_, _) | :jump(_, _) => none
    :reboot(robot, _, is_marked) => :reboot(robot, 0, is_marked)
    else => step
  }
}
