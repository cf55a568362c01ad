#!/usr/bin/env python3
"""Runs the built program, $PROGRAM, with --drift on large trials whose clocks really drift."""
import os
import random
import re
import subprocess

ROW = re.compile(r"at=(-?\d+) uncertainty=(\w+) stretch=(\w+)#\d+ line=(\d+) \| (t=\d+ event=(\w+)(.*))")


class Trial:
    """The first clock is the reference. Each other one gains or loses up to `ppm`, by startup.

    Logged times are exact, so it's the true times that have fractions. They're in millionths of a ms.
    """

    def __init__(self, names, ppm):
        self.rng = random.Random(1)
        self.ppm = ppm
        self.now = 0
        self.sent = 0
        self.logs = {name: [] for name in names}
        self.truths = {name: [] for name in names}
        self.clocks = {names[0]: (0, 1_000_000)}
        self.write(names[0], "event=boot")
        for name in names[1:]:
            self.reboot(name)

    def write(self, name, text):
        """Waits for the clock's next whole ms, and writes the line then."""
        start, length_of_ms = self.clocks[name]
        time = -((start - self.now) // length_of_ms)
        self.now = start + time * length_of_ms
        self.logs[name].append(f"t={time} {text}")
        self.truths[name].append(self.now)

    def reboot(self, name):
        self.clocks[name] = (self.now, 1_000_000 + self.rng.randint(-self.ppm, self.ppm))
        self.write(name, "event=boot")

    def send(self, sender, receiver):
        self.sent += 1
        self.write(sender, f"event=send id={self.sent}")
        self.now += self.rng.randrange(20_000_000)
        self.write(receiver, f"event=recv id={self.sent}")

    def align(self, ppm, options=()):
        for name, lines in self.logs.items():
            with open(name, "w") as file:
                file.write("\n".join(lines))
        command = [os.environ["PROGRAM"], "--drift", str(ppm), *options, *self.logs]
        return subprocess.run(command, capture_output=True, text=True, timeout=50)

    def check(self, zero=None):
        """`zero` is the log and the number of the line that time counts from."""
        done = self.align(self.ppm, ["--zero", f"{zero[0]}:{zero[1]}"] if zero else [])
        origin = self.truths[zero[0]][zero[1] - 1] if zero else 0
        assert done.returncode == 0, done.stderr
        merged, _, unplaced = done.stdout.split("# Merged log\n")[1].partition("\n# Unplaced.")
        rows = merged.splitlines()
        assert len(rows) + unplaced.count(" | ") == sum(map(len, self.logs.values()))
        last_time, last_number, sent = -float("inf"), {}, set()
        for row in rows:
            at, uncertainty, name, number, text, event, identifier = ROW.fullmatch(row).groups()
            at, number = int(at), int(number)
            assert self.logs[name][number - 1] == text, row
            assert at >= last_time and number > last_number.get(name, 0), row
            last_time, last_number[name] = at, number
            if event == "send":
                sent.add(identifier)
            assert event != "recv" or identifier in sent, row
            error = abs(self.truths[name][number - 1] - origin - at * 1_000_000)
            assert uncertainty == "unbounded" or error <= int(uncertainty) * 1_000_000, row


def fleet():
    """A million lines from 200 robots, which reboot and talk to the base and to each other."""
    robots = [f"robot{number}" for number in range(200)]
    trial = Trial(["base", *robots], 20)
    rng = trial.rng
    trial.send("base", robots[0])
    for _ in range(500_000):
        robot = rng.choice(robots)
        if rng.random() < 0.005:
            trial.reboot(robot)
        ends = [robot, "base" if rng.random() < 0.8 else rng.choice(robots)]
        rng.shuffle(ends)
        trial.send(*ends)
    trial.check()
    trial.check(zero=("robot7", 2000))


def relay(is_two_way):
    """Each robot hears only its neighbors. One way, every other robot sends and the rest listen."""
    names = [f"robot{number}" for number in range(1000)]
    trial = Trial(names, 50)
    for _ in range(100_000):
        at = trial.rng.randrange(len(names) - 1)
        is_upward = trial.rng.random() < 0.5 if is_two_way else at % 2 == 0
        trial.send(*names[at:at + 2][::1 if is_upward else -1])
    trial.check()
    trial.check(zero=("robot500", 100))
    return trial


def too_little_drift(trial):
    """The drift that's suggested merges the logs, and one less doesn't."""
    done = trial.align(0)
    assert done.returncode == 1 and done.stdout.count("# Contradiction.") == 10, done.stderr
    least = int(re.search(r"\n# These logs fit with --drift (\d+)\.\n\Z", done.stdout)[1])
    assert least <= trial.ppm
    assert trial.align(least).returncode == 0 and trial.align(least - 1).returncode == 1


def leapfrog():
    """Two robots reboot in turn, so the only chain of messages passes through every stretch."""
    trial = Trial(["a", "b"], 100)
    for turn in range(50_000):
        trial.send("a", "b")
        trial.send("b", "a")
        trial.reboot("ab"[turn % 2])
    trial.check()
    trial.check(zero=("b", 60_000))


fleet()
too_little_drift(relay(is_two_way=True))
relay(is_two_way=False)
leapfrog()
