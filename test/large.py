#!/usr/bin/env python3
"""Runs the built program, $PROGRAM, on large trials, and checks the rules on what it prints."""
import os
import random
import subprocess


def align(logs, options=()):
    for name, lines in logs.items():
        with open(name, "w") as file:
            file.write("\n".join(lines))
    command = [os.environ["PROGRAM"], *options, *logs]
    return subprocess.run(command, capture_output=True, text=True, timeout=50)


def pairs(text):
    return dict(word.split("=") for word in text.split())


class Trial:
    def __init__(self, names):
        self.now = 0
        self.sent = 0
        self.logs = {name: [] for name in names}
        self.starts = {name: [] for name in names}
        for name in names:
            self.reboot(name)

    def write(self, name, text):
        self.logs[name].append(f"t={self.now - self.starts[name][-1]} {text}")

    def reboot(self, name):
        self.now += 1
        self.starts[name].append(self.now)
        self.write(name, "event=boot")

    def send(self, sender, receiver, delay):
        self.sent += 1
        self.write(sender, f"event=send id={self.sent}")
        self.now += delay
        self.write(receiver, f"event=recv id={self.sent}")

    def mark(self, name):
        """Writes a line for time to count from. Returns its LOG:LINE and its true time."""
        self.write(name, "event=bump")
        return f"{name}:{len(self.logs[name])}", self.now

    def check(self, zero=None):
        done = align(self.logs, ["--zero", zero[0]] if zero else [])
        assert done.returncode == 0, done.stderr
        origin = zero[1] if zero else next(iter(self.starts.values()))[0]
        last_time, last_number, sent, count = -float("inf"), {}, set(), 0
        for line in done.stdout.splitlines():
            if not line or line.startswith("#") or line.endswith(" unplaced"):
                continue
            head, _, text = line.partition(" | ")
            head = pairs(head)
            name, startup = head["stretch"].split("#")
            if not text:
                truth = self.starts[name][int(startup) - 1] - origin
                assert head["min"] == "unbounded" or int(head["min"]) <= truth, line
                assert head["max"] == "unbounded" or int(head["max"]) >= truth, line
                continue

            count += 1
            number = int(head["line"])
            assert self.logs[name][number - 1] == text, line
            if "at" in head:
                assert int(head["at"]) >= last_time and number > last_number.get(name, 0), line
                last_time, last_number[name] = int(head["at"]), number
                fields = pairs(text)
                if fields["event"] == "send":
                    sent.add(fields["id"])
                assert fields["event"] != "recv" or fields["id"] in sent, line
        assert count == sum(map(len, self.logs.values()))


def fleet():
    """A million lines from 200 robots, which reboot and talk to the base and to each other."""
    rng = random.Random(1)
    robots = [f"robot{number}" for number in range(200)]
    trial = Trial(["base", *robots])
    trial.send("base", robots[0], 1)
    for _ in range(500_000):
        robot = rng.choice(robots)
        if rng.random() < 0.005:
            trial.reboot(robot)
        ends = [robot, "base" if rng.random() < 0.8 else rng.choice(robots)]
        rng.shuffle(ends)
        trial.send(*ends, rng.randrange(20))
    trial.send("base", robots[7], 5)
    trial.send(robots[7], "base", 5)
    trial.check()
    trial.check(trial.mark(robots[7]))


def leapfrog(turns):
    """Two robots reboot in turn, so the only chain of messages passes through every stretch."""
    trial = Trial(["a", "b"])
    for turn in range(turns):
        trial.send("a", "b", 2)
        trial.send("b", "a", 3)
        if turn == turns // 2:
            zero = trial.mark("b")
        trial.reboot("ab"[turn % 2])
    trial.check()
    trial.check(zero)


def one_way_leapfrog(turns):
    """Nobody replies, so each stretch is placed by the last, from both ends or from the middle."""
    trial = Trial(["base", "a", "b"])
    trial.send("base", "a", 2)
    for turn in range(turns):
        trial.send("a", "b", turn * 7 % 20)
        if turn == turns // 2:
            zero = trial.mark("b")
        trial.reboot("ab"[turn % 2])
    trial.send("base", "a", 30)
    trial.check()
    trial.check(zero)


def backward():
    """A log that's upside down is refused. With a reboot at every line, it contradicts the other."""
    trial = Trial(["a", "b"])
    for _ in range(50_000):
        trial.send("a", "b", 2)
        trial.send("b", "a", 3)
    trial.logs["b"].reverse()
    done = align(trial.logs)
    assert done.returncode == 2 and done.stdout == "", done.stderr
    assert "b:3: " in done.stderr and "out of order" in done.stderr, done.stderr

    trial.logs["b"] = [f"t=0 event=boot\n{line}" for line in trial.logs["b"]]
    done = align(trial.logs)
    assert done.returncode == 1 and "# Contradiction." in done.stdout, done.stderr


def circle():
    """A rally within one millisecond ends with the message that began it."""
    trial = Trial(["a", "b"])
    trial.write("a", "event=recv id=last")
    for _ in range(100_000):
        trial.send("a", "b", 0)
        trial.send("b", "a", 0)
    trial.send("a", "b", 0)
    trial.write("b", "event=send id=last")
    done = align(trial.logs)
    assert done.returncode == 1, done.stderr
    assert done.stdout.startswith("# Contradiction. Each of these comes before the next")
    assert "event=send id=last" in done.stdout


fleet()
leapfrog(5_000)
one_way_leapfrog(100_000)
backward()
circle()
