#!/usr/bin/env python3
"""Runs the built program, $PROGRAM, on large trials, and checks the rules on what it prints."""
from program import align
from trials import Trial, fleet, leapfrog


def busy_fleet():
    trial = fleet()
    trial.send("base", "robot7", 5)
    trial.send("robot7", "base", 5)
    trial.check()
    trial.check(zero=trial.write("robot7", "event=bump"))


def two_way_leapfrog():
    trial = Trial(["a", "b"])
    zero = leapfrog(trial, 5_000, lambda _: [("a", "b", 2), ("b", "a", 3)])
    trial.check()
    trial.check(zero)


def one_way_leapfrog():
    """Nobody replies, so each stretch is pinned by the last, from both ends or from the middle."""
    trial = Trial(["base", "a", "b"])
    trial.send("base", "a", 2)
    zero = leapfrog(trial, 100_000, lambda turn: [("a", "b", turn * 7 % 20)])
    trial.send("base", "a", 30)
    trial.check()
    trial.check(zero)


def backward():
    """A log that's upside down is refused. With a reboot at every line, it contradicts the other."""
    trial = Trial(["a", "b"])
    for _ in range(50_000):
        trial.send("a", "b", 2)
        trial.send("b", "a", 3)
    trial.logs["b"].reverse()
    done = align(trial.logs)
    assert done.returncode == 2 and done.stdout == "", done.stderr
    assert "b:3: " in done.stderr and "out of order" in done.stderr, done.stderr

    trial.logs["b"] = [f"t=0 event=boot\n{line}" for line in trial.logs["b"]]
    done = align(trial.logs)
    assert done.returncode == 1 and "# Contradiction." in done.stdout, done.stderr


def circle():
    """A rally within one millisecond ends with the message that began it."""
    trial = Trial(["a", "b"])
    trial.write("a", "event=recv id=last")
    for _ in range(100_000):
        trial.send("a", "b", 0)
        trial.send("b", "a", 0)
    trial.send("a", "b", 0)
    trial.write("b", "event=send id=last")
    done = align(trial.logs)
    assert done.returncode == 1, done.stderr
    assert done.stdout.startswith("# Contradiction. Each of these comes before the next")
    assert "event=send id=last" in done.stdout


busy_fleet()
two_way_leapfrog()
one_way_leapfrog()
backward()
circle()
