#!/usr/bin/env python3
"""Runs the built program, $PROGRAM, with --drift on large trials whose clocks really drift."""
import re

from program import align
from trials import Trial, fleet, leapfrog


def busy_fleet():
    trial = fleet(ppm=20)
    trial.check()
    trial.check(zero=("robot7", 2000))


def relay(is_two_way):
    """Each robot hears only its neighbors. One way, every other robot sends and the rest listen."""
    names = [f"robot{number}" for number in range(1000)]
    trial = Trial(names, 50)
    for _ in range(100_000):
        at = trial.rng.randrange(len(names) - 1)
        is_upward = trial.rng.random() < 0.5 if is_two_way else at % 2 == 0
        trial.send(*names[at:at + 2][::1 if is_upward else -1])
    trial.check()
    trial.check(zero=("robot500", 100))
    return trial


def too_little_drift(trial):
    """The drift that's suggested merges the logs, and one less doesn't."""
    done = align(trial.logs, ["--drift", "0"])
    assert done.returncode == 1 and done.stdout.count("# Contradiction.") == 10, done.stderr
    least = int(re.search(r"\n# These logs fit with --drift (\d+)\.\n\Z", done.stdout)[1])
    assert least <= trial.ppm
    assert align(trial.logs, ["--drift", str(least)]).returncode == 0
    assert align(trial.logs, ["--drift", str(least - 1)]).returncode == 1


def two_way_leapfrog():
    trial = Trial(["a", "b"], 100)
    leapfrog(trial, 50_000, lambda _: [("a", "b"), ("b", "a")])
    trial.check()
    trial.check(zero=("b", 60_000))


busy_fleet()
too_little_drift(relay(is_two_way=True))
relay(is_two_way=False)
two_way_leapfrog()
